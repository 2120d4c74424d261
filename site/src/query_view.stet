// A query, as it's shown under a sketch and at the top of the order.
import icons { Icon }
import ./desk
import ./queries { Query }
import ./query_text

pub view QueryNote(face: Int, query: Query) {
  <p class="query" role="status">
    <Icon name={icons.ear}/>
    <span>
      <strong>{query_text.finding(desk.job, face, query)}</strong>
      <span class="advice">
        for i, phrase in query_text.advice(desk.job, face, query) key i {
          match phrase {
            :words(text) => "{text}"
            :keys(text) => <kbd>{text}</kbd>
          }
        }
      </span>
    </span>
  </p>
}
