// The one field that everything is typed into.
import ./commands
import ./cursor
import ./desk
import ./entry { Row }
import ./marks
import ./pad { Pad }
import ./readback { Readback }

pub view EntryLine() {
  <form class.refused={desk.mistake is not none} on.submit={desk.enter()}>
    <div class="above">
      <p class="prompt">{prompt(desk.pad)}</p>
      if desk.sketched_query_count > 0 {
        <p class="open-queries">
          {desk.sketched_query_count.with_noun("open query", "open queries")}
        </p>
      }
    </div>
    <input
      id={cursor.entry_id}
      aria-label="Entry"
      aria-describedby="readback"
      aria-invalid={desk.mistake is not none}
      autofocus
      autocomplete="off"
      autocapitalize="off"
      spellcheck="false"
      value={desk.pad.text}
      on.paste={cursor.keep_lines_apart(event)}
      on.beforeinput={cursor.keep_lines_apart(event)}
      on.input={desk.set_text(value)}
      on.focus={cursor.keep_typing_unselected()}
      on.keydown={commands.press_in_entry(event)}
      on.keydown.up.prevent={desk.move_by(-1)}
      on.keydown.down.prevent={desk.move_by(1)}
      on.keydown.escape={desk.clear_entry()}
    />
    <button class="primary">"Enter"</button>
    if desk.mistake is some(mistake) {
      <p id="readback" role="alert">{mistake.message()}</p>
    } else {
      said = Readback.of(desk.preview)
      <p id="readback">
        <span>{said.meaning}</span>
        for i, warning in said.warnings key i { " " <b class="misfit">{warning}</b> }
        for i, note in said.notes key i { " " <b>{note}</b> }
      </p>
    }
    <dl>
      <div><dt>"one panel"</dt><dd>"12 6 1/2"</dd></div>
      <div><dt>"several"</dt><dd>"12 6 x8"</dd></div>
      <div><dt>"hip or valley"</dt><dd>"12 6 to 3 x7"</dd></div>
      <div><dt>"new face"</dt><dd>"#Back"</dd></div>
    </dl>
  </form>
}

fn prompt(pad: Pad) -> Text {
  faces = pad.sheet.job.faces
  match pad.correcting {
    none => "Next panel: {marks.mark(pad.sheet.face, faces[pad.sheet.face].panel_count())}"
    some(Row { face, line: none, .. }) => "Correcting face {marks.letter(face)}"
    some(Row { face, line: some(line), panel }) => {
      (start, count) = (faces[face].start_of(line), faces[face].runs[line].count)
      var text = "Correcting {marks.span(face, start, count)}"
      if count > 1 and panel is some(index) { text.add(", at {marks.mark(face, start + index)}") }
      text
    }
  }
}
