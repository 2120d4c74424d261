// The ruled part of the pad. Its rows aren't Tab stops, since the arrow keys reach them.
import ./desk
import ./entry { Row }
import ./job { Face }
import ./marks
import ./measure { Measure }
import ./readback
import ./run { Run }
import ./shape_view { Shape }

pub view Lines() {
  task keep_current_row_in_sight {
    restart on desk.pad.sheet, desk.pad.correcting

    Window.scroll_into_view("current-row")
  }

  <div class="ruled titles" aria-hidden="true">
    <span>"Marks"</span>
    <span>"Length on the roof"</span>
    <span>"Qty"</span>
  </div>
  <div class="lines" tabindex="-1">
    for index, face in desk.job.faces key index { <FaceLines index={index} face={face}/> }
  </div>
}

view FaceLines(index: Int, face: Face) {
  <WrittenRow row={Row { face: index }}>
    <span class="letter">"Face {marks.letter(index)}"</span>
    <span>
      <span class="name">{face.name}</span>
      <Shape face={face}/>
    </span>
    <span></span>
  </WrittenRow>
  for line, run in face.runs key line {
    <WrittenRow row={Row { face: index, line }}>
      <span class="marks">{marks.span(index, face.start_of(line), run.count)}</span>
      <Called run={run}/>
      <span class="count">"{run.count}"</span>
    </WrittenRow>
  }
  if index == desk.pad.sheet.face and desk.pad.correcting is none {
    <div id="current-row" class="ruled waiting" role="presentation" on.click={desk.turn_to(index)}>
      <span>{marks.mark(index, face.panel_count())}</span>
      <span class="name">{desk.pad.text}</span>
      <span></span>
    </div>
  }
}

view WrittenRow(row: Row, children: view()) {
  is_current = desk.pad.correcting?.whole() == row

  <button
    type="button"
    class="plain ruled"
    class.heading={row.line is none}
    tabindex="-1"
    id={if is_current { some("current-row") } else { none }}
    aria-current={is_current}
    on.click={desk.correct(row)}
  >
    children()
  </button>
}

view Called(run: Run) {
  <span>
    <span class="called">
      <Measure sixteenths={run.first}/>
      if run.first != run.last {
        " → "
        <Measure sixteenths={run.last}/>
      }
    </span>
    if run.first != run.last {
      <small>
        if run.is_valley { "valley, " }
        {readback.step(run)}
      </small>
    }
  </span>
}
