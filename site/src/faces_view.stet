// The sketches that follow the typing, each on a scrap of graph paper.
import ./desk
import ./entry { Row }
import ./job { Face, Panel }
import ./length { feet_and_inches, inch }
import ./marks
import ./preview { Preview }
import ./queries
import ./query_view { QueryNote }
import ./shape_view { Shape }
import ./sketch_view { Pencil, Sketch }

pub view Faces() {
  task keep_current_face_in_sight {
    restart on desk.pad.current_face(), desk.job

    // On a narrow screen the sketches are under the pad, and scrolling would hide the entry.
    if Window.matches_media("(min-width: 56rem)") { Window.scroll_into_view("current-face") }
  }

  for index, face in desk.job.faces key index {
    <FaceCard index={index} face={face} panels={desk.order.sketches[index]}/>
  }
}

view FaceCard(index: Int, face: Face, panels: List<Panel>) {
  is_current = desk.pad.current_face() == index
  open_queries = queries.sketched_on(desk.pad.sheet, index)
  covered = feet_and_inches(panels.size * desk.job.cover.inches * inch)

  <article id={if is_current { some("current-face") } else { none }}>
    <header>
      <h2><b>{marks.letter(index)}</b>" {face.name}"</h2>
      <Shape face={face}/>
      <p>"{panels.size.with_noun("panel", "panels")}, {covered} across"</p>
    </header>
    <div class="picture">
      <Sketch
        label="Sketch of face {marks.letter(index)}"
        panels={panels}
        has_overhang={desk.job.overhang > 0}
        queries={open_queries}
        chosen_line={if is_current { desk.pad.correcting?.line } else { none }}
        pencil={if is_current { pencil_for(desk.preview) } else { Pencil {} }}
        on.pick={desk.correct(Row.at_panel(desk.job, value))}
      />
    </div>
    for query in open_queries key query { <QueryNote face={index} query={query}/> }
    if index == desk.pad.sheet.face { <ToGo face={index}/> }
  </article>
}

// The panels that are typed but not yet entered are drawn in outline.
fn pencil_for(preview: Preview) -> Pencil {
  :accepted(change) = preview else return Pencil {}
  splice = change.splice
  if splice.added == 0 { return Pencil {} }
  Pencil {
    draft: change.after.job.panels(splice.face),
    drafted: List.filled_by(splice.added, i => splice.start + i),
  }
}

view ToGo(face: Int) {
  missing = queries.panels_to_go(desk.job, face) else return

  <p class="to-go">"{missing.with_noun("panel", "panels")} to go"</p>
}
