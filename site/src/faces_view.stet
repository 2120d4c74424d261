// The sketches that follow the typing, each on a scrap of graph paper.
import icons { Icon }
import ./desk
import ./doubts { Doubt }
import ./entry { Row }
import ./job { Face, Panel }
import ./length { feet_and_inches, inch }
import ./marks
import ./misfits { Misfit }
import ./pad { Pad }
import ./readback
import ./shape_view { Shape }
import ./sketch_view { Pencil, Sketch }
import ./splice

pub view Faces() {
  task keep_current_face_in_sight {
    restart on desk.pad.current_face(), desk.job

    // On a narrow screen the sketches are under the pad, and scrolling would hide the entry.
    if Window.matches_media("(min-width: 56rem)") { Window.scroll_into_view("current-face") }
  }

  for index, face in desk.job.faces key index {
    <FaceCard index={index} face={face} panels={desk.order.sketches[index]}/>
  }
}

view FaceCard(index: Int, face: Face, panels: List<Panel>) {
  is_current = desk.pad.current_face() == index
  open_doubts = desk.job.doubts(index)
  open_misfits = desk.pad.sheet.sketched_misfits(index)
  covered = feet_and_inches(panels.size * desk.job.cover.inches * inch)

  <article id={if is_current { some("current-face") } else { none }}>
    <header>
      <h2><b>{marks.letter(index)}</b>" {face.name}"</h2>
      <Shape face={face}/>
      <p>"{panels.size.with_noun("panel", "panels")}, {covered} across"</p>
    </header>
    <div class="picture">
      <Sketch
        label="Sketch of face {marks.letter(index)}"
        panels={panels}
        has_overhang={desk.job.overhang > 0}
        doubts={open_doubts}
        misfits={open_misfits}
        chosen_line={if is_current { desk.pad.correcting?.line } else { none }}
        pencil={if is_current { pencil_for(desk.pad) } else { Pencil {} }}
        on.pick={desk.correct(Row.at_panel(desk.job, value))}
      />
    </div>
    for doubt in open_doubts key doubt { <Query face={index} doubt={doubt}/> }
    for misfit in open_misfits key misfit { <MisfitQuery face={index} misfit={misfit}/> }
    if index == desk.pad.sheet.face { <ToGo face={index}/> }
  </article>
}

// The panels that are typed but not yet entered are drawn in outline.
fn pencil_for(pad: Pad) -> Pencil {
  asked = pad.reading() catch _ { return Pencil {} }
  change = splice.of(asked, pad.sheet, pad.correcting) else return Pencil {}
  if change.added == 0 { return Pencil {} }
  Pencil {
    draft: pad.sheet.after(asked, pad.correcting).job.panels(change.face),
    drafted: List.filled_by(change.added, i => change.start + i),
  }
}

pub view Query(face: Int, doubt: Doubt) {
  <p class="query" role="status">
    <Icon name={icons.ear}/>
    <span>
      match doubt {
        :tooth(place, measured) => {
          mark = marks.mark(face, place)
          <strong>"{mark} sticks out at {feet_and_inches(measured)}."</strong>
          <Advice mark={mark}><kbd>{mark}</kbd></Advice>
        }
        :jump(place, left, right) => {
          (mark, next) = (marks.mark(face, place), marks.mark(face, place + 1))
          <strong>"{mark} to {next} jumps {feet_and_inches((right - left).abs())}."</strong>
          <Advice mark={mark}>"either mark"</Advice>
        }
      }
    </span>
  </p>
}

pub view MisfitQuery(face: Int, misfit: Misfit) {
  <p class="query" role="status">
    <Icon name={icons.ear}/>
    <span>
      <strong>{readback.query(desk.job, face, misfit)}</strong>
      match misfit {
        :steps(line, _, _) => {
          mark = marks.mark(face, desk.job.faces[face].start_of(line))
          <Advice mark={mark}>"either end's mark"</Advice>
        }
        :count(_, _, _) => <Advice mark={marks.letter(face)}>"a mark or a new width"</Advice>
      }
    </span>
  </p>
}

view ToGo(face: Int) {
  missing = desk.job.misfits(face).filter_map(misfit => misfit.to_go()).first() else return

  <p class="to-go">"{missing.with_noun("panel", "panels")} to go"</p>
}

view Advice(mark: Str, children: view()) {
  <span class="advice">
    " Type "
    children()
    " to correct it, or " <kbd>"{mark} ok"</kbd> " if it's right."
  </span>
}
