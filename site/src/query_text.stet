// The words of a query, for the sketches, the order and the read-back. `face` is the one that it's
// open on.
import ./job { Job }
import ./length { feet_and_inches }
import ./marks
import ./misfits
import ./queries { Query }

// Says what looks wrong, with the numbers behind it.
pub fn finding(job: Job, face: Int, query: Query) -> Text {
  match query {
    :doubt(:tooth(place, measured)) =>
      "{marks.mark(face, place)} sticks out at {feet_and_inches(measured)}."
    :doubt(:jump(place, left, right)) =>
      "{seam_after(face, place)} jumps {feet_and_inches((right - left).abs())}."
    :misfit(:steps(line, run, wanted)) => {
      span = marks_of(job, face, line)
      "{span} steps {run.step_label()}, where the pitch gives {wanted.label()}."
    }
    :misfit(:count(panels, width, cover)) => {
      (counted, needed) = (panels.with_noun("panel", "panels"), misfits.needed(width, cover))
      "Face {marks.letter(face)} has {counted}, where its width needs {needed}."
    }
  }
}

// A piece of a sentence. `keys` is something to type just as it's written.
pub type Phrase = words(Text) | keys(Text)

// Says how to settle it, whether the number was misheard or is right.
pub fn advice(job: Job, face: Int, query: Query) -> List<Phrase> {
  (mark, remedy) = match query {
    :doubt(:tooth(place, _)) => (marks.mark(face, place), Phrase.keys(marks.mark(face, place)))
    :doubt(:jump(place, _, _)) => (marks.mark(face, place), Phrase.words("either mark"))
    :misfit(:steps(line, _, _)) =>
      (marks.mark(face, job.faces[face].start_of(line)), Phrase.words("either end's mark"))
    :misfit(:count(_, _, _)) => (marks.letter(face), Phrase.words("a mark or a new width"))
  }

  [
    :words(" Type "),
    remedy,
    :words(" to correct it, or "),
    :keys("{mark} ok"),
    :words(" if it's right."),
  ]
}

// Names what an "ok" for it would accept as right.
pub fn subject(job: Job, face: Int, query: Query) -> Text {
  match query {
    :doubt(:tooth(place, _)) => "{marks.mark(face, place)}'s length"
    :doubt(:jump(place, _, _)) => "the jump from {seam_after(face, place)}"
    :misfit(:steps(line, _, _)) => "the steps of the run {marks_of(job, face, line)}"
    :misfit(:count(panels, _, _)) => "face {marks.letter(face)}'s count of {panels}"
  }
}

fn seam_after(face: Int, place: Int) -> Text {
  "{marks.mark(face, place)} to {marks.mark(face, place + 1)}"
}

fn marks_of(job: Job, face: Int, line: Int) -> Text {
  written = job.faces[face]
  marks.span(face, written.start_of(line), written.runs[line].count)
}
