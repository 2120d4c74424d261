// Says back what an entry will do, so that the foreman sees it before he presses Enter.
import ./entry { Entry, Row }
import ./length { feet_and_inches, inches }
import ./marks
import ./run { Run }
import ./sheet { Sheet }

// `row` is the one that's being corrected, if any.
pub fn describe(asked: Entry, sheet: Sheet, row: Row?) -> Text {
  match (asked, row) {
    (:runs(runs) | :panel(_, runs), _) => runs.map(describe_run).join("; ")
    (:blank, none) =>
      "Type feet, a space and inches, then Enter. Leave out the overhang: the order adds it."
    (:blank, some(Row { line: some(_), .. })) => "Enter strikes out this line."
    (:blank, some(Row { face, .. })) =>
      "Enter strikes out face {marks.letter(face)} and all its panels."
    (:heading(_), some(Row { face, line: none, .. })) => "Enter renames face {marks.letter(face)}."
    (:heading(_), _) => "Enter starts face {marks.letter(sheet.next_face())}."
    (:overhang(overhang), _) => "Enter makes the overhang {inches(overhang)} on every panel."
    (:turn_to(face), _) => "Enter turns to face {marks.letter(face)}."
    (:correct(_), _) => "Enter opens that panel's line for correction."
    (:confirm(_, _), _) => "Enter accepts that length as right."
    (:new_job, _) => "Enter clears the whole pad for a new job."
  }
}

fn describe_run(run: Run) -> Text {
  panels = Int(run.count).with_noun("panel", "panels")
  if run.first == run.last { return "{panels} of {feet_and_inches(run.first)}" }
  "{panels}, {feet_and_inches(run.first)} to {feet_and_inches(run.last)}, {step(run)}"
}

// Says how far a stepped run goes from one panel to the next.
pub fn step(run: Run) -> Text {
  require run.count > 1

  (rise, steps) = ((run.last - run.first).abs(), run.count - 1)
  direction = if run.last > run.first { "up" } else { "down" }
  about = if rise % steps == 0 { "" } else { "about " }
  "{direction} {about}{inches((rise + steps / 2) / steps)} each"
}

expect step(Run { first: 192, last: 576, count: 3 }) == `up 12" each`
expect step(Run { first: 392, last: 192, count: 4 }) == `down about 4 3/16" each`
