// Says back what an entry will do, so that the foreman sees it before he presses Enter.
import ./correction
import ./entry { Entry, Row }
import ./job { Job }
import ./length { feet_and_inches, inches }
import ./marks
import ./order { Order }
import ./query_text
import ./run { Run }
import ./sheet { Sheet }
import ./splice

// `row` is the one that's being corrected, if any.
pub fn describe(asked: Entry, sheet: Sheet, row: Row?) -> Text {
  called = marks.letter(sheet.face)
  match (asked, row) {
    (:runs(_) | :panel(_, _), _) => runs_meant(asked, sheet, row).map(describe_run).join("; ")
    (:blank, none) =>
      "Type feet, a space and inches, then Enter. Leave out the overhang: the order adds it."
    (:blank, some(Row { line: some(_), .. })) => "Enter strikes out this line."
    (:blank, some(Row { face, .. })) =>
      "Enter strikes out face {marks.letter(face)} and all its panels."
    (:heading(_), some(Row { face, line: none, .. })) => "Enter renames face {marks.letter(face)}."
    (:heading(_), _) => "Enter starts face {marks.letter(sheet.next_face())}."
    (:overhang(overhang), _) => "Enter makes the overhang {inches(overhang)} on every panel."
    (:within(some(distance)), _) =>
      "Enter puts lengths up to {inches(distance)} apart on one line, cut at the longest."
    (:within(none), _) => "Enter gives every length its own line."
    (:pitch(some(pitch)), _) => "Enter makes face {called}'s pitch {pitch.label()}."
    (:pitch(none), _) => "Enter leaves face {called} with no pitch."
    (:width(some(width)), _) => "Enter makes face {called}'s width {feet_and_inches(width)}."
    (:width(none), _) => "Enter leaves face {called} with no width."
    (:turn_to(face), _) => "Enter turns to face {marks.letter(face)}."
    (:correct(_), _) => "Enter opens that panel's line for correction."
    (:ok(face, query), _) => "Enter accepts {query_text.subject(sheet.job, face, query)} as right."
    (:new_job, _) => "Enter clears the whole pad for a new job."
    (:last_job, _) => "Enter swaps this job with the one that was kept."
  }
}

// Gives whatever else he should know before he presses it.
pub fn notes(asked: Entry, sheet: Sheet, row: Row?) -> List<Text> {
  var found = List<Text>()
  if changes(asked, sheet, row) is some(note) { found.push(note) }
  if runs_meant(asked, sheet, row).any(run => run.first != run.last) {
    found.push("At a hip or valley, measure on the long side.")
  }

  if asked is :within(_) {
    found.push(line_counts(sheet.job, sheet.after(asked, row).job))
  }

  if asked is :new_job
      and sheet.job.has_panels()
      and sheet.kept is some(kept)
      and kept.job.has_panels() {
    named = if kept.job.name.is_empty() { "" } else { ", “{kept.job.name}”," }
    found.push("The kept job{named} will be dropped, and this one kept instead.")
  }

  found
}

fn line_counts(job: Job, next: Job) -> Text {
  (before, after) = (Order(job).groups.size, Order(next).groups.size)
  lines = before.with_noun("line", "lines")
  if after == before { return "The order has {lines}, and will still have {after}." }
  "The order's {lines} will become {after}."
}

// Gives the queries that Enter would leave on the lines that it writes.
pub fn warnings(asked: Entry, sheet: Sheet, row: Row?) -> List<Text> {
  written = runs_meant(asked, sheet, row)
  if written.all(run => run.first == run.last) { return [] }

  face = row?.face else sheet.face
  start = row?.line else sheet.job.faces[face].runs.size
  end = start + written.size
  job = sheet.after(asked, row).job
  raised = job.misfits(face).filter(misfit => misfit is :steps(line, _, _) and start <= line < end)
  raised.map(misfit => query_text.finding(job, face, :misfit(misfit)))
}

// A length for one end of a stepped run stands for the whole run.
fn runs_meant(asked: Entry, sheet: Sheet, row: Row?) -> List<Run> {
  match (asked, row) {
    (:runs(runs), _) => runs
    (:panel(index, given), some(Row { face, line: some(line), .. })) => {
      run = sheet.job.faces[face].runs[line]
      if correction.moves_an_end(run, index, given) {
        correction.lines(run, index, given)
      } else {
        given
      }
    }
    else => []
  }
}

// Says what a correction will do to the panels that are there already, if anything.
fn changes(asked: Entry, sheet: Sheet, row: Row?) -> Text? {
  change = try splice.of(asked, sheet, row)
  if change.removed == 0 or sheet.after(asked, row) == sheet { return none }

  fate = if change.added == 0 { "go" } else { "change" }
  named = "{marks.span(change.face, change.start, change.removed)} will {fate}."
  gain = change.added - change.removed
  if gain == 0 { return named }

  verb = if gain > 0 { "gains" } else { "loses" }
  counted = "{named} The face {verb} {gain.abs().with_noun("panel", "panels")}"
  next = change.start + change.removed
  later = sheet.job.faces[change.face].panel_count() - next
  if later == 0 { return "{counted}." }

  renamed = marks.span(change.face, next + gain, later)
  "{counted}, so {marks.span(change.face, next, later)} will be {renamed}."
}

fn describe_run(run: Run) -> Text {
  panels = Int(run.count).with_noun("panel", "panels")
  if run.first == run.last { return "{panels} of {feet_and_inches(run.first)}" }
  "{panels}, {feet_and_inches(run.first)} to {feet_and_inches(run.last)}, {step(run)}"
}

// Says how far a stepped run goes from one panel to the next.
pub fn step(run: Run) -> Text {
  direction = if run.last > run.first { "up" } else { "down" }
  "{direction} {run.step_label()} each"
}

expect step(Run { first: 192, last: 576, count: 3 }) == `up 12" each`
expect step(Run { first: 392, last: 192, count: 4 }) == `down about 4 3/16" each`
