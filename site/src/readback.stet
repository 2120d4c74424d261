// Says back what an entry will do, so that the foreman sees it before he presses Enter.
import ./entry { Row }
import ./length { Within, feet_and_inches, inches }
import ./marks
import ./order { Order }
import ./preview { Change, Preview }
import ./query_text
import ./run { Run }
import ./sheet { Sheet }

// `warnings` are the queries that Enter would leave on the lines that it writes, and `notes` are
// whatever else he should know first.
pub data Readback { meaning: Text, warnings: List<Text> = [], notes: List<Text> = [] }

pub fn Readback.of(preview: Preview) -> Readback {
  match preview {
    // Until Enter is pressed, a mistake may just be an unfinished entry, so it's only a quiet hint.
    :refused(mistake) => says(mistake.message())
    :accepted(change) => of_change(change)
  }
}

fn says(meaning: Str) -> Readback { Readback { meaning } }

fn of_change(change: Change) -> Readback {
  called = marks.letter(change.before.face)
  match change.asked {
    :blank => of_blank(change)
    :runs(_) | :panel(_, _) => of_lengths(change)
    :heading(_) => of_heading(change)
    :overhang(overhang) => says("Enter makes the overhang {inches(overhang)} on every panel.")
    :within(distance) => of_within(distance, change)
    :pitch(some(pitch)) => says("Enter makes face {called}'s pitch {pitch.label()}.")
    :pitch(none) => says("Enter leaves face {called} with no pitch.")
    :width(some(width)) => says("Enter makes face {called}'s width {feet_and_inches(width)}.")
    :width(none) => says("Enter leaves face {called} with no width.")
    :turn_to(face) => says("Enter turns to face {marks.letter(face)}.")
    :correct(_) => says("Enter opens that panel's line for correction.")
    :ok(face, query) =>
      says("Enter accepts {query_text.subject(change.before.job, face, query)} as right.")
    :new_job => of_new_job(change.before)
    :last_job => says("Enter swaps this job with the one that was kept.")
  }
}

fn of_blank(change: Change) -> Readback {
  meaning: Text = match change.row {
    none => "Type feet, a space and inches, then Enter. Leave out the overhang: the order adds it."
    some(Row { line: some(_), .. }) => "Enter strikes out this line."
    some(Row { face, .. }) => "Enter strikes out face {marks.letter(face)} and all its panels."
  }

  Readback { meaning, notes: panels_replaced(change) }
}

fn of_lengths(change: Change) -> Readback {
  runs = change.splice.runs
  meaning = runs.map(describe_run).join("; ")
  notes = panels_replaced(change)
  if runs.all(run => run.first == run.last) { return Readback { meaning, notes } }

  // Only a stepped run lies along a hip or a valley, or is checked against the pitch.
  Readback {
    meaning,
    warnings: queried_runs(change),
    notes: notes + ["At a hip or valley, measure on the long side."],
  }
}

fn of_heading(change: Change) -> Readback {
  if change.row is some(Row { face, line: none, .. }) {
    return says("Enter renames face {marks.letter(face)}.")
  }

  says("Enter starts face {marks.letter(change.after.face)}.")
}

fn of_within(distance: Within?, change: Change) -> Readback {
  meaning: Text = match distance {
    some(it) => "Enter puts lengths up to {inches(it)} apart on one line, cut at the longest."
    none => "Enter gives every length its own line."
  }

  (before, after) = (Order(change.before.job).groups.size, Order(change.after.job).groups.size)
  lines = before.with_noun("line", "lines")
  note = if after == before {
    "The order has {lines}, and will still have {after}."
  } else {
    "The order's {lines} will become {after}."
  }

  Readback { meaning, notes: [note] }
}

fn of_new_job(sheet: Sheet) -> Readback {
  var said = says("Enter clears the whole pad for a new job.")
  if sheet.job.has_panels() and sheet.kept is some(kept) and kept.job.has_panels() {
    named = if kept.job.name.is_empty() { "" } else { ", “{kept.job.name}”," }
    said.notes.push("The kept job{named} will be dropped, and this one kept instead.")
  }

  said
}

// Gives a note of what a correction will do to the panels that are there already, if anything.
fn panels_replaced(change: Change) -> List<Text> {
  splice = change.splice
  if splice.removed == 0 or change.after == change.before { return [] }

  fate = if splice.added == 0 { "go" } else { "change" }
  named = "{marks.span(splice.face, splice.start, splice.removed)} will {fate}."
  gain = splice.added - splice.removed
  if gain == 0 { return [named] }

  verb = if gain > 0 { "gains" } else { "loses" }
  counted = "{named} The face {verb} {gain.abs().with_noun("panel", "panels")}"
  next = splice.start + splice.removed
  later = change.before.job.faces[splice.face].panel_count() - next
  if later == 0 { return ["{counted}."] }

  renamed = marks.span(splice.face, next + gain, later)
  ["{counted}, so {marks.span(splice.face, next, later)} will be {renamed}."]
}

fn queried_runs(change: Change) -> List<Text> {
  (job, splice) = (change.after.job, change.splice)
  end = splice.line + splice.runs.size
  job.misfits(splice.face)
    .filter(misfit => misfit is :steps(line, _, _) and splice.line <= line < end)
    .map(misfit => query_text.finding(job, splice.face, :misfit(misfit)))
}

fn describe_run(run: Run) -> Text {
  panels = Int(run.count).with_noun("panel", "panels")
  if run.first == run.last { return "{panels} of {feet_and_inches(run.first)}" }
  "{panels}, {feet_and_inches(run.first)} to {feet_and_inches(run.last)}, {step(run)}"
}

// Says how far a stepped run goes from one panel to the next.
pub fn step(run: Run) -> Text {
  direction = if run.last > run.first { "up" } else { "down" }
  "{direction} {run.step_label()} each"
}

expect step(Run { first: 192, last: 576, count: 3 }) == `up 12" each`
expect step(Run { first: 392, last: 192, count: 4 }) == `down about 4 3/16" each`
