// What lengths mean while a row is open for correction, and what becomes of its line. Where one
// panel is measured again, that's `index`, and `given` has a run of one for each length that was
// entered in its place.
import ./entry { Entry, Row }
import ./job { Job }
import ./marks
import ./mistake { Mistake }
import ./run { Run }

// Says whether lengths replace the whole of an open row or just one of its panels, or refuses them.
pub fn read(job: Job, row: Row, given: List<Run>, has_count: Bool) -> Entry {
  proved require row.is_in(job)
  claim match row {
    Row { line: none, .. } => fails
    _ if has_count => succeeds and result == :runs(given)
    Row { face, line: some(line), panel: some(index) } => {
      is_queried = any misfit in job.misfits(face) { misfit.is_on(line) }
      is_broken_up = lines(job.faces[face].runs[line], index, given).size > 1
      if is_queried and is_broken_up { fails } else { succeeds and result == :panel(index, given) }
    }
    Row { face, line: some(line), .. } => {
      is_alone = job.faces[face].runs[line].count == 1
      if is_alone { succeeds and result == :panel(0, given) } else { fails }
    }
  }

  line = row.line else fail Mistake.not_a_heading
  if has_count { return :runs(given) }

  face = job.faces[row.face]
  (run, start) = (face.runs[line], face.start_of(line))
  first_mark = marks.mark(row.face, start)
  if row.panel is none and run.count > 1 { fail Mistake.no_panel_named(run.count, first_mark) }

  // Single panels aren't checked against the pitch, so the wrong steps would stay unnoticed.
  if row.panel is some(index)
      and job.misfits(row.face).any(misfit => misfit.is_on(line))
      and lines(run, index, given).size > 1 {
    fail Mistake.queried_run(first_mark, marks.mark(row.face, start + run.count - 1))
  }

  :panel(row.panel else 0, given)
}

// The steps of a run come from its two ends, so a wrong end makes them wrong too. Gives the run
// with its new end, or none if that's not what the lengths are.
pub fn with_end_moved(run: Run, index: Int, given: [Run]) -> Run? {
  [end] = given else return none
  if run.first == run.last { return none }

  is_valley = run.is_valley or end.is_valley
  if index == 0 { return Run { ..run, first: end.first, is_valley } }
  if index == run.count - 1 { return Run { ..run, last: end.first, is_valley } }
  none
}

// Each panel of some lines as it's sketched: its length, and whether it's in a valley.
spec fn sketched(runs: [Run]) -> [(Int, Bool)] {
  runs.flat_map(run => range_list(0, run.count).map(at => (Int(run.measured(at)), run.is_valley)))
}

// Gives the lines that take the run's place.
pub fn lines(run: Run, index: Int, given: [Run]) -> List<Run> {
  require 0 <= index < run.count

  // The roof is never left a panel short.
  claim if given.size > 0 { result.sum(it => it.count) >= run.count }

  // One length for an end of a stepped run moves that end. Otherwise no other panel changes.
  claim match given {
    [only] if run.first != run.last and index == 0 =>
      result == [Run { ..run, first: only.first, is_valley: run.is_valley or only.is_valley }]
    [only] if run.first != run.last and index == run.count - 1 =>
      result == [Run { ..run, last: only.first, is_valley: run.is_valley or only.is_valley }]
    else => sketched(result)
      == sketched([run])[..index]
        + sketched(given).map(((length, is_valley)) => (length, is_valley or run.is_valley))
        + sketched([run])[index + 1..]
  }

  if with_end_moved(run, index, given) is some(moved) { return [moved] }

  placed = given.map(it => Run { ..it, is_valley: it.is_valley or run.is_valley })
  prove sketched(placed)
    == sketched(given).map(((length, is_valley)) => (length, is_valley or run.is_valley))

  // A panel that turns out to be right is no reason to break up its line.
  if placed == part(run, index, index + 1) { return [run] }
  part(run, 0, index) + placed + part(run, index + 1, run.count)
}

// Gives lines for just the panels in `from..to`. Each step gets a line of its own, since a shorter
// run could round them differently, and would move them again if one of its ends were corrected.
fn part(run: Run, from: Int, to: Int) -> List<Run> {
  require 0 <= from <= to <= run.count
  claim sketched(result) == sketched([run])[from..to]
  claim result.sum(it => it.count) == to - from

  if from == to { return [] }
  if run.first == run.last { return [Run { ..run, count: to - from }] }
  List.filled_by(to - from, step => {
    length = run.measured(from + step)
    Run { first: length, last: length, is_valley: run.is_valley }
  })
}
