// What becomes of a line when one of its panels is measured again. That panel is `index`, and
// `given` has a run of one for each length that was entered in its place.
import ./run { Run }

// The steps of a run come from its two ends, so a wrong end makes them wrong too.
pub fn moves_an_end(run: Run, index: Int, given: [Run]) -> Bool {
  given.size == 1 and run.first != run.last and (index == 0 or index == run.count - 1)
}

// Gives the lines that take the run's place.
pub fn lines(run: Run, index: Int, given: [Run]) -> List<Run> {
  require 0 <= index < run.count

  placed = given.map(it => Run { ..it, is_valley: it.is_valley or run.is_valley })
  if moves_an_end(run, index, given) {
    (first, last) = if index == 0 {
      (given[0].first, run.last)
    } else {
      (run.first, given[0].first)
    }

    return [Run { first, last, count: run.count, is_valley: placed[0].is_valley }]
  }

  // A panel that turns out to be right is no reason to break up its line.
  if placed == part(run, index, index + 1) { return [run] }
  part(run, 0, index) + placed + part(run, index + 1, run.count)
}

// Gives lines for just the panels in `from..to`. Each step gets a line of its own, since a shorter
// run could round them differently, and would move them again if one of its ends were corrected.
fn part(run: Run, from: Int, to: Int) -> List<Run> {
  require 0 <= from <= to <= run.count

  if from == to { return [] }
  if run.first == run.last { return [Run { ..run, count: to - from }] }
  List.filled_by(to - from, step => {
    length = run.measured(from + step)
    Run { first: length, last: length, is_valley: run.is_valley }
  })
}
