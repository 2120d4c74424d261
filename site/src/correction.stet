// What becomes of a line when one of its panels is measured again. That panel is `index`, and
// `given` has a run of one for each length that was entered in its place.
import ./run { Run }

// The steps of a run come from its two ends, so a wrong end makes them wrong too.
pub fn moves_an_end(run: Run, index: Int, given: [Run]) -> Bool {
  given.size == 1 and run.first != run.last and (index == 0 or index == run.count - 1)
}

// Each panel of some lines as it's sketched: its length, and whether it's in a valley.
spec fn sketched(runs: [Run]) -> [(Int, Bool)] {
  runs.flat_map(run => range_list(0, run.count).map(at => (Int(run.measured(at)), run.is_valley)))
}

// Gives the lines that take the run's place.
pub fn lines(run: Run, index: Int, given: [Run]) -> List<Run> {
  require 0 <= index < run.count

  // The roof is never left a panel short.
  claim if given.size > 0 { result.sum(it => it.count) >= run.count }

  // One length for an end of a stepped run moves that end. Otherwise no other panel changes.
  claim match given {
    [only] if run.first != run.last and index == 0 =>
      result == [Run { ..run, first: only.first, is_valley: run.is_valley or only.is_valley }]
    [only] if run.first != run.last and index == run.count - 1 =>
      result == [Run { ..run, last: only.first, is_valley: run.is_valley or only.is_valley }]
    else => sketched(result)
      == sketched([run])[..index]
        + sketched(given).map(((length, is_valley)) => (length, is_valley or run.is_valley))
        + sketched([run])[index + 1..]
  }

  placed = given.map(it => Run { ..it, is_valley: it.is_valley or run.is_valley })
  if moves_an_end(run, index, given) {
    (first, last) = if index == 0 {
      (given[0].first, run.last)
    } else {
      (run.first, given[0].first)
    }

    return [Run { first, last, count: run.count, is_valley: placed[0].is_valley }]
  }

  prove sketched(placed)
    == sketched(given).map(((length, is_valley)) => (length, is_valley or run.is_valley))

  // A panel that turns out to be right is no reason to break up its line.
  if placed == part(run, index, index + 1) { return [run] }
  part(run, 0, index) + placed + part(run, index + 1, run.count)
}

// Gives lines for just the panels in `from..to`. Each step gets a line of its own, since a shorter
// run could round them differently, and would move them again if one of its ends were corrected.
fn part(run: Run, from: Int, to: Int) -> List<Run> {
  require 0 <= from <= to <= run.count
  claim sketched(result) == sketched([run])[from..to]
  claim result.sum(it => it.count) == to - from

  if from == to { return [] }
  if run.first == run.last { return [Run { ..run, count: to - from }] }
  List.filled_by(to - from, step => {
    length = run.measured(from + step)
    Run { first: length, last: length, is_valley: run.is_valley }
  })
}
