import ./length { foot, inch }

fn steps_of(run: Run) -> List<Int> { List.filled_by(run.count, index => Int(run.measured(index))) }

test "a run steps evenly, up or down" {
  expect steps_of(Run { first: 100, last: 400, count: 4 }) == [100, 200, 300, 400]
  expect steps_of(Run { first: 400, last: 100, count: 3 }) == [400, 250, 100]
  expect steps_of(Run { first: 70, last: 70 }) == [70]
}

test "a step between two sixteenths goes up, whichever way the run goes" {
  expect steps_of(Run { first: 100, last: 110, count: 4 }) == [100, 104, 107, 110]
  expect steps_of(Run { first: 110, last: 100, count: 4 }) == [110, 107, 104, 100]
}

test "the overhang goes on before the rounding, so that nothing is rounded twice" {
  run = Run { first: 10 * foot + 4, last: 10 * foot + 4 }
  expect run.cut(0, 24, :whole) == 10 * foot + 2 * inch
  expect run.cut(0, 24, :quarter) == 10 * foot + 28
}

test "a sixteenth over is rounded up, and an exact length is left alone" {
  run = Run { first: 8 * foot, last: 8 * foot + 1, count: 2 }
  expect run.cut(0, 0, :whole) == 8 * foot
  expect run.cut(1, 0, :whole) == 8 * foot + inch
}

test "each rounding goes up to the mark that its label names" {
  run = Run { first: foot + 1, last: foot + 1 }
  expect Rounding.all.map(rounding => "{rounding.label} {run.cut(0, 0, rounding) - foot}/16")
    == [`1/8" 2/16`, `1/4" 4/16`, `1/2" 8/16`, `1" 16/16`]
}
