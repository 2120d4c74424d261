expect Pitch { rise: 9, meets: 24 }.label() == "4.5/12 meets 12/12"

test "a step is shown to the nearest sixteenth" {
  pitches = [
    Pitch { rise: 12 },
    Pitch { rise: 8 },
    Pitch { rise: 18 },
    Pitch { rise: 18, meets: 24 },
  ]
  expect pitches.map(pitch => Step { pitch, cover: :sixteen }.label())
    == [`about 17 7/8"`, `about 16 7/8"`, `20"`, `about 26 11/16"`]
}

// The step in sixteenths, straight from the owner's formula.
fn slow_step(step: Step) -> F64 {
  pitch = F64(step.pitch.rise) / 2.0
  plain = 16.0 * F64(step.cover.inches) * (144.0 + pitch * pitch).sqrt() / 12.0
  if step.pitch.meets is some(other) { plain * F64(other) / 2.0 / pitch } else { plain }
}

// This only allows for a float's own error.
const slack = 0.000000001

test "a run fits just when it's within two inches of its steps" (step: Step, pick: Count) {
  count = each(2, 2 + pick % 12, max(2, Int(pick)))
  exact = slow_step(step) * F64(count - 1)
  near = exact.to_int() else panic("it's a small number")
  for difference in near - 34..=near + 34 {
    last = Length.of(1 + difference) else continue
    is_near = (F64(difference) - exact).abs() <= 32.0 + slack
    expect step.fits(Run { first: 1, last, count }) == is_near
    expect step.fits(Run { first: last, last: 1, count }) == is_near
  }
}

test "the longest run doesn't overflow at any pitch" {
  step = Step { pitch: Pitch { rise: each(2, 48), meets: 48 }, cover: :thirty_six }
  expect not step.fits(Run { first: 1, last: 19199, count: 200 })
}

test "a run from one end reaches every exact step, and ends within a sixteenth of the last" (
  step: Step,
  first: Length,
  direction: Direction,
  pick: Count,
) {
  count = each(2, 2 + pick % 12, max(2, Int(pick)))
  rise = if direction is :up { slow_step(step) } else { -slow_step(step) }
  far_end = (F64(first) + rise * F64(count - 1) - slack).ceil()
  found = step.run_from(first, direction, count)
  expect (found is not none) == (0.0 < far_end < 19200.0)
  run = found else return
  expect run.first == first and F64(run.last) == far_end and run.count == count
  for index in 0..count {
    expect F64(run.measured(index)) + slack >= F64(first) + rise * F64(index)
  }
}
