import test_tabs { css }
import ./helpers { call, lines_on, open_with, order_on, refusals, sketch_on }

expect Pitch { rise: 9, meets: 24 }.label() == "4.5/12 meets 12/12"

test "a step is shown to the nearest sixteenth" {
  pitches = [
    Pitch { rise: 12 },
    Pitch { rise: 8 },
    Pitch { rise: 18 },
    Pitch { rise: 18, meets: 24 },
  ]
  expect pitches.map(pitch => Step { pitch, cover: :sixteen }.label())
    == [`about 17 7/8"`, `about 16 7/8"`, `20"`, `about 26 11/16"`]
}

// The step in sixteenths, straight from the owner's formula.
fn slow_step(step: Step) -> F64 {
  pitch = F64(step.pitch.rise) / 2.0
  plain = 16.0 * F64(step.cover.inches) * (144.0 + pitch * pitch).sqrt() / 12.0
  if step.pitch.meets is some(other) { plain * F64(other) / 2.0 / pitch } else { plain }
}

// This only allows for a float's own error.
const slack = 0.000000001

test "a run fits just when it's within two inches of its steps" (step: Step, pick: Count) {
  count = each(2, 2 + pick % 12, max(2, Int(pick)))
  exact = slow_step(step) * F64(count - 1)
  near = exact.to_int() else panic("it's a small number")
  for difference in near - 34..=near + 34 {
    last = Length.of(1 + difference) else continue
    is_near = (F64(difference) - exact).abs() <= 32.0 + slack
    expect step.fits(Run { first: 1, last, count }) == is_near
    expect step.fits(Run { first: last, last: 1, count }) == is_near
  }
}

test "the longest run doesn't overflow at any pitch" {
  step = Step { pitch: Pitch { rise: each(2, 48), meets: 48 }, cover: :thirty_six }
  expect not step.fits(Run { first: 1, last: 19199, count: 200 })
}

test "a run from one end reaches every exact step, and ends within a sixteenth of the last" (
  step: Step,
  first: Length,
  direction: Direction,
  pick: Count,
) {
  count = each(2, 2 + pick % 12, max(2, Int(pick)))
  rise = if direction is :up { slow_step(step) } else { -slow_step(step) }
  far_end = (F64(first) + rise * F64(count - 1) - slack).ceil()
  found = step.run_from(first, direction, count)
  expect (found is not none) == (0.0 < far_end < 19200.0)
  run = found else return
  expect run.first == first and F64(run.last) == far_end and run.count == count
  for index in 0..count {
    expect F64(run.measured(index)) + slack >= F64(first) + rise * F64(index)
  }
}

test "an up or down run needs a pitch, and is then an ordinary stepped line" with test_tabs {
  tab = open_with(["12 down x4 v"])
  expect refusals(tab)
    == ["That face has no pitch to step by. Give it one, like pitch 6, or give both ends."]
  call(tab, ["pitch 6/12", "12 down x4 v"])
  expect tab.is_visible(`valley, down 17 7/8" each`) and tab.count(css(".query")) == 0
  call(tab, ["pitch 9"])
  expect sketch_on(tab) == [`12' 0"`, `10' 6 1/8"`, `9' 0 1/4"`, `7' 6 3/8"`]
  expect tab.count(css("article .query")) == 1
  expect order_on(tab) == [`1 @ 12' 1 1/2": A1`, `1 @ 10' 8": A2`, `1 @ 9' 2": A3`, `1 @ 7' 8": A4`]
}

test "an up or down run's far end is taken up to a sixteenth, and one undo removes the run"
    with test_tabs {
  tab = open_with(["pitch 6", "2 11 up x10", "16 4 down x10"])
  expect lines_on(tab) == [`2' 11" → 16' 4"`, `16' 4" → 2' 11 1/16"`]
  tab.press("ctrl+z")
  expect lines_on(tab) == [`2' 11" → 16' 4"`]
  tab.press("ctrl+z")
  tab.click(`24"`)
  call(tab, ["pitch 9", "3 up x3"])
  expect lines_on(tab) == [`3' 0" → 8' 0"`]
}

test "an up or down run takes its own face's pitch, and a cleared job keeps its pitches"
    with test_tabs {
  tab = open_with(["across 40", "pitch 9 meets 12", "#Front", "3 up x7", "#Back", "5 down x3"])
  expect sketch_on(tab)[6..] == [`16' 4"`, `5' 0"`, `3' 4"`, `1' 8"`]
  call(tab, ["A1", "3 up x4"])
  expect lines_on(tab) == [`3' 0" → 9' 8"`, `5' 0" → 1' 8"`]
  call(tab, ["new"])
  expect tab.count(css(".shape")) == 0
  tab.reload()
  call(tab, ["last job"])
  expect tab.texts(css(".pad .shape")) == [`pitch 9/12 meets 12/12, width 40' 0"`, "pitch 9/12"]
  call(tab, ["last job", "9 x2"])
  tab.type("Entry", "new")
  expect tab.is_visible("The kept job will be dropped, and this one kept instead.")
}

test "an up or down run with no sensible count or far end stays put" with test_tabs {
  tab = open_with(["pitch 9"])
  for (text, reason) in [
    ("5 down x4", "The far end"), ("95 up x4", "The far end"), ("5 up x1", "at least 2"),
    ("5 up", "How many"),
  ] {
    call(tab, [text])
    expect refusals(tab).any(it => it.contains(reason))
    expect tab.value("Entry") == text and lines_on(tab) == []
  }
}
