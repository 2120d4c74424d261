fn one(sixteenths: Length) -> List<Run> { [Run { first: sixteenths, last: sixteenths }] }

test "feet and inches can be typed in any of the usual ways" {
  text = each(
    "12 6",
    " 12  6 ",
    "12-6",
    `12'6"`,
    `12' - 6"`,
    "12’6”",
    "12'6''",
    "12 FT 6 in",
    `150"`,
    "12.5'",
  )
  expect read_runs(text) == one(2400)
}

test "a part of an inch can be typed in any of the usual ways" {
  text = each("12 6 1/2", "12-6-1/2", "12 6.5", "12 6 8/16", `12'6 1/2"`, `150 1/2"`)
  expect read_runs(text) == one(2408)
}

test "every length is read exactly, in fractions or decimals, with or without its feet" {
  for sixteenths in 1..19200 {
    (all_inches, part) = (sixteenths / 16, sixteenths % 16)
    for ending in [" {part}/16", ".{(part * 625).zero_pad(4)}"] {
      expect read_runs("{all_inches / 12} {all_inches % 12}{ending}") == one(sixteenths)
      expect read_runs("{all_inches}{ending}\"") == one(sixteenths)
    }
  }
}

test "a decimal part of a foot is read exactly" {
  part = each(0..16)
  expect read_runs("7.{(part * 625).zero_pad(4)}'") == one(1344 + part * 12)
}

test "each name for feet, inches, a step or a valley means just that" {
  for feet in ["'", "’", "‘", "′", "ft", " feet"] { expect read_runs("7{feet}") == one(1344) }
  for inches in [`"`, "”", "“", "\u{2033}", "''", "’’", "in", " inches"] {
    expect read_runs("7{inches}") == one(112)
  }

  for text in ["2…1x3 valley", "2...1x3v"] {
    expect read_runs(text) == [Run { first: 384, last: 192, count: 3, is_valley: true }]
  }
}

test "a fraction is read only if it's a mark on the tape" {
  for bottom in 0..=64 {
    for top in 0..=bottom + 1 {
      text = "1 0 {top}/{bottom}"
      if [2, 4, 8, 16].has(bottom) and top < bottom {
        expect (read_runs(text)[0].first - 192) * bottom == top * 16
      } else {
        expect read_runs(text) fails Mistake.not_on_tape(_)
      }
    }
  }
}

test "a decimal between two sixteenths is refused, and never rounded" {
  for part in 0..10000 {
    if part % 625 != 0 {
      expect read_runs("1 0.{part.zero_pad(4)}") fails Mistake.not_on_tape(_)
    }
  }
}

test "a length, a count and an overhang are accepted up to their limits, and no further" {
  for text in ["100", `1200"`, "9 to 100 x2"] { expect read_runs(text) fails Mistake.too_long }
  expect read_runs("0 0 1/16") == one(1)
  expect read_runs("1 x200") == [Run { first: 192, last: 192, count: 200 }]
  expect read_overhang("0") == 0 and read_overhang("12") == 192
  expect read_overhang("12 1/16") fails Mistake.bad_overhang
}

expect read_runs("12") == one(2304)
expect read_runs("12' 1/16") == one(2305)
expect read_runs("99 11 15/16") == one(19199)
expect read_runs("1 0, 2") == one(192) + one(384)

test "a count can come last or first" {
  text = each("12 6 x8", "12 6X8", "12-6*8", "12 6 × 8", "8 @ 12 6", "8 at 12 6")
  expect read_runs(text) == [Run { first: 2400, last: 2400, count: 8 }]
}

test "a stepped run has a first length, a last length and a count" {
  text = each("12 6 to 3 x8", "12 6t3x8", "12-6..3*8", "12 6 > 3 0 x8", "8 @ 12 6 to 3")
  expect read_runs(text) == [Run { first: 2400, last: 576, count: 8 }]
}

expect read_runs("2 to 1 x2 v") == [Run { first: 384, last: 192, count: 2, is_valley: true }]

test "a length that could mean two things is refused" {
  expect read_runs(each("12.5", "12 1/2")) fails Mistake.feet_or_inches
  expect read_runs("12 - 6 x4") fails Mistake.unknown("-")
  expect read_runs("12,6") fails Mistake.feet_then_number(12, 6)
  expect read_runs(each("12,14", "12,6 4", "12 0,6", "12,")) fails Mistake.unknown(",")
  expect read_runs("8 x 12 6") fails Mistake.bad_count
}

test "feet, a comma and inches aren't two panels, and 12 .5 isn't half an inch over 12 feet" {
  expect read_runs(each(`12', 6"`, "12 ft, 6 in x8")) fails Mistake.one_or_two
  expect read_runs("12 .5") fails Mistake.feet_or_inches
}

expect read_runs(`6", 12", 0' 6", 0 6"`) == one(96) + one(192) + one(96) + one(96)

test "a comma is refused just when it's between whole feet alone and a bare number under 12" {
  feet_alone = ["12", "12'", "12 ft", "12 ", "8 @ 12", "3 @ 9 to 12'", "9 4, 12"]
  bare = ["6", " 6", "6 x8", "6 v", "6 to 3 x4", "6, 14"]
  others_before = ["12 0", `144"`, "12.5'", "9 x12", "12 v", "9 to 12 x3"]
  others_after = ["6'", "6 0", "6 4", "6-4 x2", "12", "14", "6 @ 9", "6' to 3 x4"]
  for left in feet_alone[..] + others_before {
    for right in bare[..] + others_after {
      text = "{left}, {right}"
      if feet_alone.has(left) and bare.has(right) {
        expect read_runs(text) fails Mistake.feet_then_number(12, 6)
      } else {
        expect read_runs(text) == read_runs(left) + read_runs(right)
      }
    }
  }
}

expect read_runs(each("3, 1", "30, 11")) fails Mistake.feet_then_number(_, _)
expect read_runs("12, 0") fails Mistake.zero
expect read_runs(each("12 0, 6 0", "12', 6'")) == one(2304) + one(1152)
expect read_runs("12-3 x7") == [Run { first: 2352, last: 2352, count: 7 }]

test "a stray comma or space never changes a length that has its units" (sixteenths: Length) {
  (feet, inches, part) = (sixteenths / 192, sixteenths / 16, sixteenths % 16)
  whole = each("{feet}' {inches % 12}", "{feet} ft {inches % 12}", "{inches}")
  text = whole + each(" {part}/16\"", ".{(part * 625).zero_pad(4)} in", "\"")
  if inches == 0 and text == "{whole}\"" { return }  // That's no length at all.
  stray = each(" ", ",", ", ")
  meant = read_runs(text)
  for at in 1..text.size {
    // Between two digits, it makes two numbers of one.
    if text[at - 1].is_digit() and text[at].is_digit() { continue }
    found = read_runs("{text[..at]}{stray}{text[at..]}") catch _ { continue }
    expect found == meant
  }
}

test "a slip of the finger is refused" {
  expect read_runs("126") fails Mistake.too_long
  expect read_runs("12 12") fails Mistake.too_many_inches
  expect read_runs("12 61/2") fails Mistake.not_on_tape("61/2")
  expect read_runs("12 6.3") fails Mistake.not_on_tape("6.3")
  expect read_runs("12 6 1/0") fails Mistake.not_on_tape("1/0")
  expect read_runs("12 é") fails Mistake.unknown("é")
  expect read_runs("-12") fails Mistake.unknown("-")
  expect read_runs("0 0") fails Mistake.zero
  expect read_runs("9".repeat(18)) fails Mistake.unknown(_)
  expect read_runs(each("12 6 4", "12 6, ", "to 3 x4", "x4")) fails Mistake.no_length
}

test "a run needs a count that makes sense" {
  expect read_runs(each("12 to 3", "12 x")) fails Mistake.no_count
  expect read_runs(each("12 x0", "12 x201", "12 x2.5")) fails Mistake.bad_count
  expect read_runs("12 to 3 x1") fails Mistake.one_step
}

const twenty_inches = Step { pitch: Pitch { rise: 18 }, cover: :sixteen }

test "a run from one end can be typed wherever a stepped run can" {
  (text, meant) = each(
    ("3 up x4", "3 to 8 x4"),
    ("8-6 DOWN*4 v", "8 6 to 3 6 x4 v"),
    ("4 @ 8 down v", "8 to 3 x4 v"),
    ("2 @ 3 up, 5 0, 5 down x3", "3 to 4 8 x2, 5 0, 5 to 1 8 x3"),
  )
  expect read_runs(text, step: twenty_inches) == read_runs(meant)
}

expect read_runs("12, 6 up x4", step: twenty_inches) fails Mistake.feet_then_number(12, 6)

expect read_runs(
  each("up x4", "5 up down x4", "5 up 9 x4", "5 to 9 up x4"),
  step: twenty_inches,
) fails Mistake.no_length

test "any run reads back as it was written" (run: Run) { expect read_runs(write(run)) == [run] }

test "any length reads back as it's printed on the order" (sixteenths: Length) {
  expect read_runs(length.feet_and_inches(sixteenths)) == one(sixteenths)
}

test "any overhang reads back as it's shown" (overhang: Overhang) {
  expect read_overhang(length.inches(overhang)) == overhang
}

test "any distance for near lengths reads back as it's shown" (within: Within) {
  expect read_within(length.inches(within)) == within
}

expect read_within(" OFF ") is none
expect read_within(each("1/16", "1 1/16", "1'", "-1/2", "1/2 x2", "on")) fails Mistake.bad_within

expect read_overhang("1.5") == 24
expect read_overhang(each("13", "1'", "", "-1")) fails Mistake.bad_overhang

test "a pitch can have a half, and its twelve" {
  expect read_pitch(each("6", " 6/12 ", "6.0")) == Pitch { rise: 12 }
  expect read_pitch(each("4.5", "4 1/2", "4-1/2", "4.5/12", "4 1/2/12")) == Pitch { rise: 9 }
  expect read_pitch(each("1 meets 24", "1/12 MEETS 24/12")) == Pitch { rise: 2, meets: 48 }
}

test "any other pitch is refused, on either side of meets" {
  for bad in ["", "0", "1/2", "24.5", "25", "6.3", "6 1/4", "6/10", "6 12", "4 6/12", "-6", "6'"] {
    for text in [Text(bad), "6 meets {bad}", "{bad} meets 6"] {
      expect read_pitch(text) fails Mistake.bad_pitch
    }
  }

  expect read_pitch(each("6 meets off", "6 meets 8 meets 9")) fails Mistake.bad_pitch
}

test "any pitch or width reads back as it's shown" (pitch: Pitch, width: FaceWidth) {
  expect read_pitch(pitch.label()) == pitch
  expect read_width(length.feet_and_inches(width)) == width
}

expect read_width(each("40 6", "40-6", `486"`)) == 7776
expect read_width("999 11 15/16") == 191999

expect read_width(each("", "0", "1000", "40.5", "40 12", "40 x2", "40, 6")) fails Mistake.bad_width

test "no jumble of keys makes the reader panic" (presses: List<u8>, rest: Text) {
  keys = [
    "1",
    "12",
    "0",
    "999999999",
    " ",
    " ",
    ".",
    "/",
    "-",
    "'",
    `"`,
    "x",
    "to",
    "@",
    "v",
    ",",
    "up",
    "down",
  ]
  text = presses.map(press => keys[press % keys.size]).join("")
  _ = read_runs(text + each("", rest), step: twenty_inches) catch mistake {
    expect not mistake.message().is_empty()
  }
}
