import test_tabs { css }
import ./helpers { call, lines_on, open_with, order_on, press_keys, refusals, sketch_on }

with test_tabs

test "a panel that's measured again doesn't cost the rest of its line" {
  tab = open_with(["16 4 x5", "A3", "16 6"])
  expect order_on(tab) == [`1 @ 16' 7 1/2": A3`, `4 @ 16' 5 1/2": A1-A2, A4-A5`]
  tab.press("ctrl+z")
  expect lines_on(tab) == [`16' 4"`] and tab.texts(css(".pad .count")) == ["5"]
  call(tab, ["A3", "16 4, 16 6"])
  expect order_on(tab) == [`1 @ 16' 7 1/2": A4`, `5 @ 16' 5 1/2": A1-A3, A5-A6`]
}

test "a length for either end of a stepped run fills in its steps afresh" {
  tab = open_with(["12 to 3 x7 v", "A7", "3 6"])
  expect lines_on(tab) == [`12' 0" → 3' 6"`] and tab.is_visible(`valley, down 17" each`)
  expect sketch_on(tab) == [`12' 0"`, `10' 7"`, `9' 2"`, `7' 9"`, `6' 4"`, `4' 11"`, `3' 6"`]
  call(tab, ["A1", "9 6"])
  expect lines_on(tab) == [`9' 6" → 3' 6"`] and tab.is_visible(`valley, down 12" each`)
}

test "the other steps of a run keep their lengths, through a second correction too" {
  tab = open_with(["2 11 to 16 4 x10"])
  var meant = sketch_on(tab)
  expect meant.size == 10 and meant[3..5] == [`7' 4 11/16"`, `8' 10 9/16"`]
  for (place, length) in [(1, `4' 6"`), (2, `6' 0"`)] {
    call(tab, ["A{place + 1}", length])
    meant[place] = length
    expect sketch_on(tab) == meant
  }
}

test "a count anywhere in a correction replaces the whole line" {
  tab = open_with(["13 4 x5", "A2", "16 4 x5"])
  expect order_on(tab) == [`5 @ 16' 5 1/2": A1-A5`]
  call(tab, ["A2", each("9 x1, 9 0", "9 0, 9*1", "9 0, 1 @ 9")])
  expect order_on(tab) == [`2 @ 9' 1 1/2": A1-A2`]
}

test "a line that's opened without naming a panel asks for the count" {
  tab = open_with(["16 4 x5"])
  match each("arrow", "click", "away and back") {
    "arrow" => tab.press("up")
    "click" => tab.click(css(".called"))
    else => {
      call(tab, ["A3"])
      press_keys(tab, "up down")
    }
  }

  call(tab, ["16 6"])
  expect refusals(tab)
    == ["How many panels? End with the count, like x5. For just one, give its mark, like A1."]
  expect tab.value("Entry") == "16 6"
  expect order_on(tab) == [`5 @ 16' 5 1/2": A1-A5`]
}

test "a click in the sketch or the laying plan names its panel, and only that one is penciled" {
  tab = open_with(["5", "#Back", "9, 16 x4", "a"])
  if each(false, true) {
    tab.click(css("article .panel:nth-of-type(3)"))
  } else {
    tab.press("ctrl+enter")
    tab.click(css(".plan .panel:nth-of-type(3)"))
    tab.press("ctrl+enter")
  }

  expect tab.is_visible("Correcting B2-B5, at B3") and tab.value("Entry") == "16 0 x4"
  expect tab.texts(css("#current-row .marks")) == ["B2-B5"]
  tab.type("Entry", "12")
  expect tab.attribute(css(".penciled"), "x")?.to_float() == 80.0
  tab.press("enter")
  expect sketch_on(tab) == [`5' 0"`, `9' 0"`, `16' 0"`, `12' 0"`, `16' 0"`, `16' 0"`]
}

test "a panel that measures the same again leaves its line whole" {
  expect lines_on(open_with(["12 to 3 x4 v", "A2", "9"])) == [`12' 0" → 3' 0"`]
}

test "the read-back names the marks that will change, and the panels gained or lost" {
  tab = open_with(["16 4 x5", "#Back", "9, 12 to 3 x4, 8 x2", "a"])
  cases: List<(Text, Text, Text)> = [
    ("A3", "16 6", "A3 will change."),
    ("A3", "16 4, 16 6", "A3 will change. The face gains 1 panel, so A4-A5 will be A5-A6."),
    ("A2", "16 6 x5", "A1-A5 will change."),
    ("A2", "16 4 x1", "A1-A5 will change. The face loses 4 panels."),
    ("A2", "", "A1-A5 will go. The face loses 5 panels."),
    ("A2", "16 4 x5", ""),
    ("B1", "", "B1 will go. The face loses 1 panel, so B2-B7 will be B1-B6."),
    ("B2", "15", "B2-B4 will change."),
    ("B3", "15", "B3 will change."),
    ("B5", "15", "B3-B5 will change."),
    ("B5", "15, 15, 15", "B5 will change. The face gains 2 panels, so B6-B7 will be B8-B9."),
    ("B", "15 x2", ""),
  ]

  for (mark, text, note) in cases {
    call(tab, [mark])
    tab.type("Entry", text)
    expect tab.texts(css("#readback b")).filter(it => it.contains(" will ")).join("") == note
    tab.press("escape")
  }

  call(tab, ["A2", "16 4 x1"])
  expect order_on(tab)[0] == `1 @ 16' 5 1/2": A1`
}

test "a new end is read back as the run that it makes" {
  tab = open_with(["12 to 3 x7 v", "A7"])
  tab.type("Entry", "3 6")
  expect tab.is_visible(`7 panels, 12' 0" to 3' 6", down 17" each`)
}
