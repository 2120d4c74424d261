import test_tabs { css }
import ./helpers { call, lines_on, open_with, press_keys, refusals, type_keys }

with test_tabs

test "each entry that isn't a length is read back as what Enter would do" {
  tab = open_with(["9 x2"])
  tab.type("Entry", "#Back")
  expect tab.texts(css("#readback")) == ["Enter starts face B."]
  tab.press("enter")
  cases: List<(Text, Text)> = [
    ("A", "Enter turns to face A."),
    ("A2", "Enter opens that panel's line for correction."),
    ("A3", "There's no panel A3 on this pad."),
    ("eave 2", `Enter makes the overhang 2" on every panel.`),
    ("across 40 6", `Enter makes face B's width 40' 6".`),
    ("across off", "Enter leaves face B with no width."),
    ("pitch off", "Enter leaves face B with no pitch."),
    ("within 1/2", `Enter puts lengths up to 1/2" apart on one line, cut at the longest.`),
    ("within off", "Enter gives every length its own line."),
    ("new", "Enter clears the whole pad for a new job."),
  ]

  for (text, meaning) in cases {
    tab.type("Entry", text)
    expect tab.texts(css("#readback span")) == [meaning]
  }
}

test "an emptied line is read back as struck out, and a face's name takes only another name" {
  tab = open_with(["9 x2"])
  press_keys(tab, "up backspace")
  expect tab.texts(css("#readback"))
    == ["Enter strikes out this line. A1-A2 will go. The face loses 2 panels."]
  press_keys(tab, "escape up up")
  type_keys(tab, "#Front")
  expect tab.texts(css("#readback")) == ["Enter renames face A."]
  call(tab, ["12"])
  expect refusals(tab) == ["This line is the face's name, like #Garage. Esc goes back to lengths."]
  expect lines_on(tab) == [`9' 0"`]
}

test "a stepped run's read-back says to measure on the long side, and a level one's doesn't" {
  tab = open_with(["12 to 3 x7 v"])
  advice = "At a hip or valley, measure on the long side."
  for (text, is_stepped) in [
    ("2 11 to 16 4 x10", true), ("9 x2, 9 to 3 x4 v", true), ("9 x2", false),
  ] {
    tab.type("Entry", text)
    expect tab.is_visible(advice) == is_stepped
  }

  call(tab, ["A7"])
  tab.type("Entry", "3 6")
  expect tab.is_visible(advice)
}
