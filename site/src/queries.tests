import test_tabs { css }
import ./helpers { call, open_with, order_queries, show_order, sketch_queries }

with test_tabs

test "a jump, a run and a count are queried in that order, each with its own advice" {
  tab = open_with(["pitch 6", "across 40", "2 11 to 13 4 x10", "16 4 x5"])
  worded: List<Text> = [
    `A10 to A11 jumps 3' 0". Type either mark to correct it, or A10 ok if it's right.`,
    `A1-A10 steps about 13 7/8", where the pitch gives about 17 7/8". `
      + "Type either end's mark to correct it, or A1 ok if it's right.",
    "Face A has 15 panels, where its width needs 30. "
      + "Type a mark or a new width to correct it, or A ok if it's right.",
  ]

  expect tab.texts(css("form .open-queries")) == ["2 open queries"]
  expect tab.texts(css("article .query")) == worded[..2]
  expect tab.texts(css(".to-go")) == ["15 panels to go"]
  show_order(tab)
  expect tab.texts(css(".sheet .query")) == worded
  expect tab.texts(css(".plan .doubted .place")) == List.filled_by(11, place => "{place + 1}")
}

test "a panel's ok lapses when its length is corrected, and one undo brings it back" {
  tab = open_with(["16 4 x5", "13 4"])
  tab.type("Entry", "A6 ok")
  expect tab.texts(css("#readback")) == ["Enter accepts A6's length as right."]
  tab.press("enter")
  expect tab.count(css(".query")) == 0
  call(tab, ["A6", "13 0"])
  expect tab.texts(css("article .query"))
    == [`A6 sticks out at 13' 0". Type A6 to correct it, or A6 ok if it's right.`]
  expect tab.texts(css("article .query kbd")) == ["A6", "A6 ok"]
  tab.press("ctrl+z")
  expect tab.count(css(".query")) == 0
}

test "each face has its own queries, and an ok settles just the one that it names" {
  teeth = "9 x3, 6 0, 9 x3, 5 0, 9 x3"
  tab = open_with([teeth, "#Back", teeth, "a"])
  expect tab.texts(css("article .doubted .place")) == ["4", "8", "4", "8"]
  call(tab, ["b8 ok"])
  left: List<Text> = [
    `A4 sticks out at 6' 0".`,
    `A8 sticks out at 5' 0".`,
    `B4 sticks out at 6' 0".`,
  ]
  expect sketch_queries(tab) == left
  show_order(tab)
  expect order_queries(tab) == left
  expect tab.texts(css(".plan .doubted .place")) == ["4", "8", "4"]
}

test "the sketches' open queries are counted beside the entry" {
  tab = open_with([])
  cases: List<(Text, Text)> = [
    ("pitch 6", ""),
    ("2 11 to 13 4 x10", "1 open query"),
    ("16 4 x5", "2 open queries"),
    ("across 40", "2 open queries"),
    ("#Back", "3 open queries"),
    ("A10 ok", "2 open queries"),
    ("A", "1 open query"),
    ("A10 ok", ""),
  ]

  for (text, note) in cases {
    call(tab, [text])
    expect tab.texts(css("form .open-queries")).join("") == note
  }
}

test "the count of open queries is in sight on a phone, even during a correction" {
  tab = open_with(["pitch 6", "2 11 to 13 4 x10", "16 4 x5", "A15"])
  tab.resize(390, 740)
  (note, entry) =
    (tab.bounding_box(css(".open-queries", text: "2 open queries")), tab.bounding_box("Entry"))
  expect note.x + note.width <= 390.0 and 0.0 < entry.y - note.y < 40.0
  expect not note.overlaps(tab.bounding_box(css(".prompt")))
}
