import test_tabs { BrowserTab, css }
import ./helpers {
  call, lines_on, open_with, order_on, order_queries, refusals, show_order, sketch_queries,
}

with test_tabs

// Gives the queries that both the order and the sketches have, and leaves the sketches on top.
fn queries(tab: BrowserTab) -> List<Text> {
  show_order(tab)
  found = order_queries(tab)
  tab.click("Sketches")
  expect sketch_queries(tab) == found
  found
}

test "a misheard end is queried once the face has a pitch, until it's corrected" {
  tab = open_with(["1 11 to 16 4 x10"])
  before = order_on(tab)
  expect queries(tab) == []
  call(tab, ["pitch 6"])
  expect queries(tab) == [`A1-A10 steps about 19 1/4", where the pitch gives about 17 7/8".`]
  expect order_on(tab) == before
  tab.click("Copy")
  expect tab.is_visible("Copied, but see the warning on the order before you send it.")
  call(tab, ["A1", "2 11"])
  expect queries(tab) == [] and order_on(tab).last() == `1 @ 3' 0 1/2": A1`
}

test "a run may be two inches from its pitch and no more, and level lines aren't checked" {
  tab = open_with(["pitch 9"])
  for (text, count) in [
    ("3 to 11 6 x6", 0), ("11 2 to 3 x6 v", 0), ("9 x6", 0), ("9 to 9 x6", 0), ("9", 0),
    ("3 to 11 6 1/16 x6", 1), ("3 to 11 1 15/16 x6", 1), ("3 to 11 4 x7", 1),
  ] {
    call(tab, [text])
    expect queries(tab).size == count
    tab.click("Undo")
  }
}

test "the step follows the cover, and the pitch that the face meets" {
  tab = open_with(["pitch 9", "3 to 16 4 x7"])
  expect queries(tab) == [`A1-A7 steps about 26 11/16", where the pitch gives 20".`]
  call(tab, ["pitch 9 meets 12"])
  expect queries(tab) == []
  call(tab, ["new", "pitch 9", "3 to 11 4 x6"])
  expect queries(tab) == []
  tab.click(`18"`)
  expect queries(tab) == [`A1-A6 steps 20", where the pitch gives 22 1/2".`]
}

test "a queried run's panels are highlighted, in the sketch and the laying plan" {
  tab = open_with(["9 x2, 9 to 7 x3", "#Back", "pitch 9", "9 x2, 9 to 7 x3, 7 x2", "a"])
  expect queries(tab) == [`B3-B5 steps 12", where the pitch gives 20".`]
  expect tab.texts(css("article .doubted .place")) == ["3", "4", "5"]
  show_order(tab)
  expect tab.texts(css(".plan .doubted .place")) == ["3", "4", "5"]
  tab.click(css(".letter", text: "Face B"))
  call(tab, [""])
  expect queries(tab) == []
}

test "a short face is queried on the order, and on its sketch once another is being called" {
  tab = open_with(["across 40", "16 4 x28"])
  expect sketch_queries(tab) == [] and tab.texts(css(".to-go")) == ["2 panels to go"]
  show_order(tab)
  expect order_queries(tab) == ["Face A has 28 panels, where its width needs 30."]
  tab.click("Copy")
  expect tab.is_visible("Copied, but see the warning on the order before you send it.")
  call(tab, ["16 4 x2"])
  expect queries(tab) == [] and tab.count(css(".to-go")) == 0
  call(tab, ["across 40 0 1/16", "#Back"])
  expect queries(tab) == ["Face A has 30 panels, where its width needs 31."]
  expect tab.count(css(".to-go")) == 0
  tab.click(`24"`)
  expect queries(tab) == ["Face A has 30 panels, where its width needs 21."]
  expect order_on(tab) == [`30 @ 16' 5 1/2": A1-A30`]
}

test "a face with a width and no panels is short, and one with too many is queried at once" {
  tab = open_with(["across 4"])
  show_order(tab)
  expect order_queries(tab) == ["Face A has 0 panels, where its width needs 3."]
  call(tab, ["9 x4"])
  expect queries(tab) == ["Face A has 4 panels, where its width needs 3."]
}

test "the copied message is the same with a pitch, a width and their queries" {
  tab = open_with(["1 11 to 16 4 x10"])
  tab.click("Copy")
  before = tab.copied() else panic("the order was copied")
  call(tab, ["pitch 6", "across 40"])
  tab.click("Copy")
  expect tab.copied() == before and order_queries(tab).size == 2
}

fn queried_marks(tab: BrowserTab) -> List<Text> { queries(tab).map(text => Text(text.cut(' ').0)) }

test "a run's ok follows it as its marks shift, and lapses when an end changes" {
  tab = open_with(["pitch 6", "2 11 to 16 4 x10", "16 4 x10", "16 4 to 1 11 x10"])
  expect queried_marks(tab) == ["A21-A30"]
  call(tab, ["A25 ok"])
  expect queries(tab) == [] and tab.count(css(".doubted")) == 0
  call(tab, ["A11", each("16 4 x12", "16 4 x5, 16 4 x6, 16 4")])
  tab.reload()
  expect queries(tab) == [] and tab.texts(css(".pad .marks")).last() == "A23-A32"
  call(tab, ["A32", "1 10"])
  expect queried_marks(tab) == ["A23-A32"]
  tab.click("Undo")
  expect queries(tab) == []
}

test "an ok settles one of two lines that are alike, and is struck out with it" {
  tab = open_with(["pitch 9", "3 to 9 x4, 9 to 3 x4, 3 to 9 x4", "A2 ok", "A6 ok"])
  expect queried_marks(tab) == ["A9-A12"]
  call(tab, ["A1", ""])
  expect queried_marks(tab) == ["A5-A8"]
  call(tab, ["A1", ""])
  expect queried_marks(tab) == ["A1-A4"]
}

test "a line that's entered again with the same numbers keeps its ok, but a copy doesn't get it" {
  tab = open_with(["pitch 9", "3 to 9 x4", "A2 ok", "A2", "3 to 9 x4", "A4", "9 v"])
  expect queries(tab) == []
  call(tab, ["A2", "3 x2, 3 to 9 x4, 9 to 3 x4, 3 to 9 x4"])
  expect queried_marks(tab) == ["A7-A10", "A11-A14"]
}

test "the first ok settles the outline, the second the run, and a third is refused" {
  tab = open_with(["pitch 6", "2 11 to 13 4 x10", "16 4 x5"])
  expect queried_marks(tab) == ["A10", "A1-A10"]
  tab.type("Entry", "A10 ok")
  expect tab.is_visible("Enter accepts the jump from A10 to A11 as right.")
  tab.press("enter")
  expect queried_marks(tab) == ["A1-A10"]
  tab.type("Entry", "A10 ok")
  expect tab.is_visible("Enter accepts the steps of the run A1-A10 as right.")
  tab.press("enter")
  expect queries(tab) == []
  call(tab, ["A10 ok"])
  expect refusals(tab) == ["Nothing is queried about A10."]
}

test "a face's letter with ok settles its count, and nothing else" {
  tab = open_with(["across 40 0 1/16", "16 4 x30", "#Back", "pitch 9", "3 to 9 x4", "A1 ok"])
  expect refusals(tab) == ["Nothing is queried about A1."]
  tab.type("Entry", "a ok")
  expect tab.is_visible("Enter accepts face A's count of 30 as right.")
  tab.press("enter")
  call(tab, ["B ok"])
  expect refusals(tab) == ["Nothing is queried about face B's count."]
  expect queried_marks(tab) == ["B1-B4"]
  tab.click(`24"`)
  expect queries(tab)[0] == "Face A has 30 panels, where its width needs 21."
}

test "an ok holds just while the numbers behind it are unchanged" {
  tab = open_with(["pitch 9", "across 2", "3 to 9 x4", "A1 ok", "A ok"])
  cases: List<(List<Text>, List<Text>)> = [
    (["pitch 8"], ["A1-A4"]),
    (["pitch 9 meets 8"], ["A1-A4"]),
    (["across 2 1"], ["Face"]),
    (["9"], ["Face"]),
    (["A1", "3 to 9 x6"], ["A1-A6", "Face"]),
    (["A1", "4 to 10 x4"], ["A1-A4"]),
    (["eave 3"], []),
    (["#Back"], []),
  ]

  for (entries, opened) in cases {
    for text in entries { call(tab, [text]) }
    expect queried_marks(tab) == opened
    tab.click("Undo")
  }

  call(tab, ["new", "last job"])
  expect queries(tab) == []
  tab.click(`12"`)
  expect queried_marks(tab) == ["A1-A4", "Face"]
  tab.click(`16"`)
  expect queries(tab) == []
}

test "a short count can be settled while its face is being called" {
  tab = open_with(["across 40", "16 4 x28", "A ok"])
  expect queries(tab) == [] and tab.count(css(".to-go")) == 0
}

test "a queried run can't be broken up until it's settled" {
  (mark, text) = each(("A5", "8 11"), ("A1", "2 11, 3 5"))
  tab = open_with(["1 11 to 16 4 x10", "pitch 6", mark, text])
  expect refusals(tab) == [
    "This run doesn't fit the pitch. Correct an end, A1 or A10, or the count. "
      + "If it's right, type A1 ok first.",
  ]
  expect tab.value("Entry") == text and lines_on(tab) == [`1' 11" → 16' 4"`]
  tab.press("escape")
  if each(false, true) { call(tab, ["A1 ok"]) } else { call(tab, ["A1", "2 11"]) }
  call(tab, [mark, text])
  expect refusals(tab) == [] and lines_on(tab).size >= 10
}

test "a correction that leaves a queried run whole goes in, and so does one on another line" {
  (mark, text) = each(("A2", "5"), ("A4", "10"), ("A2", "5 x1, 7"), ("A2", ""), ("A6", "9 1"))
  tab = open_with(["pitch 9", "across 2", "3 to 9 x4, 9 x3", mark, text])
  expect refusals(tab) == [] and tab.value("Entry") == ""
}

test "the read-back warns of just the lines that it would leave queried" {
  tab = open_with(["pitch 9", "3 to 9 x4, 9 to 3 x4", "A6 ok", "#Back", "pitch 6"])
  cases: List<(Text, Text, Text)> = [
    ("B", "1 11 to 16 4 x10", `B1-B10 steps about 19 1/4", where the pitch gives about 17 7/8".`),
    ("B", "2 11 to 16 4 x10", ""),
    ("A", "3 to 8 x4", ""),
    ("A", "3 to 8 x4, 8 to 7 x2", `A13-A14 steps 12", where the pitch gives 20".`),
    ("A1", "6", `A1-A4 steps 12", where the pitch gives 20".`),
    ("A1", "4", ""),
    ("A6", "9 to 3 x4", ""),
  ]

  for (mark, text, warning) in cases {
    call(tab, [mark])
    tab.type("Entry", text)
    expect tab.texts(css("#readback .misfit")).join("") == warning
    tab.press("escape")
  }
}
