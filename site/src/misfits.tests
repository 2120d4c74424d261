import test_tabs { BrowserTab, css }
import ./helpers { call, open_with, order_on }

with test_tabs

fn sketch_queries(tab: BrowserTab) -> List<Text> {
  tab.click("Sketches")
  tab.texts(css("article .query strong"))
}

fn order_queries(tab: BrowserTab) -> List<Text> {
  _ = order_on(tab)
  tab.texts(css(".sheet .query strong"))
}

// Gives the queries that both the order and the sketches have, and leaves the sketches on top.
fn queries(tab: BrowserTab) -> List<Text> {
  found = order_queries(tab)
  expect sketch_queries(tab) == found
  found
}

test "a misheard end is queried once the face has a pitch, until it's corrected" {
  tab = open_with(["1 11 to 16 4 x10"])
  before = order_on(tab)
  expect queries(tab) == []
  call(tab, ["pitch 6"])
  expect queries(tab) == [`A1-A10 steps about 19 1/4", where the pitch gives about 17 7/8".`]
  expect order_on(tab) == before
  tab.click("Copy")
  expect tab.is_visible("Copied, but see the warning on the order before you send it.")
  call(tab, ["A1", "2 11"])
  expect queries(tab) == [] and order_on(tab).last() == `1 @ 3' 0 1/2": A1`
}

test "a run may be two inches out and no more, and level lines aren't checked" {
  tab = open_with(["pitch 9"])
  for (text, count) in [
    ("3 to 11 6 x6", 0), ("11 2 to 3 x6 v", 0), ("9 x6", 0), ("9 to 9 x6", 0), ("9", 0),
    ("3 to 11 6 1/16 x6", 1), ("3 to 11 1 15/16 x6", 1), ("3 to 11 4 x7", 1),
  ] {
    call(tab, [text])
    expect queries(tab).size == count
    tab.click("Undo")
  }
}

test "the step follows the cover, and the pitch that the face meets" {
  tab = open_with(["pitch 9", "3 to 16 4 x7"])
  expect queries(tab) == [`A1-A7 steps about 26 11/16", where the pitch gives 20".`]
  call(tab, ["pitch 9 meets 12"])
  expect queries(tab) == []
  call(tab, ["new", "pitch 9", "3 to 11 4 x6"])
  expect queries(tab) == []
  tab.type("Panel covers", `18"`)
  expect queries(tab) == [`A1-A6 steps 20", where the pitch gives 22 1/2".`]
}

test "a queried run's panels are highlighted, in the sketch and the laying plan" {
  tab = open_with(["9 x2, 9 to 7 x3", "#Back", "pitch 9", "9 x2, 9 to 7 x3, 7 x2", "a"])
  expect queries(tab) == [`B3-B5 steps 12", where the pitch gives 20".`]
  expect tab.texts(css("article .doubted .place")) == ["3", "4", "5"]
  _ = order_on(tab)
  expect tab.texts(css(".plan .doubted .place")) == ["3", "4", "5"]
  tab.click(css(".letter", text: "Face B"))
  call(tab, [""])
  expect queries(tab) == []
}

test "a short face is queried on the order, and on its sketch once another is being called" {
  tab = open_with(["across 40", "16 4 x28"])
  expect sketch_queries(tab) == [] and tab.texts(css(".to-go")) == ["2 panels to go"]
  expect order_queries(tab) == ["Face A has 28 panels, where its width needs 30."]
  tab.click("Copy")
  expect tab.is_visible("Copied, but see the warning on the order before you send it.")
  call(tab, ["16 4 x2"])
  expect queries(tab) == [] and tab.count(css(".to-go")) == 0
  call(tab, ["across 40 0 1/16", "#Back"])
  expect queries(tab) == ["Face A has 30 panels, where its width needs 31."]
  expect tab.count(css(".to-go")) == 0
  tab.type("Panel covers", `24"`)
  expect queries(tab) == ["Face A has 30 panels, where its width needs 21."]
  expect order_on(tab) == [`30 @ 16' 5 1/2": A1-A30`]
}

test "a face with no panels is short, and one with too many is queried at once" {
  tab = open_with(["across 4"])
  expect order_queries(tab) == ["Face A has 0 panels, where its width needs 3."]
  call(tab, ["9 x4"])
  expect queries(tab) == ["Face A has 4 panels, where its width needs 3."]
}

test "the copied message is the same with a pitch, a width and their queries" {
  tab = open_with(["1 11 to 16 4 x10"])
  tab.click("Copy")
  before = tab.copied() else panic("the order was copied")
  call(tab, ["pitch 6", "across 40"])
  tab.click("Copy")
  expect tab.copied() == before and order_queries(tab).size == 2
}
