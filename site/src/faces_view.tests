import test_tabs { BrowserTab, css, open_tab }
import ./helpers { call, open_with, order_on, order_queries, sketch_on, sketch_queries }

with test_tabs

// Reads an attribute of each panel's rectangle, on a page with one face.
fn drawn(tab: BrowserTab, name: Str) -> List<F64> {
  List.filled_by(tab.count(css("article .panel")), i => {
    text = tab.attribute(css("article .panel:nth-of-type({i + 1}) .metal"), name) else ""
    text.to_float() else panic("{name} is a number")
  })
}

test "the panels stand side by side on the eave, each as tall as it's long" {
  tab = open_with(["4 to 16 x4", "16"])
  expect sketch_on(tab) == [`4' 0"`, `8' 0"`, `12' 0"`, `16' 0"`, `16' 0"`]
  expect tab.texts(css("article .place")) == ["1", "2", "3", "4", "5"]
  expect drawn(tab, "x") == [16.0, 48.0, 80.0, 112.0, 144.0]
  expect drawn(tab, "height") == [40.0, 80.0, 120.0, 160.0, 160.0]
  expect drawn(tab, "y") == [132.0, 92.0, 52.0, 12.0, 12.0]
  expect tab.is_visible(`5 panels, 6' 8" across`)
}

test "a valley's panels hang from the ridge" {
  tab = open_with(["16", "12 to 4 x3 v"])
  expect drawn(tab, "height") == [160.0, 120.0, 80.0, 40.0]
  expect drawn(tab, "y") == [12.0, 12.0, 12.0, 12.0]
}

test "an entry is only penciled in until it's entered" {
  tab = open_with(["9 x2"])
  tab.type("Entry", "9 to 3 x4")
  expect (tab.count(css("article .panel")), tab.count(css(".penciled"))) == (2, 4)
  tab.press("enter")
  expect (tab.count(css("article .panel")), tab.count(css(".penciled"))) == (6, 0)
}

test "the sample's bad tooth is shown, and is mended as its note says" {
  tab = open_tab("/")
  expect tab.texts(css("article .doubted .place")) == ["16"]
  expect sketch_queries(tab) == [`A16 sticks out at 13' 4".`]
  call(tab, ["A16", "16 4"])
  expect tab.count(css(".doubted")) == 0 and tab.count(css(".query")) == 0
}

test "a jump that's been confirmed is queried again if a length changes" {
  tab = open_with(["9 x3", "12 6 x3"])
  expect sketch_queries(tab) == [`A3 to A4 jumps 3' 6".`]
  call(tab, ["A3 ok"])
  expect tab.count(css(".query")) == 0
  call(tab, ["a4", "20 x3"])
  expect sketch_queries(tab) == [`A3 to A4 jumps 11' 0".`]
}

test "a misheard panel beside one that has an ok is queried, until it has its own" {
  feet = each(60, 19, 10)
  tab = open_with(["16 4 x5", "13 4", "A6 ok", "{feet} 4"])
  query = "A7 sticks out at {feet}' 4\"."
  expect sketch_queries(tab) == [query] and tab.texts(css("article .doubted .place")) == ["7"]
  tab.click("Copy")
  expect order_queries(tab) == [query]
  expect tab.is_visible("Copied, but see the warning on the order before you send it.")
  call(tab, ["A7 ok"])
  expect tab.count(css(".query")) == 0
}

test "a misheard panel at the start of a face is queried, though its neighbor has an ok" {
  tab = open_with(["60 4", "13 4", "16 4 x5", "A2 ok"])
  expect sketch_queries(tab) == [`A1 sticks out at 60' 4".`]
}

test "whatever is called after an ok is judged as though that panel stood in line" {
  (level, hip) = (["16 4 x5", "13 4", "A6 ok"], ["3 to 11 x5", "8", "A6 ok"])
  (start, next, query) = each(
    (level, "60 4, 16 4", `A7 sticks out at 60' 4".`),
    (level, "16 4", ""),
    (level, "13 4 x3", `A5 to A6 jumps 3' 0".`),
    (level, "60 4 x3", `A6 to A7 jumps 47' 0".`),
    (hip, "15", ""),
    (hip, "50", `A7 sticks out at 50' 0".`),
  )
  tab = open_with(start)
  call(tab, [next])
  expect sketch_queries(tab).join(" ") == query
}

test "a click on a panel opens its line" {
  tab = open_tab("/")
  tab.click(css("article .doubted"))
  expect tab.value("Entry") == "13 4" and tab.is_focused("Entry")
  expect tab.texts(css(".chosen .place")) == ["16"]
}

test "a correction is penciled in over the panels that it would replace" {
  tab = open_with(["16", "8", "16", "a2"])
  tab.type("Entry", "12")
  expect tab.attribute(css(".penciled"), "x")?.to_float() == 48.0
  expect tab.attribute(css(".penciled"), "height")?.to_float() == 120.0
}

test "a wide face draws every panel, and numbers those that there's room for" {
  tab = open_with(["20 x45"])
  tab.click(`24"`)
  expect tab.count(css("article .panel")) == 45
  expect tab.texts(css("article .place")).join(" ") == "5 10 15 20 25 30 35 40 45"
  expect tab.is_visible(`45 panels, 90' 0" across`)
}

test "a click on another face corrects that face, from the sketch, the plan or the pad" {
  tab = open_with(["1 0, 1 0, 1", "#Back", "9 x2, 6 0, 9 x2", "#Shed", "2 0, 2 0, 2"])
  match each("sketch", "plan", "pad") {
    "sketch" => tab.click(css("article .doubted"))
    "plan" => {
      tab.press("ctrl+enter")
      tab.click(css(".plan .doubted"))
      tab.press("ctrl+enter")
    }
    else => tab.click(css(".called", text: `6' 0"`))
  }

  expect tab.is_visible("Correcting B3") and tab.value("Entry") == "6 0"
  expect tab.texts(css(".chosen .figure")) == [`6' 0"`]
  call(tab, [""])
  expect order_on(tab) == [`4 @ 9' 1 1/2": B1-B4`, `3 @ 2' 1 1/2": C1-C3`, `3 @ 1' 1 1/2": A1-A3`]
}

test "lengths are written on a face of up to 62 panels" {
  tab = open_with(["20 x62"])
  expect sketch_on(tab).size == 62
  call(tab, ["20"])
  expect sketch_on(tab).size == 0
}

test "an overhang is drawn under each sketched panel, unless it's zero" {
  tab = open_with(["eave 0", "10 0 1/16 x2"])
  expect tab.count(css("article .panel")) == 2 and tab.count(css("article .overhang")) == 0
  expect order_on(tab) == [`2 @ 10' 0 1/2": A1-A2`]
  tab.click("Sketches")
  call(tab, ["eave 1"])
  expect tab.count(css("article .panel:has(.overhang)")) == 2
}
