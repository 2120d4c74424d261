import test_tabs { css, open_tab }
import ./helpers { call, lines_on, open_with, refusals }

with test_tabs

test "lengths go onto the pad with only the keyboard" {
  expect open_tab("/", browser: "fresh").is_focused("Entry")
  tab = open_with(["12 6 1/2", "12 x3", "12 to 3 x4"])
  expect lines_on(tab) == [`12' 6 1/2"`, `12' 0"`, `12' 0" → 3' 0"`]
  expect tab.texts(css(".pad .marks")) == ["A1", "A2-A4", "A5-A8"]
  expect tab.texts(css(".pad .count")) == ["1", "3", "4"]
  expect tab.is_visible("Next panel: A9")
  expect tab.is_focused("Entry") and tab.value("Entry") == ""
}

test "an entry is read back before it's entered, and Enter twice writes it once" {
  tab = open_with([])
  tab.type("Entry", "12 to 3 x4")
  expect tab.is_visible(`4 panels, 12' 0" to 3' 0", down 36" each`)
  expect lines_on(tab) == []
  tab.press("enter")
  tab.press("enter")
  expect lines_on(tab).size == 1
}

test "an unreadable entry stays put with a reason, until it's corrected" {
  tab = open_with(["9", "8, 12 14"])
  expect tab.value("Entry") == "8, 12 14" and tab.is_focused("Entry")
  expect refusals(tab) == ["The inches after the feet have to be under 12."]
  expect lines_on(tab) == [`9' 0"`]
  call(tab, ["8, 12 4"])
  expect refusals(tab) == []
  expect lines_on(tab) == [`9' 0"`, `8' 0"`, `12' 4"`]
}

test "12, 6 stays put, and the message says how to type each meaning" {
  text = each("12, 6", "12', 6", "12, 6 x8")
  tab = open_with([text])
  expect tab.value("Entry") == text and lines_on(tab) == []
  expect refusals(tab) == ["Is that one panel or two? Type 12 6 for one, or 12 0, 6 0 for two."]
}

test "Escape drops a correction, and brings back the entry that was half typed" {
  tab = open_with(["9"])
  tab.type("Entry", "12 6 to")
  tab.click(css(".called"))
  tab.type("Entry", "4")
  tab.press("down")
  expect tab.is_visible("Finish this correction first. Enter keeps it, and Esc drops it.")
  tab.press("escape")
  expect lines_on(tab) == [`9' 0"`] and tab.value("Entry") == "12 6 to"
}

test "each face's lines have that face's marks" {
  tab = open_with(["9 x2", "#Back", "8", "7 x3", "a", "6"])
  expect tab.texts(css(".pad .marks")) == ["A1-A2", "A3", "B1", "B2-B4"]
}

test "the arrows start from the face that's being called, and the read-back names what will go" {
  tab = open_with(["9", "#Back", "8", "a"])
  tab.press("down")
  expect tab.is_visible("Correcting face B")
  tab.type("Entry", "")
  expect tab.is_visible("Enter strikes out face B and all its panels.")
  expect tab.is_visible("B1 will go. The face loses 1 panel.")
  tab.press("enter")
  expect lines_on(tab) == [`9' 0"`]
}
