import test_tabs { css, open_blank_tab, open_tab }
import ./helpers {
  call, lines_on, open_with, order_on, press_keys, settings_on, show_order, sketch_on, type_keys,
}

with test_tabs

test "the boxes at the top of the pad carry through to the order" {
  tab = open_with(["10 x3"])
  tab.type("Job", "Mill barn")
  tab.type("Panel", "29 ga rib")
  tab.click(`36"`)
  tab.click(`1"`)
  tab.type("Eave overhang", "2 1/8")
  tab.press("enter")
  expect tab.is_focused("Entry") and tab.value("Eave overhang") == `2 1/8"`
  expect order_on(tab) == [`3 @ 10' 3": A1-A3`]
  expect tab.texts(css(".sheet dd"))
    == ["Mill barn", `29 ga rib, 36" cover`, "3", `30' 9"`, "93 sq ft"]
}

test "the arrow keys pick the cover and the rounding, and leave a half-typed entry alone" {
  tab = open_with(["10"])
  type_keys(tab, "12 ")
  tab.press_in(`16"`, "right")
  press_keys(tab, "right tab down")
  expect settings_on(tab) == [`24"`, `1"`]
  type_keys(tab, "6\n")
  expect order_on(tab) == [`1 @ 12' 8": A2`, `1 @ 10' 2": A1`]
}

test "a finger picks the cover and the rounding on a phone, and Undo takes back a pick" {
  tab = open_blank_tab()
  tab.add_touch_screen()
  tab.resize(360, 740)
  tab.visit("/")
  for choice in [`36"`, `1/8"`] { tab.tap(choice) }
  expect settings_on(tab) == [`36"`, `1/8"`]
  expect not tab.overflows_horizontally(css("fieldset"))
  tab.tap("Undo")
  expect settings_on(tab) == [`36"`, `1/2"`]
}

test "a length that's called after a click on the cover or the rounding changes neither" {
  tab = open_with(["pitch 6"])
  tab.click(each(`16"`, `1/2"`))
  type_keys(tab, "12 6\n")
  call(tab, ["16 4 down x10"])
  figures = sketch_on(tab)
  expect (figures.size, figures[0], figures[figures.size - 1]) == (11, `12' 6"`, `2' 11 1/16"`)
  expect settings_on(tab) == [`16"`, `1/2"`]
}

test "Enter in a box goes back to the entry, without entering what's half typed there" {
  tab = open_with([])
  tab.type("Entry", "12")
  tab.type("Job", "Mill barn")
  tab.press("enter")
  expect tab.is_focused("Entry") and tab.value("Entry") == "12" and lines_on(tab) == []
  show_order(tab)
  expect tab.texts(css(".sheet dd")).first() == "Mill barn"
}

test "an unreadable overhang stays in its box and changes nothing" {
  tab = open_with(["10"])
  tab.type("Eave overhang", "2 ft")
  tab.press("enter")
  expect tab.is_focused("Eave overhang")
  expect order_on(tab) == [`1 @ 10' 1 1/2": A1`]
  expect tab.value("Eave overhang") == "2 ft" and tab.count(css(".details [role=alert]")) == 1
  call(tab, ["eave 2"])
  expect tab.value("Eave overhang") == `2"` and tab.count(css(".details [role=alert]")) == 0
}

test "leaving a box doesn't move the line that's being clicked" {
  tab = open_tab("/")
  before = tab.bounding_box(css(".lines"))
  tab.type("Job", "Mill barn")
  tab.type("Eave overhang", "-1")
  tab.click(css("#current-row"))
  expect tab.bounding_box(css(".lines")) == before
}
