import test_tabs { becomes_true, css, open_tab, role }
import ./helpers { call }

with test_tabs

test "a question mark opens the help, except in a face's name" {
  tab = open_tab("/")
  tab.press("?")
  expect tab.is_visible(role(:dialog))
  tab.press("escape")
  expect tab.is_focused("Entry") and tab.value("Entry") == ""
  tab.type("Entry", "#Shed")
  tab.press("?")
  expect not tab.is_visible(role(:dialog)) and tab.value("Entry") == "#Shed?"
}

test "every example in the help works on the sample roof" {
  set_time_limit(2m)
  tab = open_tab("/")

  // This leaves a job for "last job" to swap with, and a count for "A ok" to settle.
  call(tab, ["new", "last job", "across 30"])
  call(tab, [Example.all[each(0..Example.all.size)].typed])
  expect tab.attribute("Entry", "aria-invalid") == "false"
}

test "printing with the help open gives the order" {
  tab = open_tab("/")
  tab.press("?")
  tab.set_printing(true)
  expect tab.is_visible(css(".sheet")) and not tab.is_visible(role(:dialog))
}

test "the help says which side to measure" {
  tab = open_tab("/")
  tab.press("?")
  expect tab.is_visible("measure a panel at a hip or valley on its long side.")
}

test "the help can be read to its end from the keyboard" {
  tab = open_tab("/")
  tab.resize(1280, 800)
  tab.press("?")
  tab.press("pagedown")
  expect becomes_true(5s, () => tab.bounding_box(css("dt", text: "last job")).y < 780.0)
  tab.press("escape")
  expect tab.is_visible("Next panel: A31")
}
