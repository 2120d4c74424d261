import test_tabs { css, open_blank_tab, open_tab }
import ./helpers { call, lines_on, open_with, order_on, type_keys }

with test_tabs

test "one undo removes a whole stepped run, from the pad, the sketch and the order" {
  tab = open_with(["12 x2", "12 to 3 x7", "oops"])
  expect tab.count(css("article .panel")) == 9
  tab.press("ctrl+z")
  expect lines_on(tab) == [`12' 0"`] and tab.count(css("article .panel")) == 2
  expect tab.value("Entry") == "oops"
  expect order_on(tab) == [`2 @ 12' 1 1/2": A1-A2`]
  tab.press("ctrl+shift+z")
  expect tab.is_visible("Order · 9 panels")
}

test "a new job that's started by mistake can be undone, even after a double click" {
  tab = open_tab("/")
  expect tab.is_disabled("Undo")
  tab.double_click("New job")
  expect tab.is_visible("Order · 0 panels") and tab.is_focused("Entry")
  tab.click("Undo")
  expect tab.is_visible("Order · 64 panels") and tab.value("Job") == "Sample roof"
}

test "Page Up and Page Down turn to another face, and stop at the ends" {
  tab = open_tab("/")
  for _ in 0..4 { tab.press("pagedown") }
  expect tab.is_visible("Next panel: C15")
  tab.press("pageup")
  expect tab.is_visible("Next panel: B21")
}

test "a long order can be read to its end from the keyboard" {
  tab = open_with(["2 to 30 x40"])
  tab.resize(1280, 800)
  tab.press("ctrl+enter")
  expect tab.bounding_box(css(".plan")).y > 800.0
  for _ in 0..2 { tab.press("pagedown") }
  expect tab.bounding_box(css(".plan")).y < 800.0
}

test "the sketches come back on top when more panels are called" {
  tab = open_with(["9"])
  tab.press("ctrl+enter")
  expect not tab.is_visible(css("article"))
  call(tab, ["9"])
  expect tab.is_visible(css("article"))
}

test "flipping to the order doesn't enter what's half typed" {
  tab = open_with([])
  tab.type("Entry", "12")
  tab.press("ctrl+enter")
  expect tab.is_visible(css(".sheet")) and lines_on(tab) == []
  tab.press("ctrl+enter")
  expect not tab.is_visible(css(".sheet"))
}

test "the copied order has everything, including a box that was still being typed in" {
  tab = open_with(["10 x2", "10 to 7 x2"])
  tab.type("Job", "Mill barn")
  tab.type("Eave overhang", "2")
  tab.press("ctrl+shift+enter")
  expect tab.copied() == """
    Roof panel order: Mill barn
    16" cover
    Cut as listed. Lengths already include the 2" eave overhang, and are rounded up to 1/2".

    3 @ 10' 2" (A1-A3)
    1 @ 7' 2" (A4)

    4 panels, 37' 8" in all
    """
}

test "the printout has a box that was still being typed in, even on a touch screen" {
  tab = open_blank_tab()
  if each(false, true) { tab.add_touch_screen() }
  tab.visit("/")
  call(tab, ["new", "10"])
  tab.press("ctrl+enter")
  tab.type("Eave overhang", "3")
  expect tab.texts(css(".sheet .cut")) == [`10' 1 1/2"`]
  tab.press("ctrl+p")
  expect tab.texts(css(".sheet .cut")) == [`10' 3"`]
}

test "copying warns of a bad tooth until it's settled" {
  tab = open_tab("/")
  tab.click("Copy")
  expect tab.is_visible("Copied, but see the warning on the order before you send it.")
  call(tab, ["a16 ok"])
  tab.click("Copy")
  expect tab.is_visible("Copied. Paste it into a message to the supplier.")
}

test "copying warns of a bad tooth on a face after the first" {
  tab = open_with(["9", "#Back", "9 x2, 6 0, 9 x2", "a"])
  tab.click("Copy")
  expect tab.is_visible("Copied, but see the warning on the order before you send it.")
}

test "copying warns of typing that isn't entered, even if it's set aside or is a correction" {
  tab = open_with(["9"])
  (waiting, correction) = each(("8", ""), ("8", "9 0"), ("", "8"))
  tab.type("Entry", waiting)
  if correction != "" {
    tab.press("up")
    tab.type("Entry", correction)
  }

  tab.click("Copy")
  expect tab.is_visible("Copied, but see the warning on the order before you send it.")
  expect tab.is_visible("“8” is typed but not entered, so it isn't on this order.")
  expect order_on(tab) == [`1 @ 9' 1 1/2": A1`]
}

test "copying warns of an overhang that couldn't be read" {
  tab = open_with(["9"])
  tab.type("Eave overhang", "3 1/3")
  tab.press("ctrl+shift+enter")
  expect tab.is_visible("Copied, but see the warning on the order before you send it.")
}

test "the order warns of each thing that's typed but isn't on it, and of nothing else" {
  set_time_limit(2m)
  tab = open_with(["9"])
  (waiting, correction, overhang) = (each("", "8"), each("9 0", "7", ""), each("2", "3 1/3"))
  tab.type("Entry", waiting)
  tab.press("up")
  tab.type("Entry", correction)
  tab.type("Eave overhang", overhang)
  tab.click("Copy")

  var topics = List<Text>()
  if correction != "9 0" {
    topics.push(if correction == "" { "struck out" } else { "“7”" })
  }

  if waiting != "" { topics.push("“8”") }
  if overhang != "2" { topics.push("overhang") }
  warnings = tab.texts(css(".caution"))
  expect warnings.size == topics.size
  for topic in topics { expect warnings.any(warning => warning.contains(topic)) }
  expect tab.is_visible("Copied. Paste it into a message to the supplier.") == topics.is_empty()
}

test "an empty pad has nothing to copy, and its sketch says so until a length is typed" {
  tab = open_with([])
  tab.click("Copy")
  expect tab.is_visible("There's nothing to copy yet.") and tab.copied() is none
  tab.click("Sketches")
  hint = "Panels stand up here as you type their lengths."
  expect tab.is_visible(hint)
  type_keys(tab, "9")
  expect not tab.is_visible(hint)
}
