import test_tabs { css, open_tab }
import ./helpers { call, open_with, order_on, order_queries, plan_on, show_order }

with test_tabs

test "the order groups equal cuts, marks every panel and adds up" {
  tab = open_with(["10 x2", "10 to 4 x3", "#Back", "6 11 3/4", "10 0 1/16"])
  expect order_on(tab)
    == [`1 @ 10' 2": B2`, `3 @ 10' 1 1/2": A1-A3`, `2 @ 7' 1 1/2": A4, B1`, `1 @ 4' 1 1/2": A5`]
  expect tab.texts(css(".total")) == [`10' 2"`, `30' 4 1/2"`, `14' 3"`, `4' 1 1/2"`]
  expect tab.texts(css(".sheet div:not(.long) > dd")) == ["7", `58' 11"`, "79 sq ft"]
  expect tab.is_visible("Order · 7 panels")
}

test "the laying plan has each panel's cut length in its place" {
  tab = open_with(["10 to 4 x3", "#Back", "5"])
  show_order(tab)
  expect plan_on(tab) == [`10' 1 1/2"`, `7' 1 1/2"`, `4' 1 1/2"`, `5' 1 1/2"`]
  expect tab.texts(css(".plan .place")) == ["1", "2", "3", "1"]
}

test "a long face's laying plan is in rows at one scale, on the screen and on paper" {
  tab = open_with(["2 11 to 16 4 x10", "16 4 x45", "16 4 to 2 11 x10"])
  expect tab.count(css("article .picture svg")) == 1
  if each(false, true) { tab.set_printing(true) } else { tab.press("ctrl+enter") }
  expect tab.texts(css(".plan .place")) == List.filled_by(65, place => "{place + 1}")
  cuts = plan_on(tab)
  expect cuts.size == 65
  expect [cuts[0], cuts[32], cuts[62], cuts[64]]
    == [`3' 0 1/2"`, `16' 5 1/2"`, `6' 0 1/2"`, `3' 0 1/2"`]

  [top, bottom] = tab.bounding_boxes(css(".plan svg")) else panic("there are two rows")
  bars = tab.bounding_boxes(css(".plan .metal"))
  expect bars[..33].all(bar => bar.overlaps(top)) and bars[33..].all(bar => bar.overlaps(bottom))
  expect bars[33].x == bars[0].x and bars[33].y > top.y + top.height
  expect (bars[64].width - bars[0].width).abs() + (bars[64].height - bars[0].height).abs() < 0.01
}

test "a laying plan numbers every panel, in rows from 44 panels on, and no numbers overlap" {
  set_time_limit(2m)
  (entry, count, rows) = each(
    ("9 x43", 43, 1),
    ("9 x44", 44, 2),
    ("9 x50", 50, 2),
    ("9 x62", 62, 2),
    ("9 x63", 63, 2),
    ("9 x86", 86, 2),
    ("9 x124", 124, 4),
  )
  tab = open_with([entry])
  tab.press("ctrl+enter")
  expect tab.count(css(".plan svg")) == rows and plan_on(tab).size == count
  numbers = tab.bounding_boxes(css(".plan .place"))
  expect numbers.size == count
  for i in 1..numbers.size { expect not numbers[i].overlaps(numbers[i - 1]) }
}

test "a laying plan's later row keeps the scale and a valley's ridge, and can be clicked" {
  tab = open_with(["16 x30, 8 x34 v"])
  tab.press("ctrl+enter")
  last = css(".plan svg:nth-of-type(2) .panel:nth-of-type(32) .metal")
  expect tab.attribute(last, "y")?.to_float() == 12.0
  expect tab.attribute(last, "height")?.to_float() == 80.0
  tab.click(last)
  expect tab.is_visible("Correcting A31-A64, at A64")
}

test "the overhang is added once, however often it's changed or a line is entered again" {
  tab = open_with(["10", "eave 3", "a1"])
  tab.press("enter")
  call(tab, ["eave 2", "eave 2"])
  expect order_on(tab) == [`1 @ 10' 2": A1`]
  expect tab.is_visible(
    `Cut as listed. Lengths already include the 2" eave overhang, and are rounded up to 1/2".`
  )
}

test "a long order shows every line" {
  tab = open_with(["2 to 60 x200"])
  lines = order_on(tab)
  expect lines.size == 200 and lines.last() == `1 @ 2' 1 1/2": A1`
}

test "a large quantity is shown in full, and all its panels are drawn" {
  tab = open_with(["10 x200, 10 x50"])
  expect tab.count(css("article .panel")) == 250
  expect order_on(tab) == [`250 @ 10' 1 1/2": A1-A250`]
  expect tab.count(css(".plan .panel")) == 250
  expect tab.texts(css(".sheet div:not(.long) > dd")) == ["250", `2531' 3"`, "3,375 sq ft"]
}

test "a roof of many faces has them all, and an empty one keeps its letter" {
  tab = open_with(["#Empty"])
  for _ in 0..25 { call(tab, ["#Dormer", "4"]) }
  call(tab, ["aa1", "5", "z", "6"])
  expect tab.count(css("article")) == 26 and tab.count(css("article .panel")) == 26
  marks = "B C D E F G H J K L M N P Q R S T U V W X Y Z AB".replace(" ", "1, ")
  expect order_on(tab) == [`1 @ 6' 1 1/2": Z2`, `1 @ 5' 1 1/2": AA1`, "24 @ 4' 1 1/2\": {marks}1"]
  captions = tab.texts(css(".plan figcaption"))
  expect captions.size == 25 and captions[0] == "Face B Dormer" and captions[24] == "Face AB Dormer"
}

test "an empty order says so" {
  tab = open_with([])
  expect order_on(tab) == []
  expect tab.is_visible("There's nothing to order yet. Type a length on the pad.")
}

test "the order warns of a bad tooth, and of an entry that never went in" {
  tab = open_tab("/")
  call(tab, ["12 to 3"])
  show_order(tab)
  expect tab.is_visible("“12 to 3” is typed but not entered, so it isn't on this order.")
  expect order_queries(tab) == [`A16 sticks out at 13' 4".`]
}

test "the order is what's printed, even while the sketches are on top" {
  tab = open_with(["10"])
  expect not tab.is_visible(css(".sheet"))
  tab.set_printing(true)
  expect tab.is_visible(css(".sheet"))
  expect not tab.is_visible(css(".pad")) and not tab.is_visible(css("article"))
}

test "the printout is the same whatever was on the screen" {
  set_time_limit(2m)
  tab = open_with(["10"])
  tab.set_printing(true)
  plain = tab.screen()
  expect plain.contains(`10' 1 1/2"`)
  for button in ["Order · 1 panel", "Copy", "Sketches", "Help"] {
    tab.set_printing(false)
    tab.click(button)
    tab.set_printing(true)
    expect tab.screen() == plain
  }
}
