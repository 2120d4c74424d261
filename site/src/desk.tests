import test_tabs { css, open_tab }
import ./helpers { call, lines_on, open_with, order_on }

with test_tabs

test "a reload keeps the job and its face, and doesn't add the overhang again" {
  tab = open_with(["10", "#Back", "9 x2", "5"])
  tab.press("ctrl+z")
  tab.reload()
  tab.type("Eave overhang", "2")
  tab.press("enter")
  tab.reload()
  expect tab.is_visible("Next panel: B3")
  expect order_on(tab) == [`1 @ 10' 2": A1`, `2 @ 9' 2": B1-B2`]
}

test "two tabs write on one pad, and neither can undo the other's work" {
  first = open_with(["10"])
  second = open_tab("/")
  first.type("Entry", "8")
  call(second, ["9"])
  expect first.is_disabled("Undo")
  first.press("enter")
  expect lines_on(each(first, second)) == [`10' 0"`, `9' 0"`, `8' 0"`]
}

test "a correction is closed if another tab takes its line away" {
  first = open_with(["10", "a1"])
  call(open_tab("/"), ["new"])
  expect first.is_visible("Next panel: A1") and first.value("Entry") == ""
}

test "a damaged save doesn't replace the open job, and is reported after a reload" {
  tab = open_with(["10"])
  tab.store(:unsent, "sheet", `{"job":{"faces":[]},"face":0}`)
  expect lines_on(tab) == [`10' 0"`]
  tab.reload()
  expect tab.is_visible("The saved job couldn't be read, so this is the sample.")
}
