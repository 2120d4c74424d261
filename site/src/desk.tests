import test_tabs { BrowserTab, css, open_tab }
import ./helpers { call, lines_on, open_with, order_on, refusals, type_keys }

with test_tabs

test "a reload keeps the job and its face, and doesn't add the overhang again" {
  tab = open_with(["10", "#Back", "9 x2", "5"])
  tab.press("ctrl+z")
  tab.reload()
  tab.type("Eave overhang", "2")
  tab.press("enter")
  tab.reload()
  expect tab.is_visible("Next panel: B3")
  expect order_on(tab) == [`1 @ 10' 2": A1`, `2 @ 9' 2": B1-B2`]
}

test "two tabs write on one pad, and neither can undo the other's work" {
  first = open_with(["10"])
  second = open_tab("/")
  first.type("Entry", "8")
  call(second, ["9"])
  expect first.is_disabled("Undo")
  first.press("enter")
  expect lines_on(each(first, second)) == [`10' 0"`, `9' 0"`, `8' 0"`]
}

test "an overhang or a rounding that's changed in one tab is kept by the other" {
  first = open_with(["10", "#Back"])
  second = open_tab("/")
  call(second, ["eave 2 1/8"])
  second.click(`1/4"`)
  call(first, ["8"])
  expect order_on(each(first, second)) == [`1 @ 10' 2 1/4": A1`, `1 @ 8' 2 1/4": B1`]
}

test "two tabs can call different faces, and turning to one costs the other tab nothing" {
  first = open_with(["10", "#Back", "9"])
  second = open_tab("/")
  call(second, ["a"])
  expect not first.is_disabled("Undo")
  for feet in ["1", "2"] {
    first.type("Entry", "{feet} 6")
    second.type("Entry", feet)
    first.press("enter")
    second.press("enter")
  }

  expect lines_on(each(first, second)) == [`10' 0"`, `1' 0"`, `2' 0"`, `9' 0"`, `1' 6"`, `2' 6"`]
}

// Makes entries as if in another tab, while this one is frozen in the background and hears nothing.
fn call_unheard(tab: BrowserTab, entries: [Str]) {
  other = open_tab("/", browser: "other")
  other.store(:unsent, "sheet", tab.stored(:unsent, "sheet"))
  other.reload()
  call(other, entries)
  tab.store(:unsent, "sheet", other.stored(:unsent, "sheet"), is_heard: false)
}

test "a tab that was frozen doesn't erase the lengths that were called meanwhile" {
  tab = open_with(["10"])
  tab.hide()
  call_unheard(tab, ["9", "8"])
  tab.show()
  call(tab, ["7"])
  tab.reload()
  expect lines_on(tab) == [`10' 0"`, `9' 0"`, `8' 0"`, `7' 0"`]
}

test "a job that another tab cleared is kept, even if the pad looks the same afterward" {
  tab = open_with([])
  entries = ["9", "new"]
  if each(false, true) { call(open_tab("/"), entries) } else { call_unheard(tab, entries) }
  tab.press("ctrl+z")
  call(tab, ["7"])
  tab.reload()
  call(tab, ["last job"])
  expect lines_on(tab) == [`9' 0"`]
}

test "whatever is done first in a tab that has missed a save, it has that work and keeps it" {
  set_time_limit(2m)
  tab = open_with(["10", "#Back", "5", "4"])
  tab.press("ctrl+z")
  call_unheard(tab, ["9", "eave 3"])
  match each("back", "type", "key", "click", "box", "cover", "overhang") {
    "back" => {
      tab.hide()
      tab.show()
    }
    "type" => tab.press("7")
    "key" => tab.press(each("enter", "up", "pageup", "ctrl+z", "ctrl+shift+z", "ctrl+p"))
    "click" => tab.click(each("Copy", "New job", "Order · 2 panels"))
    "box" => {
      tab.type(each("Job", "Panel"), "Mill")
      tab.press("enter")
    }
    "cover" => tab.click(`24"`)
    else => {
      tab.type("Eave overhang", "3")
      tab.press("enter")
    }
  }

  expect lines_on(tab) == [`10' 0"`, `5' 0"`, `9' 0"`]
  if tab.copied() is some(message) { expect message.contains(`1 @ 9' 3" (B2)`) }
  tab.reload()
  expect order_on(tab) == [`1 @ 10' 3": A1`, `1 @ 9' 3": B2`, `1 @ 5' 3": B1`]
}

test "a saved length, count or overhang that couldn't have been typed is never ordered" {
  tab = open_with(["10 to 5 x3"])
  text = tab.stored(:unsent, "sheet") else panic("the job has been saved")
  (good, bad) = each(
    (`"last":960`, `"last":0`),
    (`"count":3`, `"count":0`),
    (`"count":3`, `"count":1`),
    (`"overhang":24`, `"overhang":-24`),
  )
  expect text.contains(good)
  tab.store(:unsent, "sheet", text.replace(good, bad))
  tab.reload()
  expect tab.is_visible("The saved job couldn't be read, so this is the sample.")
}

test "the order stays whole while the browser can't save, and is saved once it can" {
  tab = open_with(["10"])
  tab.set_storage_full(true)
  call(tab, ["9", "8"])
  expect lines_on(tab) == [`10' 0"`, `9' 0"`, `8' 0"`]
  expect tab.screen().contains("Your changes couldn't be saved on this device.")
  tab.set_storage_full(false)
  call(tab, ["7"])
  tab.reload()
  expect lines_on(tab) == [`10' 0"`, `9' 0"`, `8' 0"`, `7' 0"`]
}

test "half a correction is still there after another tab adds a line" {
  first = open_with(["10", "a1"])
  first.type("Entry", "12 ")
  call(open_tab("/"), ["9"])
  type_keys(first, "6\n")
  expect lines_on(first) == [`12' 6"`, `9' 0"`]
}

test "a correction goes by the pitch and the oks that another tab gives meanwhile" {
  first = open_with(["3 to 9 x4", "a2"])
  second = open_tab("/")
  first.type("Entry", "5 1")
  call(second, ["pitch 9"])
  first.press("enter")
  expect refusals(first).any(it => it.contains("This run doesn't fit the pitch."))
  call(second, ["a3 ok"])
  first.press("enter")
  expect lines_on(each(first, second)) == [`3' 0"`, `5' 1"`, `7' 0"`, `9' 0"`]
}

test "a correction is closed if another tab takes its line away" {
  first = open_with(["10", "a1"])
  call(open_tab("/"), ["new"])
  expect first.is_visible("Next panel: A1") and first.value("Entry") == ""
}

test "a correction that another tab has overtaken is quoted, and what was set aside comes back" {
  first = open_with(["10", "9"])
  first.type("Entry", "8")
  first.press("up")
  first.type("Entry", "9 6")
  call(open_tab("/"), ["a1", "", "7"])
  expect first.is_visible("Another tab changed that face, so your correction “9 6” wasn't entered.")
  expect first.is_visible("Next panel: A3") and first.value("Entry") == "8"
}

test "a tab goes on with its face when another tab strikes out an earlier one" {
  first = open_with(["#One", "#Two", "2", "#Three", "3", "b"])
  second = open_tab("/")
  second.click(css(".letter", text: "Face A"))
  call(second, [""])
  call(first, ["5"])
  expect lines_on(first) == [`2' 0"`, `5' 0"`, `3' 0"`]
}

test "a damaged save doesn't replace the open job, and is reported after a reload" {
  tab = open_with(["10"])
  tab.store(:unsent, "sheet", `{"job":{"faces":[]},"face":0}`)
  expect lines_on(tab) == [`10' 0"`]
  tab.reload()
  expect tab.is_visible("The saved job couldn't be read, so this is the sample.")
}

test "a reload doesn't silently drop an entry that's waiting to be corrected" {
  tab = open_with(["12 6 to 3"])
  tab.reload()
  expect tab.browser_messages() == ["Leave site?"]
}

test "the browser asks before leaving just when something would be lost" {
  set_time_limit(2m)
  tab = open_with(["10"])
  tab.set_storage_full(each(false, true))
  fields = ["Entry", "Job", "Panel", "Eave overhang"]
  (field, text) = each((0, "9"), (0, "9 to"), (1, "Mill"), (2, "rib"), (3, `2"`), (3, "2 ft"))
  tab.type(fields[field], text)
  if each(false, true) { tab.press("enter") }

  before = (lines_on(tab), fields.map(name => tab.value(name)))
  tab.reload()
  is_lost = (lines_on(tab), fields.map(name => tab.value(name))) != before
  expect tab.browser_messages().has("Leave site?") == is_lost
}
