import random
import test_tabs { BrowserTab, css, open_tab, role }
import ./helpers {
  call, lines_on, open_with, order_on, press_keys, refusals, settings_on, type_keys,
}

with test_tabs

// Something that the foreman does between one key and the next.
type Move =
  | click(target: Text)
  | focus(target: Text)
  | press(names: Text)
  | type_keys(text: Text)
  | call(entry: Text)
  | enter_in(box: Text)
  | call_in_other_tab(entry: Text)

fn make(move: Move, tab: BrowserTab) {
  match move {
    :click(target) => tab.click(target)
    :focus(target) => tab.focus(target)
    :press(names) => press_keys(tab, names)
    :type_keys(text) => type_keys(tab, text)
    :call(entry) => call(tab, [entry])
    :enter_in(box) => tab.press_in(box, "enter")
    :call_in_other_tab(entry) => call(open_tab("/"), [entry])
  }
}

test "a number that's typed while the focus is elsewhere still reaches the pad" {
  set_time_limit(2m)
  tab = open_with(["9"])
  before = (settings_on(tab), tab.value("Eave overhang"))

  // Each round tabs one control further, until it gets back to the entry.
  var called = 0
  for distance in 1..40 {
    tab.focus("Entry")
    for _ in 0..distance { tab.press("tab") }
    if tab.is_focused("Entry") { break }
    if tab.count(css("input:not([type=radio]):focus")) > 0 { continue }
    type_keys(tab, "12 6\n")
    called += 1
    expect lines_on(tab)[1..] == List.filled(called, Text(`12' 6"`))
    expect (settings_on(tab), tab.value("Eave overhang")) == before
  }

  expect called >= 9
}

test "whichever control was just worked, a length reaches the pad and changes no setting" {
  set_time_limit(2m)
  tab = open_with(["9"])
  way = each("click", "space", "enter", "alt+down")
  var worked = 0
  for distance in 1..40 {
    tab.focus("Entry")
    for _ in 0..distance { tab.press("tab") }
    if tab.is_focused("Entry") { break }
    if tab.count(css("button:focus, select:focus, [type=radio]:focus")) == 0 { continue }
    if way == "click" { tab.click(css(":focus")) } else { tab.press(way) }
    if tab.is_visible(role(:dialog)) { tab.press("escape") }

    (lines, settings) = (lines_on(tab), settings_on(tab))
    type_keys(tab, "12 6\n")
    expect lines_on(tab) == lines + [`12' 6"`] and settings_on(tab) == settings
    worked += 1
  }

  expect worked >= 9
}

test "a length that's called just after the cover is picked doesn't change the cover" {
  tab = open_with([])
  tab.click(`24"`)
  tab.focus(`24"`)
  type_keys(tab, "12 6\n")
  expect settings_on(tab) == [`24"`, `1/2"`]
  expect lines_on(tab) == [`12' 6"`]
}

test "a space before a length doesn't pick a choice that has the focus" {
  tab = open_with([])
  tab.focus(`12"`)
  type_keys(tab, " 12 6\n")
  expect settings_on(tab) == [`16"`, `1/2"`] and lines_on(tab) == [`12' 6"`]
}

test "a space after a stray click still parts the feet from the inches" {
  tab = open_with([])
  type_keys(tab, "9")
  tab.click(each(css("h1"), css("[role=tab]:last-child")))
  type_keys(tab, " 6 x8\n")
  expect order_on(tab) == [`8 @ 9' 7 1/2": A1-A8`]
}

test "Enter after a stray click still enters" {
  tab = open_with([])
  type_keys(tab, "9 1")
  tab.click(css("h1"))
  type_keys(tab, "\n1\n")
  expect order_on(tab) == [`1 @ 9' 2 1/2": A1`, `1 @ 1' 1 1/2": A2`]
}

test "Backspace after a stray click still rubs out" {
  tab = open_with([])
  type_keys(tab, "9 16")
  tab.click(css("h1"))
  tab.press("backspace")
  type_keys(tab, "0\n")
  expect order_on(tab) == [`1 @ 9' 11 1/2": A1`]
}

test "while the entry is empty, a space or Enter works a button" {
  tab = open_with([])
  tab.press_in("Help", each("space", "enter"))
  expect tab.is_visible(role(:dialog)) and tab.value("Entry") == ""
}

test "wherever the focus strays between keys, they do what they'd have done in the entry" {
  set_time_limit(5m)
  var dice = random.new(each(1..=6))
  (steady, straying) = (open_tab("/", browser: "steady"), open_tab("/"))
  for tab in [steady, straying] { call(tab, ["new", "1 2", "2 1"]) }
  clicked = ["h1", "[role=tab]:first-child", "[role=tab]:last-child", ".titles"]
  focused = ["Help", "New job", "Copy", "Enter", `16"`, `1/2"`]
  strays = clicked.map(selector => Move.click(css(selector))) + focused.map(it => Move.focus(it))
  edits = ["space", "enter", "backspace"]
  keys = ["1", "2", "1", "2", "×", "’", "space", "space", "enter", "backspace", "up", "escape"]
  for _ in 0..50 {
    key = keys[dice.below(keys.size)]
    reaches_entry = key.char_count() == 1 or (edits.has(key) and steady.value("Entry") != "")
    if reaches_entry { make(strays[dice.below(strays.size)], straying) }
    for tab in [steady, straying] { tab.press(key) }
    expect straying.is_focused("Entry")
    expect (key, straying.value("Entry")) == (key, steady.value("Entry"))
    expect straying.texts(css(".lines, .prompt")) == steady.texts(css(".lines, .prompt"))
  }
}

test "a correction goes on after a stray click, even when it has got as far as what the line says" {
  tab = open_with(["12 1", "a1"])
  type_keys(tab, "12 1")
  tab.click(css("h1"))
  (rest, line) = each(("1", `12' 11"`), (" 1/2", `12' 1 1/2"`))
  type_keys(tab, "{rest}\n")
  expect lines_on(tab) == [line]
}

test "after a stray click, a space or Backspace acts at the cursor, and a digit goes on at the end" {
  tab = open_with([])
  type_keys(tab, "126")
  tab.press("left")
  tab.click(css("h1"))
  (key, text) = each(("space", "12 6"), ("backspace", "16"), ("0", "1260"))
  tab.press(key)
  expect tab.value("Entry") == text
}

test "a shortcut of the browser's, such as copying, leaves the focus where it is" {
  tab = open_with([])
  type_keys(tab, "12")
  tab.press_in("Help", each("ctrl+c", "meta+c", "shift", "left"))
  expect tab.is_focused("Help") and tab.value("Entry") == "12"
}

test "the arrows open a line, and typing replaces it" {
  tab = open_with(["9 x2", "8"])
  tab.press("up")
  tab.press("up")
  expect tab.is_visible("Correcting A1-A2") and tab.value("Entry") == "9 0 x2"
  type_keys(tab, "7x1\n")
  expect lines_on(tab) == [`7' 0"`, `8' 0"`]
}

test "a line of several panels that has just been opened is typed over" {
  tab = open_with(["12 6 x4"])
  tab.press("up")
  type_keys(tab, "16 6 x5\n")
  expect order_on(tab) == [`5 @ 16' 7 1/2": A1-A5`]
}

test "a line that's opened by a second of its marks is still typed over" {
  tab = open_with(["9 x2", "a1", "a2"])
  type_keys(tab, "7\n")
  expect (lines_on(tab), tab.texts(css(".pad .count"))) == ([`9' 0"`, `7' 0"`], ["1", "1"])
}

test "whatever comes between opening a line and typing, the typing takes its place" {
  set_time_limit(2m)
  tab = open_with(["9"])
  detours: List<Move> = [
    :call("a1"), :click(css(".called")), :click("Sketches"), :click(css("h1")), :click("Copy"),
    :focus("Print"), :press("ctrl+enter"), :enter_in("Job"), :press("? escape"),
  ]

  for feet, first in detours {
    for inches, second in detours {
      call(tab, ["a1"])
      make(first, tab)
      make(second, tab)
      type_keys(tab, "{feet + 1} {inches}\n")
      expect lines_on(tab) == ["{feet + 1}' {inches}\""]
    }
  }
}

test "a half-typed entry goes on after a look at another line" {
  tab = open_with(["16 4"])
  type_keys(tab, "16 4 x5, ")
  press_keys(tab, "up down")
  type_keys(tab, "16 3 x4\n")
  expect order_on(tab) == [`6 @ 16' 5 1/2": A1-A6`, `4 @ 16' 4 1/2": A7-A10`]
}

test "a half-typed entry's inches join its feet, after a key or a click opens another line" {
  tab = open_with(["12 6 x4"])
  type_keys(tab, "12 ")
  if each(true, false) { tab.press("up") } else { tab.click(css("article .panel:nth-of-type(2)")) }
  tab.press(each("down", "escape", "enter"))
  type_keys(tab, "6\n")
  expect order_on(tab) == [`5 @ 12' 7 1/2": A1-A5`]
}

test "however a row is opened and left, typing goes on from the end of the half-typed entry" {
  set_time_limit(2m)
  openings: List<Move> = [
    :press("up"),
    :press("up up"),
    :click(css(".called", text: `8' 0"`)),
    :click(css(".letter")),
    :click(css("article .panel:nth-of-type(2)")),
  ]

  keys = ["escape", "enter", "pageup", "pagedown", "ctrl+z", "ctrl+shift+z", "down down down"]
  leavings: List<Move> = keys.map(names => Move.press(names)) + [
    :click("Undo"),
    :type_keys("#Shed\n"),      // The row is typed over.
    :press("7 escape"),         // A correction is dropped.
    :press("backspace enter"),  // The row is struck out.
    :call_in_other_tab("new"),
  ]

  tab = open_with([])

  // The second of these is just what one of the lines says.
  (waiting, opening) = (each("2’ 6", "8 0"), openings[each(0..openings.size)])
  for leaving in leavings {
    call(tab, ["new", "9 x2, 8 0"])
    tab.type("Entry", waiting)
    tab.press("home")
    make(opening, tab)
    expect tab.has_text(css(".prompt"), "Correcting")
    make(leaving, tab)
    type_keys(tab, "x4")
    expect (leaving, tab.value("Entry")) == (leaving, "{waiting}x4")
  }
}

test "typing goes on from the end, however the keyboard leaves the entry and comes back" {
  tab = open_with(["9"])
  type_keys(tab, "12 ")
  press_keys(tab, each("tab shift+tab", "shift+tab tab", "? escape", "ctrl+enter", "pageup"))
  type_keys(tab, "6\n")
  expect lines_on(tab) == [`9' 0"`, `12' 6"`]
}

test "12 and 6 that are pasted on two lines are refused, as 12, 6 is" {
  tab = open_with([])
  tab.paste("Entry", "12\n6")
  tab.press("enter")
  expect tab.value("Entry") == "12, 6" and lines_on(tab) == []
  expect refusals(tab) == ["Is that one panel or two? Type 12 6 for one, or 12 0, 6 0 for two."]
}

test "pasted lines wait for Enter, and are then one entry" {
  tab = open_with([])
  tab.paste("Entry", "16 4\n\n16 3 x2\n")
  expect lines_on(tab) == []
  tab.press("enter")
  expect order_on(tab) == [`1 @ 16' 5 1/2": A1`, `2 @ 16' 4 1/2": A2-A3`]
  tab.press("ctrl+z")
  expect lines_on(tab) == []
}

test "whatever parts pasted lines, they read as if they'd been typed with commas" {
  set_time_limit(2m)
  tab = open_with([])
  gap = each("\n", "\r\n", "\r", "\u{b}", "\u{c}", "\u{85}", "\u{2028}", "\u{2029}", "\n \t\n\n")
  lines = ["12", "6", "3’ 4 x2"]
  for count in 1..=lines.size {
    for (before, after) in [(0, 0), (0, 1), (1, 0), (2, 2)] {
      tab.paste("Entry", gap.repeat(before) + lines[..count].join(gap) + gap.repeat(after))
      expect tab.value("Entry") == lines[..count].join(", ") and lines_on(tab) == []
      tab.press("escape")
    }
  }
}

test "a paste lands where typing would, and typing goes on after it" {
  (keys, text) =
    each(("", "7’9 6, 50"), ("left", "7’ 6, 509"), ("up", " 6, 50"), ("up down", "7’9 6, 50"))
  tab = open_with(["8"])
  type_keys(tab, "7’9")
  press_keys(tab, keys)
  tab.paste("Entry", each(" 6\n5\n", " 6, 5"))
  tab.press("0")
  expect tab.value("Entry") == text
}

test "a paste reaches the entry from anywhere but the help and the other text boxes" {
  tab = open_with([])
  type_keys(tab, "9")
  tab.paste(each(css("h1"), "Print", `16"`), each(" 6\n8 4", " 6, 8 4"))
  expect tab.value("Entry") == "9 6, 8 4" and tab.is_focused("Entry")
  tab.paste("Job", "Mill")
  tab.click("Help")
  tab.paste("Close", "1\n2")
  tab.press("escape")
  expect (tab.value("Entry"), tab.value("Job")) == ("9 6, 8 4", "Mill")
}
