import test_tabs { BrowserTab, css, open_tab }

pub fn call(tab: BrowserTab, entries: [Str]) {
  for text in entries {
    tab.type("Entry", text)
    tab.press("enter")
  }
}

// Presses a key for each character, wherever the focus is. A line break stands for Enter.
pub fn type_keys(tab: BrowserTab, text: Str) {
  for character in text.chars {
    match character {
      ' ' => tab.press("space")
      '\n' => tab.press("enter")
      else => tab.press("{character}")
    }
  }
}

// Opens the page, clears away the sample roof and makes some entries.
pub fn open_with(entries: [Str]) -> BrowserTab {
  tab = open_tab("/")
  call(tab, ["new"])
  call(tab, entries)
  tab
}

pub fn lines_on(tab: BrowserTab) -> List<Text> { tab.texts(css(".called")) }

// Gives the cover and the rounding that the pad shows.
pub fn settings_on(tab: BrowserTab) -> List<Text> { tab.texts(css(".choice:has(:checked)")) }

// Gives each line of the order sheet, as in 2 @ 9' 0": A1, B4.
pub fn order_on(tab: BrowserTab) -> List<Text> {
  tab.click(css("[role=tab]:last-child"))
  (cuts, marks) = (tab.texts(css(".sheet .cut")), tab.texts(css(".sheet .marks")))
  quantities = tab.texts(css(".sheet .quantity"))
  List.filled_by(cuts.size, i => "{quantities[i]} @ {cuts[i]}: {marks[i]}")
}
