import test_tabs { BrowserTab, css, open_tab }

pub fn call(tab: BrowserTab, entries: [Str]) {
  for text in entries {
    tab.type("Entry", text)
    tab.press("enter")
  }
}

// Presses a key for each character, wherever the focus is. A line break stands for Enter.
pub fn type_keys(tab: BrowserTab, text: Str) {
  for character in text.chars {
    match character {
      ' ' => tab.press("space")
      '\n' => tab.press("enter")
      else => tab.press("{character}")
    }
  }
}

// Presses keys by their names, as in "up shift+tab", wherever the focus is.
pub fn press_keys(tab: BrowserTab, names: Str) {
  for name in names.words() { tab.press(name) }
}

// Opens the page, clears away the sample roof and makes some entries.
pub fn open_with(entries: [Str]) -> BrowserTab {
  tab = open_tab("/")
  call(tab, ["new"])
  call(tab, entries)
  tab
}

pub fn lines_on(tab: BrowserTab) -> List<Text> { tab.texts(css(".called")) }

// Gives the cover and the rounding that the pad shows.
pub fn settings_on(tab: BrowserTab) -> List<Text> { tab.texts(css(".choice:has(:checked)")) }

// Gives the reason that the entry was refused, if it was.
pub fn refusals(tab: BrowserTab) -> List<Text> { tab.texts(css("form [role=alert]")) }

// Gives the lengths that are written on the sketched panels.
pub fn sketch_on(tab: BrowserTab) -> List<Text> { tab.texts(css("article .figure")) }

// Gives the lengths that are written on the laying plan.
pub fn plan_on(tab: BrowserTab) -> List<Text> { tab.texts(css(".plan .figure")) }

// These two give each query without its advice. The paper that they read has to be on top.
pub fn sketch_queries(tab: BrowserTab) -> List<Text> { queries_in(tab, ".sketches") }

pub fn order_queries(tab: BrowserTab) -> List<Text> { queries_in(tab, ".sheet") }

fn queries_in(tab: BrowserTab, paper: Str) -> List<Text> {
  expect tab.is_visible(css(paper))
  tab.texts(css("{paper} .query strong"))
}

pub fn show_order(tab: BrowserTab) { tab.click(css("[role=tab]:last-child")) }

// Gives each line of the order sheet, as in 2 @ 9' 0": A1, B4.
pub fn order_on(tab: BrowserTab) -> List<Text> {
  show_order(tab)
  (cuts, marks) = (tab.texts(css(".sheet .cut")), tab.texts(css(".sheet .marks")))
  quantities = tab.texts(css(".sheet .quantity"))
  List.filled_by(cuts.size, i => "{quantities[i]} @ {cuts[i]}: {marks[i]}")
}
