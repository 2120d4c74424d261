// Where the next key lands in the entry. The browser keeps that, and doesn't reset it when the
// entry is given other text.
import browser

fn entry() -> HTMLInputElement? { document.get_element_by_id("entry")?.as<HTMLInputElement>() }

// Unlike Window.focus, this doesn't wait for the page to be drawn.
pub fn focus() {
  if entry() is some(field) { field.focus() }
}

pub fn select_all() {
  if entry() is some(field) { field.select() }
}

pub fn move_to_end() {
  field = entry() else return
  end = field.value.utf16_size()
  field.set_selection_range(end, end)
}

pub fn has_all_selected() -> Bool {
  field = entry() else return false
  field.selection_start == 0 and field.selection_end == field.value.utf16_size()
}

// Puts text where a key would land, and gives all that's then in the entry.
pub fn insert(text: Str) -> Text? {
  field = try entry()
  field.set_range_text(
    text,
    try field.selection_start,
    try field.selection_end,
    selection_mode: :end,
  )
  field.value
}
