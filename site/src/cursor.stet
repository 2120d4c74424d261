// Where a key or a paste lands. The foreman types without looking, so whatever he types has to
// reach the entry whole and in order. The browser wouldn't see to that: it leaves the focus on what
// was last clicked, keeps the entry's cursor and selection when the entry is given other text, and
// turns a pasted line break into a space. The four parts of this file make up for those.
import browser
import ./desk
import ./shorthand

pub const entry_id = "entry"

fn entry() -> HTMLInputElement? { document.get_element_by_id(entry_id)?.as<HTMLInputElement>() }

// Part 1. The focus goes back to the entry after a button, a box or a shortcut has been used.

// This waits for the page to be drawn.
pub fn focus_entry() { Window.focus(entry_id) }

// This doesn't wait, so a key that's on its way lands in the entry.
fn focus_entry_at_once() {
  if entry() is some(field) { field.focus() }
}

// On a phone, the focus would bring up the keyboard over the order.
pub fn focus_entry_unless_touch() {
  if not Window.matches_media("(pointer: coarse)") { focus_entry() }
}

// Part 2. A key that's pressed elsewhere is handed to the entry.

// The focus moves before the browser acts on the key, so the browser itself types it there. A
// space, Enter and Backspace act at the cursor. While the entry is empty they have nothing to act
// on, and are left to work the buttons.
pub fn catch_stray_key(key: KeyEvent) {
  if key.in_text_field { return }
  if key.key is " " | "Enter" | "Backspace" {
    if not desk.pad.text.is_empty() { focus_entry_at_once() }
  } else if is_character(key) {
    resume_typing()
  }
}

// Some keyboards type a quote with a dead key, and @ with AltGr, which counts as Ctrl and Alt.
fn is_character(key: KeyEvent) -> Bool {
  (key.key.char_count() == 1 or key.key == "Dead") and not key.meta and (key.alt or not key.ctrl)
}

// Typing goes on from the end, unless a row has just been opened to be typed over.
fn resume_typing() {
  if not desk.pad.has_untouched_row() { move_to_end() }
  focus_entry_at_once()
}

// A space may be the start of a length, so it mustn't pick the cover or the rounding. If the entry
// has any text, the space is handed to that instead.
pub fn keep_space_from_picking(space: KeyEvent) {
  if desk.pad.text.is_empty() { space.prevent_default() }
}

// Part 3. A row that has just been opened is selected, and a half-typed entry never is.

// This follows every step on the pad, even one that's refused.
pub fn ready_for_next_key() {
  focus_entry()
  if desk.pad.has_untouched_row() { select_opened_row() }
}

// The row's text isn't in the entry until the page has been drawn.
action select_opened_row() {
  restart if running

  await next_draw()
  if entry() is some(field) { field.select() }
}

// When a row closes, the half-typed entry would come back with that row's cursor or selection. This
// is a task so that it covers every way of closing one, even a change in another tab.
task go_on_from_the_end {
  run while desk.pad.correcting is none

  await next_draw()
  move_to_end()
}

// Tabbing into a field selects all that's in it, for the next key to wipe.
pub fn keep_typing_unselected() {
  if desk.pad.has_typing() and has_all_selected() { move_to_end() }
}

fn move_to_end() {
  field = entry() else return
  end = field.value.utf16_size()
  field.set_selection_range(end, end)
}

fn has_all_selected() -> Bool {
  field = entry() else return false
  field.selection_start == 0 and field.selection_end == field.value.utf16_size()
}

// Part 4. A paste lands where typing would, with commas for its line breaks.

// The help keeps its keys to itself, as any dialog does, but a paste there still comes here.
pub fn catch_stray_paste(pasted: TextEvent, is_help_open: Bool) {
  if pasted.in_text_field or is_help_open { return }
  resume_typing()
  insert(pasted)
}

// A space in place of a line break would join two lengths into one. Lines can be pasted or dropped
// on the entry, or come from a phone's keyboard. Any other text is left to the browser.
pub fn keep_lines_apart(arriving: TextEvent) {
  if shorthand.with_commas(arriving.text) != arriving.text { insert(arriving) }
}

// The entry sends no input event for text that's put there by the page, so this tells the desk.
fn insert(arriving: TextEvent) {
  arriving.prevent_default()
  text = shorthand.with_commas(arriving.text)
  if text.is_empty() { return }

  field = entry() else return
  (some(start), some(end)) = (field.selection_start, field.selection_end) else return
  field.set_range_text(text, start, end, selection_mode: :end)
  desk.set_text(field.value)
}
