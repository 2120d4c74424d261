// What the buttons and the keyboard's shortcuts do.
import browser
import widgets/shortcuts { Command }
import widgets/toasts
import ./cursor
import ./desk
import ./order_text
import ./shorthand

pub type Action = undo | redo | page_up | page_down | flip | copy_order | print | help

pub const all: List<Command<Action>> = [
  Command { id: :undo, label: "Undo a whole entry", keys: "mod+z" },
  Command { id: :redo, label: "Redo", keys: "mod+shift+z" },
  Command { id: :page_up, label: "Previous face, or up the order", keys: "pageup" },
  Command { id: :page_down, label: "Next face, or down the order", keys: "pagedown" },
  Command { id: :flip, label: "Flip to the order, and back", keys: "mod+enter" },
  Command { id: :copy_order, label: "Copy the order", keys: "mod+shift+enter" },
  Command { id: :print, label: "Print the order", keys: "mod+p" },
  Command { id: :help, label: "This help", keys: "?" },
]

pub var shows_help = false
var listener = shortcuts.Listener()

pub fn press(key: KeyEvent) {
  if @listener.press(key, all) is some(asked) { return run(asked) }

  // What's typed while the focus is elsewhere mustn't be lost. The focus moves before the browser
  // acts on the key, so the key lands in the entry.
  if key.in_text_field { return }
  if key.key is " " | "Enter" | "Backspace" {
    if not desk.pad.text.is_empty() { cursor.focus() }
  } else if is_character(key) {
    return_to_entry()
  }
}

fn return_to_entry() {
  if not desk.pad.has_untouched_row() { cursor.move_to_end() }
  cursor.focus()
}

// Some keyboards type a quote with a dead key, and @ with AltGr, which counts as Ctrl and Alt.
fn is_character(key: KeyEvent) -> Bool {
  (key.key.char_count() == 1 or key.key == "Dead") and not key.meta and (key.alt or not key.ctrl)
}

// The entry nearly always has the focus, so every shortcut works there, even the one for Undo.
pub fn press_in_entry(key: KeyEvent) {
  if key.key == "?" and desk.pad.text.starts_with("#") { return }
  asked = @listener.press(KeyEvent { ..key, in_text_field: false }, all) else return
  key.stop_propagation()
  run(asked)
}

// A paste goes to the entry from wherever a digit does.
pub fn paste(pasted: TextEvent) {
  if pasted.in_text_field or @shows_help { return }
  return_to_entry()
  insert(pasted)
}

// The browser would turn line breaks into spaces, and so join two lengths into one. They can be
// pasted or dropped, or come from a phone's keyboard.
pub fn keep_lines_apart(arriving: TextEvent) {
  if shorthand.with_commas(arriving.text) != arriving.text { insert(arriving) }
}

fn insert(arriving: TextEvent) {
  arriving.prevent_default()
  text = shorthand.with_commas(arriving.text)
  if not text.is_empty() and cursor.insert(text) is some(whole) { desk.set_text(whole) }
}

pub fn run(asked: Action) {
  // On a phone, this would bring up the keyboard over the order.
  if not Window.matches_media("(pointer: coarse)") { Window.focus("entry") }
  match asked {
    :undo => desk.undo()
    :redo => desk.redo()
    :page_up => turn_page(-1)
    :page_down => turn_page(1)
    :flip => desk.show(if desk.paper is :order { :sketches } else { :order })
    :copy_order => {
      desk.show(:order)
      copy_order()
    }
    :print => {
      desk.catch_up()
      print()
    }
    :help => @shows_help = true
  }
}

fn turn_page(direction: Int) {
  if desk.paper is :sketches { return desk.turn_to(desk.pad.current_face() + direction) }

  // The order scrolls by itself on a wide screen, and with the whole page on a narrow one.
  distance = F64(direction * Window.size().1) * 0.75
  if document.query_selector(".pile") is some(pile) { pile.scroll_top += distance }
  window.scroll_by(0.0, distance)
}

pub fn close_help() { @shows_help = false }

// A box at the top of the pad is only stored once the focus has left it.
fn finish_typing() {
  if document.query_selector(".details :focus")?.as<HTMLElement>() is some(box) { box.blur() }
  await next_draw()
}

action print() {
  skip if running

  // Nothing is printed until any box that's being typed in has been left.
  claim before Window.print() { finish_typing returned _ }

  await finish_typing()
  Window.print()
}

pub action copy_order() {
  skip if running

  // What's copied is the whole message.
  claim before Clipboard.write(text) { order_text.message returned text }

  await finish_typing()
  if desk.order.panel_count() == 0 {
    toasts.show("There's nothing to copy yet.")
  } else if not await Clipboard.write(order_text.message(desk.job, desk.order)) {
    toasts.show("This browser wouldn't copy the order. Try Print.", kind: :error)
  } else if desk.has_loose_ends() {
    toasts.show("Copied, but see the warning on the order before you send it.", kind: :warning)
  } else {
    toasts.show("Copied. Paste it into a message to the supplier.", kind: :success)
  }
}
