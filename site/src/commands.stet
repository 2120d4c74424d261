// What the buttons and the keyboard's shortcuts do.
import browser
import widgets/shortcuts { Command }
import widgets/toasts
import ./cursor
import ./desk
import ./order_text

pub type Action = undo | redo | page_up | page_down | flip | copy_order | print | help

pub const all: List<Command<Action>> = [
  Command { id: :undo, label: "Undo a whole entry", keys: "mod+z" },
  Command { id: :redo, label: "Redo", keys: "mod+shift+z" },
  Command { id: :page_up, label: "Previous face, or up the order", keys: "pageup" },
  Command { id: :page_down, label: "Next face, or down the order", keys: "pagedown" },
  Command { id: :flip, label: "Flip to the order, and back", keys: "mod+enter" },
  Command { id: :copy_order, label: "Copy the order", keys: "mod+shift+enter" },
  Command { id: :print, label: "Print the order", keys: "mod+p" },
  Command { id: :help, label: "This help", keys: "?" },
]

pub var shows_help = false
var listener = shortcuts.Listener()

pub fn press(key: KeyEvent) {
  if @listener.press(key, all) is some(asked) { run(asked) } else { cursor.catch_stray_key(key) }
}

// The entry nearly always has the focus, so every shortcut works there, even the one for Undo.
pub fn press_in_entry(key: KeyEvent) {
  if key.key == "?" and desk.pad.text.starts_with("#") { return }
  asked = @listener.press(KeyEvent { ..key, in_text_field: false }, all) else return
  key.stop_propagation()
  run(asked)
}

pub fn run(asked: Action) {
  cursor.focus_entry_unless_touch()
  match asked {
    :undo => desk.undo()
    :redo => desk.redo()
    :page_up => turn_page(-1)
    :page_down => turn_page(1)
    :flip => desk.show(if desk.paper is :order { :sketches } else { :order })
    :copy_order => {
      desk.show(:order)
      copy_order()
    }
    :print => {
      desk.catch_up()
      print()
    }
    :help => @shows_help = true
  }
}

fn turn_page(direction: Int) {
  if desk.paper is :sketches { return desk.turn_to(desk.pad.current_face() + direction) }

  // The order scrolls by itself on a wide screen, and with the whole page on a narrow one.
  distance = F64(direction * Window.size().1) * 0.75
  if document.query_selector(".pile") is some(pile) { pile.scroll_top += distance }
  window.scroll_by(0.0, distance)
}

pub fn close_help() { @shows_help = false }

// A box at the top of the pad is only stored once the focus has left it.
fn finish_typing() {
  if document.query_selector(".details :focus")?.as<HTMLElement>() is some(box) { box.blur() }
  await next_draw()
}

action print() {
  skip if running

  // Nothing is printed until any box that's being typed in has been left.
  claim before Window.print() { finish_typing returned _ }

  await finish_typing()
  Window.print()
}

pub action copy_order() {
  skip if running

  // What's copied is the whole message.
  claim before Clipboard.write(text) { order_text.message returned text }

  await finish_typing()
  if desk.order.panel_count() == 0 {
    toasts.show("There's nothing to copy yet.")
  } else if not await Clipboard.write(order_text.message(desk.job, desk.order)) {
    toasts.show("This browser wouldn't copy the order. Try Print.", kind: :error)
  } else if desk.has_loose_ends() {
    toasts.show("Copied, but see the warning on the order before you send it.", kind: :warning)
  } else {
    toasts.show("Copied. Paste it into a message to the supplier.", kind: :success)
  }
}
