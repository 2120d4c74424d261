import widgets/toasts
import ./commands
import ./cursor
import ./help_view { Help }
import ./pad_view { OrderPad }
import ./papers_view { Papers }

// Nothing else copies, so the claim on Copy covers all that reaches the clipboard.
claim never uses Clipboard.write except [commands.copy_order]

view Page() {
  <main
    class="light"
    on.keydown={commands.press(event)}
    on.paste={cursor.catch_stray_paste(event, commands.shows_help)}
  >
    <OrderPad/>
    <Papers/>
    if commands.shows_help { <Help/> }
    <toasts.ToastList/>
  </main>
}
