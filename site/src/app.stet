import widgets/toasts
import ./commands
import ./help_view { Help }
import ./pad_view { OrderPad }
import ./papers_view { Papers }

view Page() {
  <main class="light" on.keydown={commands.press(event)}>
    <OrderPad/>
    <Papers/>
    if commands.shows_help { <Help/> }
    <toasts.ToastList/>
  </main>
}
