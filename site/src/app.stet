import widgets/toasts
import ./commands
import ./pad_view { OrderPad }
import ./papers_view { Papers }

view Page() {
  <main class="light" on.keydown={commands.press(event)}>
    <OrderPad/>
    <Papers/>
    <toasts.ToastList/>
  </main>
}
