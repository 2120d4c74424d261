import ./pad_view { OrderPad }
import ./papers_view { Papers }

view Page() {
  <main class="light">
    <OrderPad/>
    <Papers/>
  </main>
}
