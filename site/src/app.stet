import ./pad_view { OrderPad }

view Page() {
  <main class="light">
    <OrderPad/>
  </main>
}
