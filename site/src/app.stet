import ./faces_view { Faces }
import ./pad_view { OrderPad }

view Page() {
  <main class="light">
    <OrderPad/>
    <div class="papers"><Faces/></div>
  </main>
}
