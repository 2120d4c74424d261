// The yellow top copy, where the lengths are written down.
import ./details_view { Details }
import ./entry_view { EntryLine }
import ./lines_view { Lines }

pub view OrderPad() {
  <section class="pad" aria-label="Order pad">
    <h1>"Roof Panel Cut Order"</h1>
    <Details/>
    <Lines/>
    <EntryLine/>
  </section>
}
