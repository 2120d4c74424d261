// The yellow top copy, where the lengths are written down.
import ./desk
import ./details_view { Details }
import ./entry_view { EntryLine }
import ./lines_view { Lines }
import ./sample

pub view OrderPad() {
  <section class="pad" aria-label="Order pad">
    <header>
      <h1>"Roof Panel Cut Order"</h1>
      <button class="small" on.click={desk.start_new_job()}>"New job"</button>
    </header>
    if desk.job.name == sample.roof.name {
      <p>"A sample to try. Type " <b>"new"</b> " for your own roof."</p>
    } else {
      <p>"Type each length as it's called down."</p>
    }
    <Details/>
    <Lines/>
    <EntryLine/>
  </section>
}
