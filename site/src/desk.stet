// The page's state, and everything that a handler can do to it.
import router
import storage
import widgets/toasts
import ./cursor
import ./entry { Row }
import ./job { Job }
import ./length { inches }
import ./mistake { Mistake }
import ./order { Order }
import ./pad { Pad }
import ./preview { Preview }
import ./queries
import ./sample
import ./sheet { Sheet }
import ./shorthand

pub type Paper = sketches | order

live saved = storage.slot(
  "sheet",
  Sheet { job: sample.roof, face: 0 },
  area: :unsent,
  on.outside_change: follow_other_tab(),
)

pub var paper = Paper.sketches
pub var pad = Pad(@saved.value.job, face: @saved.value.face, kept: @saved.value.kept)

// Why the last thing that was asked for was refused. It shows until the next change.
pub var mistake: Mistake? = none

// Text in the overhang's box that couldn't be read, which stays there until it's put right.
pub var unread_overhang: Text? = none

// Whether a box at the top of the pad has typing in it that hasn't been stored yet.
var is_box_open = false

pub live job = @pad.sheet.job
pub live order = Order(@job)
pub live preview = Preview.of(@pad)

// This stands between the pad and the count, so that typing doesn't count the queries again.
live sheet = @pad.sheet
pub live sketched_query_count = queries.sketched_count(@sheet)

// A warning for each thing that's typed but isn't in the job.
pub live unentered = @pad.unentered() + overhang_warning()

fn overhang_warning() -> List<Text> {
  if @unread_overhang is none { return [] }
  ["The overhang that's typed can't be read, so this order still has {inches(@job.overhang)}."]
}

// Whether anything ought to be settled before the order is sent.
pub fn has_loose_ends() -> Bool { queries.any_open(@job) or not @unentered.is_empty() }

task guard_unsaved_work {
  run while @is_box_open or @saved.has_failed or not @unentered.is_empty()

  await router.ask_before_leaving("Some of what you've typed isn't saved. Leave anyway?")
}

task forget_unread_overhang {
  restart on @job.overhang

  @unread_overhang = none
}

task report_unreadable_job {
  if @saved.is_unreadable {
    toasts.show(
      "The saved job couldn't be read, so this is the sample.",
      kind: :error,
      duration: 0s,
    )
  }
}

fn follow_other_tab() {
  newest = @saved.found else return
  if newest.has_jobs_of(@pad.sheet) { return }

  correction = if @pad.is_mid_correction() { @pad.text } else { "" }
  @pad.adopt(newest.job, newest.kept)
  if @pad.correcting is none and not correction.is_blank() {
    toasts.show(
      "Another tab changed that face, so your correction “{correction}” wasn't entered.",
      kind: :warning,
      duration: 0s,
    )
  }
}

// A tab that's frozen in the background misses other tabs' saves, so this comes before anything
// that saves or sends the job. It returns whether there was one.
pub fn catch_up() -> ignorable Bool {
  before = @pad.sheet
  @saved.read_again()
  not @pad.sheet.has_jobs_of(before)
}

task catch_up_on_return {
  loop {
    await Window.wait_for(["visibilitychange", "pageshow", "focus"])
    catch_up()
  }
}

fn save() {
  if @pad.sheet != @saved.value { @saved.set(@pad.sheet) }
}

// Makes a change to the pad, and leaves the keyboard ready for the next length.
fn act(change: fn(edit Pad) fails Mistake) {
  was_behind = catch_up()
  count_before = @order.panel_count()
  if was_behind {
    @mistake = :out_of_date
  } else {
    @mistake = none
    change(edit @pad) catch refusal { @mistake = refusal }
    save()
  }

  // New panels should be seen, even if the order was on top.
  if @order.panel_count() > count_before { @paper = :sketches }
  cursor.ready_for_next_key()
}

pub fn show(paper: Paper) {
  catch_up()
  @paper = paper
}

pub fn set_text(text: Str) {
  @pad.set_text(text)
  @mistake = none
  catch_up()
}

pub fn enter() { act(it => it.enter()) }

pub fn clear_entry() { act(it => it.clear_entry()) }

pub fn correct(row: Row) { act(it => it.correct(row)) }

pub fn move_by(distance: Int) { act(it => it.move_by(distance)) }

pub fn turn_to(face: Int) { act(it => it.turn_to(face)) }

pub fn set_box_open(is_open: Bool) { @is_box_open = is_open }

pub fn change_details(change: fn(edit Job)) {
  catch_up()
  var details = copy @job
  change(edit details)
  @pad.set_details(details)
  save()
}

pub fn set_overhang(text: Str) {
  overhang = shorthand.read_overhang(text) catch _ {
    @unread_overhang = text
    return
  }

  @unread_overhang = none
  change_details(it => it.overhang = overhang)
}

pub fn start_new_job() { act(it => it.start_new_job()) }

pub fn undo() { act(it => it.undo()) }

pub fn redo() { act(it => it.redo()) }
