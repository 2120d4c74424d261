// The page's state, and everything that a handler can do to it.
import ./entry { Row }
import ./job { Job }
import ./mistake { Mistake }
import ./order { Order }
import ./pad { Pad }
import ./sample

pub type Paper = sketches | order

pub var paper = Paper.sketches
pub var pad = Pad(sample.roof)

// Why the last thing that was asked for was refused. It shows until the next change.
pub var mistake: Mistake? = none

pub live job = @pad.sheet.job
pub live order = Order(@job)

// Makes a change to the pad, and leaves the keyboard ready for the next length.
fn act(change: fn(edit Pad) fails Mistake) {
  @mistake = none
  change(edit @pad) catch refusal { @mistake = refusal }
  Window.focus("entry")
}

pub fn show(paper: Paper) { @paper = paper }

pub fn set_text(text: Str) {
  @pad.set_text(text)
  @mistake = none
}

pub fn enter() { act(it => it.enter()) }

pub fn clear_entry() { act(it => it.clear_entry()) }

pub fn correct(row: Row) { act(it => it.correct(row)) }

pub fn move_by(distance: Int) { act(it => it.move_by(distance)) }

pub fn turn_to(face: Int) { act(it => it.turn_to(face)) }

pub fn set_details(details: Job) { @pad.set_details(details) }

pub fn start_new_job() { act(it => it.start_new_job()) }

pub fn undo() { act(it => it.undo()) }

pub fn redo() { act(it => it.redo()) }
