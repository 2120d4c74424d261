// The order pad: the job, what's being typed, and the steps that Undo can take back.
import extra/undo { History }
import ./correction
import ./entry { Entry, Row }
import ./job { Face, Job }
import ./mistake { Mistake }
import ./sheet { Kept, Sheet }
import ./shorthand

// While a row is being corrected, the entry that was half typed before waits in `set_aside`.
pub type Pad {
  pub readonly sheet: Sheet,
  pub readonly text: Text = "",
  pub readonly correcting: Row? = none,
  set_aside: Text = "",
  pub readonly history: History<Sheet> = History.new(),
}
  claim @history.max_steps > 0
  // A correction never outlives its row.
  claim if @correcting is some(row) { row.is_in(@sheet.job) } else { @set_aside == "" }

pub fn Pad.new(job: Job, face: Int = 0, kept: Kept? = none) -> Pad {
  Pad { sheet: Sheet { job, face, kept } }
}

// The face that the entry is about.
pub fn Pad.current_face(self) -> Int { @correcting?.face else @sheet.face }

pub fn Pad.set_text(edit self, text: Str) {
  claim identical(self, Pad { ..old self, text })

  @text = text
}

fn Pad.typed_entry(self) -> Entry {
  entry.read(@text, @sheet.job, step: @sheet.job.step(@current_face()))
}

// Says what the entry asks for, as the pad stands, or why Enter would refuse it.
pub fn Pad.reading(self) -> Entry {
  claim if succeeds { @typed_entry() succeeds }
  claim if @typed_entry() returns asked {
    match (asked, @correcting) {
      (:last_job, _) if @sheet.kept is none => fails
      (:runs(given), some(row)) => {
        has_count = shorthand.has_count(@text)
        if correction.read(@sheet.job, row, given, has_count) returns meant {
          succeeds and result == meant
        } else {
          fails
        }
      }
      else => succeeds and result == asked
    }
  }

  asked = @typed_entry()
  match (asked, @correcting) {
    (:last_job, _) if @sheet.kept is none => fail Mistake.nothing_kept
    (:runs(given), some(row)) => correction.read(@sheet.job, row, given, shorthand.has_count(@text))
    else => asked
  }
}

pub fn Pad.enter(edit self) {
  // An unreadable entry stays put, and changes nothing.
  claim if fails { identical(self, old self) }

  // One that can be read is carried out, and makes way for the next.
  claim succeeds == (old self).reading() succeeds
  claim if succeeds { @has_carried_out((old self).reading(), old self) }

  // One undo takes back all that an entry did to both jobs, however many panels that was.
  claim if not @sheet.has_jobs_of(old @sheet) { @undone() == old @sheet }

  // Lengths with no count never cost a panel, whichever row is open.
  claim if (old self).typed_entry() returns :runs(_) and not shorthand.has_count(old @text) {
    (old @sheet).loses_no_panel(@sheet)
  }

  @apply(@reading())
}

spec fn Pad.has_carried_out(self, asked: Entry, before: Pad) -> Bool {
  is_ready = @correcting is none and @text == before.set_aside
  match asked {
    :turn_to(face) => is_ready and @sheet.face == face and @has_work_of(before)
    :correct(row) => @correcting == row
      and @text == row.text_in(before.sheet.job)
      and @set_aside == before.set_aside
      and @sheet.face == before.sheet.face
      and @has_work_of(before)
    else => is_ready and before.sheet.is_carried_out(asked, before.correcting, @sheet)
  }
}

// Whether both jobs are the same, and so is all that Undo and Redo would bring back.
spec fn Pad.has_work_of(self, before: Pad) -> Bool {
  @sheet.has_jobs_of(before.sheet) and identical(@history, before.history)
}

fn Pad.apply(edit self, asked: Entry) {
  claim @has_carried_out(asked, old self)
  claim if asked is :panel(_, [_, ..]) or (asked is :runs(_) and old @correcting is none) {
    (old @sheet).loses_no_panel(@sheet)
  }

  claim if asked is :runs(runs) and old @correcting is none {
    @sheet.runs() == old @sheet.runs() + runs
  }

  row = @correcting
  @clear_entry()
  match asked {
    :turn_to(face) => @sheet.face = face
    :correct(other) => @open(other)
    else => @write(@sheet.after(asked, row))
  }
}

// Every change to the job comes through here, as one step for Undo.
fn Pad.write(edit self, take next: Sheet) {
  proved require if @correcting is some(row) { row.is_in(next.job) }

  if next != @sheet { @history.record(replace(edit @sheet, next)) }
}

// Changes what's at the top of the pad. The faces are left as they are.
pub fn Pad.set_details(edit self, details: Job) {
  claim @sheet.job.has_details_of(details)
  claim @sheet.job.faces == old @sheet.job.faces and @sheet.face == old @sheet.face
  claim @text == old @text and @correcting == old @correcting and @sheet.kept == old @sheet.kept
  claim if @sheet != old @sheet and @correcting is none { @undone() == old @sheet }

  @write(Sheet { ..@sheet, job: Job { ..details, faces: @sheet.job.faces } })
}

// Empties the entry. If that was a correction, what was set aside comes back.
pub fn Pad.clear_entry(edit self) {
  claim identical(self, Pad { ..old self, text: old @set_aside, set_aside: "", correcting: none })

  @text = replace(edit @set_aside, "")
  @correcting = none
}

// Whether the entry has typing in it that isn't on the pad yet.
pub fn Pad.has_typing(self) -> Bool {
  if @correcting is some(row) { @text != row.text_in(@sheet.job) } else { not @text.is_blank() }
}

// Whether a correction has been begun, and not yet entered.
pub fn Pad.is_mid_correction(self) -> Bool { @correcting is not none and @has_typing() }

// Whether a row is open just as it was written, for the right number to be typed straight over it.
pub fn Pad.has_untouched_row(self) -> Bool { @correcting is not none and not @has_typing() }

// The half-typed entry for the next panel, even if it's been set aside.
fn Pad.waiting(self) -> Text {
  if @correcting is none { @text } else { @set_aside }
}

// Gives a warning for each piece of typing that's waiting for Enter.
pub fn Pad.unentered(self) -> List<Text> {
  claim result.is_empty() == (not @has_typing() and @set_aside.is_blank())

  var warnings = List<Text>()
  if @is_mid_correction() { warnings.push(not_entered(@text)) }
  if not @waiting().is_blank() { warnings.push(not_entered(@waiting())) }
  warnings
}

fn not_entered(text: Str) -> Text {
  if text.is_blank() {
    return "A line is emptied but not entered, so it isn't struck out."
  }

  "“{text}” is typed but not entered, so it isn't on this order."
}

// A correction that has been begun is never dropped by moving elsewhere.
fn Pad.leave_row(edit self) {
  claim fails == (old @correcting is some(row) and old @text != row.text_in(old @sheet.job))
  claim if fails { identical(self, old self) } else { @correcting is none }
  claim @sheet == old @sheet and @has_work_of(old self)

  if @correcting is none { return }
  if @has_typing() { fail Mistake.unfinished }
  @clear_entry()
}

fn Pad.open(edit self, row: Row) {
  require row.is_in(@sheet.job)

  @set_aside = replace(edit @text, row.text_in(@sheet.job))
  @correcting = row
}

pub fn Pad.correct(edit self, row: Row) {
  claim fails == (old self).is_mid_correction() and @waiting() == (old self).waiting()
  claim @has_work_of(old self)
  claim if fails { identical(self, old self) } else { @correcting == row }

  @leave_row()
  @open(row)
}

pub fn Pad.turn_to(edit self, face: Int) {
  claim fails == (old self).is_mid_correction() and @waiting() == (old self).waiting()
  claim @has_work_of(old self)
  claim if fails { identical(self, old self) }
  claim if succeeds and 0 <= face < @sheet.job.faces.size { @sheet.face == face }

  @leave_row()
  @sheet.face = face.clamp(0, @sheet.job.faces.size - 1)
}

// Moves up or down the pad's rows. The blank line that's waiting for a length counts as one.
pub fn Pad.move_by(edit self, distance: Int) {
  claim fails == (old self).is_mid_correction() and @waiting() == (old self).waiting()
  claim @has_work_of(old self)
  claim if fails { identical(self, old self) }

  var stops = List<Row?>()
  for face, written in @sheet.job.faces {
    stops.push(Row { face })
    for line in 0..written.runs.size { stops.push(Row { face, line }) }
    if face == @sheet.face { stops.push(none) }
  }

  here = stops.find(@correcting?.whole()) else panic("the row that's being corrected is on the pad")
  @leave_row()
  if stops[(here + distance).clamp(0, stops.size - 1)] is some(row) { @open(row) }
}

pub fn Pad.start_new_job(edit self) {
  claim fails == (old self).is_mid_correction()
  claim if succeeds { (old @sheet).is_carried_out(:new_job, none, @sheet) }
  claim if fails { identical(self, old self) } else { @sheet.job.faces == [Face {}] }
  claim if not @sheet.has_jobs_of(old @sheet) { @undone() == old @sheet }

  @leave_row()
  @apply(:new_job)
}

pub fn Pad.undo(edit self) {
  claim fails == (old self).is_mid_correction() and @waiting() == (old self).waiting()
  claim if fails { identical(self, old self) }
  claim if @sheet != old @sheet { @redone() == old @sheet }

  @leave_row()
  @history.undo(edit @sheet)
}

pub fn Pad.redo(edit self) {
  claim fails == (old self).is_mid_correction() and @waiting() == (old self).waiting()
  claim if fails { identical(self, old self) }
  claim if @sheet != old @sheet { @undone() == old @sheet }

  @leave_row()
  @history.redo(edit @sheet)
}

// Takes over the jobs that another tab has saved. Undo starts afresh, or it would erase that work.
pub fn Pad.adopt(edit self, job: Job, kept: Kept?) {
  claim @sheet.job == job and @sheet.kept == kept and @waiting() == (old self).waiting()
  claim not @history.can_undo() and not @history.can_redo()
  claim if @correcting is none { @undone() == @sheet and @redone() == @sheet }

  // A correction stays open if its face is as it was, but never over a row that has changed.
  claim if old @correcting is some(row)
      and job.faces.get(row.face) == (old @sheet.job).faces[row.face] {
    @correcting == row and @text == old @text
  }

  claim if @correcting is some(row) {
    old @correcting == row and row.text_in(job) == row.text_in(old @sheet.job)
  }

  // New lengths go on to the same face, even if striking out another has changed its letter.
  spec called = old @sheet.job.faces[@sheet.face]
  claim if job.faces.size != old @sheet.job.faces.size and job.faces.has(called) {
    job.faces[@sheet.face] == called
  }

  if @correcting is some(row) and not @sheet.has_face_intact_in(job, row.face) { @clear_entry() }
  @sheet = Sheet { job, face: @sheet.face_in(job), kept }
  @history = History.new()
}

// These give the sheet that Undo or Redo would bring back. Only claims use them.
fn Pad.undone(self) -> Sheet? {
  var pad = self
  pad.undo() catch _ { return none }
  pad.sheet
}

fn Pad.redone(self) -> Sheet? {
  var pad = self
  pad.redo() catch _ { return none }
  pad.sheet
}
