// What's written on the pad, and what each kind of entry does to it.
import json { Json }
import ./correction
import ./entry { Entry, Row }
import ./job { Face, Job }
import ./misfits { Misfit }
import ./pitch { Pitch }
import ./run { Run }

// New lengths go at the end of `face`. The kept job is here so that one save or undo covers both.
pub data Sheet { job: Job, face: Int, kept: Kept? = none } where 0 <= face < job.faces.size
Sheet is Json

// A job that was cleared or swapped off the pad, and the face that was being called.
pub data Kept { job: Job, face: Int } where 0 <= face < job.faces.size
Kept is Json

pub fn Sheet.has_jobs_of(self, other: Sheet) -> Bool { @job == other.job and @kept == other.kept }

pub spec fn Sheet.runs(self) -> [Run] { @job.faces[@face].runs }

// Whether `next` has all that an entry asks for, and no other change.
pub spec fn Sheet.is_carried_out(self, asked: Entry, row: Row?, next: Sheet) -> Bool {
  is_put_away =
    (asked is :new_job and @job.has_panels()) or (asked is :last_job and @kept is not none)
  if next.kept != (if is_put_away { some(Kept { job: @job, face: @face }) } else { @kept }) {
    return false
  }

  match (asked, row) {
    (:runs(runs), none) => @has_new_runs(@face, @runs() + runs, @job.faces[@face].accepted, next)
    (:runs(runs), some(Row { face, line: some(line), .. })) => @has_new_line(face, line, runs, next)
    (:panel(index, given), some(Row { face, line: some(line), .. })) =>
      @has_new_line(face, line, correction.lines(@job.faces[face].runs[line], index, given), next)
    (:blank, some(Row { face, line: some(line), .. })) => @has_new_line(face, line, [], next)
    (:blank, some(Row { face, line: none, .. })) => @lacks_face(face, next)
    (:heading(name), some(Row { face, line: none, .. })) => @differs_only_on(face, next)
      and next.job.faces[face] == Face { ..@job.faces[face], name }
    (:heading(name), _) => @has_new_face(name, next)
    (:overhang(overhang), _) => next.face == @face and next.job == Job { ..@job, overhang }
    (:within(within), _) => next.face == @face and next.job == Job { ..@job, within }
    (:pitch(pitch), _) => @differs_only_on(@face, next)
      and next.job.faces[@face] == Face { ..@job.faces[@face], pitch }
    (:width(width), _) => @differs_only_on(@face, next)
      and next.job.faces[@face] == Face { ..@job.faces[@face], width }
    (:ok(face, :doubt(doubt)), _) => {
      if not @differs_only_on(face, next) { return false }
      (before, after) = (@job.faces[face], next.job.faces[face])
      after.confirmed == before.confirmed + [doubt]
        and after == Face { ..before, confirmed: after.confirmed }
    }
    (:ok(face, :misfit(misfit)), _) if @job.faces.get(face) is some(before) =>
      @has_new_runs(face, before.runs, before.accepted + [misfit], next)
    (:new_job, _) => next.job == Job {
      cover: @job.cover,
      overhang: @job.overhang,
      rounding: @job.rounding,
      within: @job.within,
    }
    (:last_job, _) if @kept is some(kept) => next.job == kept.job and next.face == kept.face
    else => next == self
  }
}

spec fn Sheet.differs_only_on(self, face: Int, next: Sheet) -> Bool {
  0 <= face < @job.faces.size
    and next.job.faces.size == @job.faces.size
    and every other, before in @job.faces { other == face or next.job.faces[other] == before }
    and next.job.has_details_of(@job)
    and next.face == @face
}

spec fn Sheet.has_new_runs(self, face: Int, runs: [Run], accepted: [Misfit], next: Sheet) -> Bool {
  if not @differs_only_on(face, next) { return false }
  after = next.job.faces[face]
  after.runs == runs
    and after.accepted == accepted
    and after == Face { ..@job.faces[face], runs: after.runs, accepted: after.accepted }
}

spec fn Sheet.has_new_line(self, face: Int, line: Int, runs: [Run], next: Sheet) -> Bool {
  before = @job.faces.get(face)?.runs else return false
  accepted = @job.faces[face].accepted.filter_map(misfit => misfit.moved(line, runs))
  0 <= line < before.size
    and @has_new_runs(face, before[..line] + runs + before[line + 1..], accepted, next)
}

// The new face comes last, and is the one that's being called. Only a blank face makes way for it.
spec fn Sheet.has_new_face(self, name: Text, next: Sheet) -> Bool {
  last = @job.faces.size - 1
  is_blank = @job.faces[last].name == "" and @job.faces[last].runs.size == 0
  earlier = if is_blank { @job.faces[..last] } else { @job.faces }
  added = if is_blank {
    Face { ..@job.faces[last], name, confirmed: [] }
  } else if @job.faces[@face].pitch is some(called) {
    Face { name, pitch: Pitch { rise: called.rise } }
  } else {
    Face { name }
  }

  next.job.faces == earlier + [added]
    and next.face == earlier.size
    and next.job.has_details_of(@job)
}

// A pad always has a face, and goes on with the one that was being called if that's still there.
spec fn Sheet.lacks_face(self, face: Int, next: Sheet) -> Bool {
  0 <= face < @job.faces.size
    and next.job.faces == (if @job.faces.size == 1 { [Face {}] } else { @job.faces.without(face) })
    and (face == @face or next.face == (if face < @face { @face - 1 } else { @face }))
    and next.job.has_details_of(@job)
}

pub spec fn Sheet.loses_no_panel(self, next: Sheet) -> Bool {
  next.job.faces.size == @job.faces.size and every face, before in @job.faces {
    next.job.faces[face].panel_count() >= before.panel_count()
  }
}

// Gives the sheet as an entry would leave it. `row` is the one that the entry takes the place of.
pub fn Sheet.after(self, asked: Entry, row: Row?) -> Sheet {
  claim @is_carried_out(asked, row, result)

  // Nothing that was called down is lost or moved, except by a correction or a change of job.
  claim if row is none and asked is not (:new_job | :last_job) {
    every face, before in @job.faces {
      face < result.job.faces.size and before.runs.is_prefix_of(result.job.faces[face].runs)
    }
  }

  claim if asked is :panel(_, [_, ..]) or (asked is :runs(_) and row is none) {
    @loses_no_panel(result)
  }

  // A pitch, a width or an "ok" never changes a panel.
  claim if asked is :pitch(_) | :width(_) | :ok(_, _) {
    result.job.has_details_of(@job)
      and result.job.faces.size == @job.faces.size
      and every face, before in @job.faces { result.job.faces[face].runs == before.runs }
  }

  var next = self
  match (asked, row) {
    (:runs(runs), none) => next.job.faces[@face].runs += runs
    (:runs(runs), some(Row { face, line: some(line), .. })) => next.replace_line(face, line, runs)
    (:panel(index, given), some(Row { face, line: some(line), .. })) =>
      next.replace_line(face, line, correction.lines(@job.faces[face].runs[line], index, given))
    (:blank, some(Row { face, line: some(line), .. })) => next.replace_line(face, line, [])
    (:blank, some(Row { face, line: none, .. })) => next.remove_face(face)
    (:heading(name), some(Row { face, line: none, .. })) => next.job.faces[face].name = name
    (:heading(name), _) => next.start_face(name)
    (:overhang(overhang), _) => next.job.overhang = overhang
    (:within(within), _) => next.job.within = within
    (:pitch(pitch), _) => next.job.faces[@face].pitch = pitch
    (:width(width), _) => next.job.faces[@face].width = width
    (:ok(face, :doubt(doubt)), _) => next.job.faces[face].confirmed.push(doubt)
    (:ok(face, :misfit(misfit)), _) => next.job.faces[face].accepted.push(misfit)
    (:new_job, _) => next = Sheet {
      job: Job { ..@job, name: "", material: "", faces: [Face {}] },
      face: 0,
      kept: if @job.has_panels() { some(Kept { job: @job, face: @face }) } else { @kept },
    }
    (:last_job, _) if @kept is some(Kept { job, face }) => next = Sheet {
      job,
      face,
      kept: Kept { job: @job, face: @face },
    }
    else => {}
  }

  next
}

// A roof that's cleared can be had back, even after a second clearing, and a swap loses neither
// job.
pub proof fn cleared_job_comes_back(sheet: Sheet) {
  spec cleared = sheet.after(:new_job, none)
  claim if sheet.job.has_panels() {
    cleared.after(:last_job, none).job == sheet.job
      and cleared.after(:new_job, none).after(:last_job, none).job == sheet.job
  }

  claim sheet.after(:last_job, none).after(:last_job, none) == sheet
}

fn Sheet.replace_line(edit self, face: Int, line: Int, runs: [Run]) {
  before = @job.faces[face].runs
  @job.faces[face].runs = before[..line] + runs + before[line + 1..]
  @job.faces[face].accepted = @job.faces[face].accepted.filter_map(it => it.moved(line, runs))
}

// A face that has neither a name nor a line yet is used, in place of adding another.
fn Sheet.next_face(self) -> Int {
  last = @job.faces[@job.faces.size - 1]
  if last.name.is_empty() and last.runs.is_empty() { @job.faces.size - 1 } else { @job.faces.size }
}

fn Sheet.start_face(edit self, name: Str) {
  face = @next_face()
  pitch = @job.faces[@face].pitch.map(it => Pitch { ..it, meets: none })
  started = match @job.faces.get(face) {
    some(blank) => Face { ..blank, name, confirmed: [] }
    none => Face { name, pitch, width: none, accepted: [] }
  }

  self = Sheet { ..self, job: Job { ..@job, faces: @job.faces[..face] + [started] }, face }
}

fn Sheet.remove_face(edit self, removed: Int) {
  var faces = @job.faces[..removed] + @job.faces[removed + 1..]
  if faces.is_empty() { faces.push(Face {}) }
  face = min(if removed < @face { @face - 1 } else { @face }, faces.size - 1)
  self = Sheet { ..self, job: Job { ..@job, faces }, face }
}

// Whether a later job has this face as it is here, apart from lines that were added at its end.
pub fn Sheet.has_face_intact_in(self, later: Job, face: Int) -> Bool {
  after = later.faces.get(face) else return false
  before = @job.faces[face]
  size = before.runs.size
  after.name == before.name and after.runs.size >= size and after.runs[..size] == before.runs
}

// Finds the face that's being called in a later job, where it may have another letter.
pub fn Sheet.face_in(self, later: Job) -> Int {
  called = @job.faces[@face]
  has_moved = later.faces.size != @job.faces.size and later.faces.get(@face) != called
  if has_moved and later.faces.find(called) is some(face) { return face }
  min(@face, later.faces.size - 1)
}
