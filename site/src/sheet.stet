// What's written on the pad, and what each kind of entry does to it.
import json { Json }
import ./entry { Entry, Row }
import ./job { Face, Job }
import ./run { Run }

// New lengths go at the end of `face`.
pub data Sheet { job: Job, face: Int } where 0 <= face < job.faces.size
Sheet is Json

pub spec fn Sheet.runs(self) -> [Run] { @job.faces[@face].runs }

// Gives the sheet as an entry would leave it. `row` is the one that the entry takes the place of.
pub fn Sheet.after(self, asked: Entry, row: Row?) -> Sheet {
  var next = self
  match (asked, row) {
    (:runs(runs), none) => next.job.faces[@face].runs += runs
    (:runs(runs), some(Row { face, line: some(line) })) => next.replace_line(face, line, runs)
    (:blank, some(Row { face, line: some(line) })) => next.replace_line(face, line, [])
    (:blank, some(Row { face, line: none })) => next.remove_face(face)
    (:heading(name), some(Row { face, line: none })) => next.job.faces[face].name = name
    (:heading(name), _) => next.start_face(name)
    (:overhang(overhang), _) => next.job.overhang = overhang
    (:confirm(face, doubt), _) => next.job.faces[face].confirmed.push(doubt)
    (:new_job, _) => next = Sheet {
      job: Job { ..@job, name: "", material: "", faces: [Face {}] },
      face: 0,
    }
    else => {}
  }

  next
}

fn Sheet.replace_line(edit self, face: Int, line: Int, runs: [Run]) {
  before = @job.faces[face].runs
  @job.faces[face].runs = before[..line] + runs + before[line + 1..]
}

// A face that has neither a name nor a line yet is used, in place of adding another.
pub fn Sheet.next_face(self) -> Int {
  last = @job.faces[@job.faces.size - 1]
  if last.name.is_empty() and last.runs.is_empty() { @job.faces.size - 1 } else { @job.faces.size }
}

fn Sheet.start_face(edit self, name: Str) {
  face = @next_face()
  self = Sheet { job: Job { ..@job, faces: @job.faces[..face] + [Face { name }] }, face }
}

fn Sheet.remove_face(edit self, removed: Int) {
  var faces = @job.faces[..removed] + @job.faces[removed + 1..]
  if faces.is_empty() { faces.push(Face {}) }
  face = min(if removed < @face { @face - 1 } else { @face }, faces.size - 1)
  self = Sheet { job: Job { ..@job, faces }, face }
}
