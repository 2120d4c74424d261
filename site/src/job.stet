// A job holds only what was called down from the roof. Its panels are worked out afresh from that,
// so the overhang can't pile up in a length that's stored.
import json { Json }
import ./doubts { Doubt }
import ./length { FaceWidth, Length, Overhang, Within, inch }
import ./lineup
import ./misfits { Misfit }
import ./pitch { Pitch, Step }
import ./run { Rounding, Run, is_right_cut, is_right_measure }

// The runs are in laying order. `confirmed` has the doubts that were called again and found right,
// and `accepted` has the misfits that were.
pub data Face {
  name: Text = "",
  runs: List<Run> = [],
  confirmed: List<Doubt> = [],
  pitch: Pitch? = none,
  width: FaceWidth? = none,
  accepted: List<Misfit> = [],
}

// Saved jobs call the width "across", which is also what the foreman types to give it.
Face is Json { width as "across" }

pub data Job {
  name: Text = "",
  material: Text = "",
  cover: Cover = :sixteen,
  overhang: Overhang = 3 * inch / 2,
  rounding: Rounding = :half,
  within: Within? = none,
  faces: List<Face> = [Face {}],
} where faces.size > 0

// Saved jobs call the cover "width".
Job is Json { cover as "width" }

// Whether two jobs are the same but for their faces.
pub spec fn Job.has_details_of(self, other: Job) -> Bool { self == Job { ..other, faces: @faces } }

pub fn Job.has_panels(self) -> Bool {
  claim result == any face in @faces { face.panel_count() > 0 }

  @faces.any(face => not face.runs.is_empty())
}

// How much of the roof one panel covers.
pub table Cover | inches: Int {
  twelve        | 12
  sixteen       | 16
  eighteen      | 18
  twenty_four   | 24
  thirty_six    | 36
}

Cover is Json

// `face` is its face's place in the job, `line` its run's place in that face, and `place` its own
// place in the face's laying order. They all count from 0.
pub data Panel { face: Int, line: Int, place: Int, measured: Length, cut: Int, is_valley: Bool }

// Gives the place of a line's first panel, which is the number of panels that are laid before it.
pub fn Face.start_of(self, line: Int) -> Int {
  require 0 <= line <= @runs.size

  @runs[..line].sum(run => run.count)
}

pub fn Face.panel_count(self) -> Int { @start_of(@runs.size) }

// Whether a panel belongs to the run that it names, and is sketched and cut as its place in that
// run requires.
pub spec fn Job.calls_for(self, panel: Panel) -> Bool {
  face = @faces.get(panel.face) else return false
  run = face.runs.get(panel.line) else return false
  index = panel.place - face.runs[..panel.line].sum(earlier => earlier.count)
  0 <= index < run.count
    and panel.is_valley == run.is_valley
    and is_right_measure(panel.measured, run, index)
    and is_right_cut(panel.cut, run, index, @overhang, @rounding)
}

// Gives one face's panels, in laying order.
pub fn Job.panels(self, face: Int) -> List<Panel> {
  require 0 <= face < @faces.size
  claim result.size == @faces[face].runs.sum(run => run.count)
  claim every place, panel in result { panel.face == face and panel.place == place }
  claim every panel in result { @calls_for(panel) }
  claim every panel in result { panel.cut >= panel.measured + @overhang }

  var panels = List<Panel>()
  for line, run in @faces[face].runs {
    for index in 0..run.count {
      panels.push(Panel {
        face,
        line,
        place: panels.size,
        measured: run.measured(index),
        cut: run.cut(index, @overhang, @rounding),
        is_valley: run.is_valley,
      })
    }
  }

  panels
}

// Gives the doubts about one face that nobody has settled.
pub fn Job.doubts(self, face: Int) -> List<Doubt> {
  lineup.unsettled(@panels(face).map(panel => Int(panel.measured)), @faces[face].confirmed)
}

pub fn Job.step(self, face: Int) -> Step? { Step { pitch: try @faces[face].pitch, cover: @cover } }

// Gives the misfits on one face that nobody has settled.
pub fn Job.misfits(self, face: Int) -> List<Misfit> {
  // Whatever doesn't fit is queried, unless those very numbers have an "ok", and nothing else is.
  claim every misfit: Misfit {
    result.has(misfit)
      == (misfit.is_true_of(@faces[face], @cover) and not @faces[face].accepted.has(misfit))
  }

  misfits.find(@faces[face], @cover).filter(misfit => not @faces[face].accepted.has(misfit))
}

test "a face's panels are numbered on from one run to the next" {
  runs = [Run { first: 160, last: 320, count: 3 }, Run { first: 400, last: 400 }]
  job = Job { faces: [Face {}, Face { runs }] }
  expect job.panels(0).is_empty()
  found = job.panels(1).map(panel => (panel.face, panel.line, panel.place, panel.cut))
  expect found == [(1, 0, 0, 184), (1, 0, 1, 264), (1, 0, 2, 344), (1, 1, 3, 424)]
}

test "a panel that falls on an odd sixteenth keeps it" {
  job = Job { faces: [Face { runs: [Run { first: 100, last: 109, count: 4 }] }] }
  expect job.panels(0).map(panel => Int(panel.measured)) == [100, 103, 106, 109]
}
