// Checks a face against its pitch and its width, which show a misheard number that the outline
// hides.
import json { Json }
import ./job { Cover, Face }
import ./length { FaceWidth, inch }
import ./pitch { Step }
import ./run { Run }

// A line that doesn't step as the pitch does, or a count that isn't what the width needs. Each has
// all the numbers behind it, so an "ok" for it settles no others.
pub type Misfit =
  | steps(line: Int, run: Run, step: Step)
  | count(panels: Int, width: FaceWidth, cover: Cover)

Misfit is Json

pub fn Misfit.is_on(self, line: Int) -> Bool { self is :steps(its_line, _, _) and its_line == line }

// Gives how many more panels the face needs, if that's what's wrong.
pub fn Misfit.to_go(self) -> Int? {
  :count(panels, width, cover) = self else return none
  missing = needed(width, cover) - panels
  if missing > 0 { missing } else { none }
}

pub fn needed(width: FaceWidth, cover: Cover) -> Int { Int(width).ceil_div(cover.inches * inch) }

// Whether these are a face's numbers as they stand, and really don't fit.
pub spec fn Misfit.is_true_of(self, face: Face, cover: Cover) -> Bool {
  match self {
    :steps(line, run, step) => face.runs.get(line) is some(written)
      and run == Run { first: written.first, last: written.last, count: written.count }
      and face.pitch == step.pitch
      and step.cover == cover
      and run.first != run.last
      and step.is_missed_by(run)
    :count(panels, width, its_cover) => panels == face.runs.sum(run => run.count)
      and face.width == width
      and its_cover == cover
      and not ((panels - 1) * 16 * cover.inches < width <= panels * 16 * cover.inches)
  }
}

pub fn find(face: Face, cover: Cover) -> List<Misfit> {
  claim every misfit: Misfit { result.has(misfit) == misfit.is_true_of(face, cover) }

  var found = List<Misfit>()
  if face.pitch is some(pitch) {
    step = Step { pitch, cover }
    for line, run in face.runs {
      invariant every misfit: Misfit {
        found.has(misfit)
          == (misfit is :steps(at, _, _) and at < line and misfit.is_true_of(face, cover))
      }

      if run.first != run.last and not step.fits(run) {
        found.push(:steps(line, numbers_of(run), step))
      }
    }
  }

  if face.width is some(width) and face.panel_count() != needed(width, cover) {
    found.push(:count(face.panel_count(), width, cover))
  }

  found
}

// Whether a run is drawn as a valley has nothing to do with its fit.
fn numbers_of(run: Run) -> Run { Run { ..run, is_valley: false } }

// Gives an "ok" as it stands once `runs` have taken the place of a line. If that was its own line,
// it goes to the first of them with the same numbers, or lapses.
pub fn Misfit.moved(self, replaced: Int, runs: [Run]) -> Misfit? {
  // It never comes to be about other numbers, or to settle another line that was there already.
  claim match (self, result) {
    (:steps(line, run, step), some(:steps(new_line, new_run, new_step))) => {
      is_same_line = if line == replaced {
        runs.get(new_line - line) is some(it)
          and (it.first, it.last, it.count) == (run.first, run.last, run.count)
      } else {
        new_line == line + (if line < replaced { 0 } else { runs.size - 1 })
      }

      is_same_line and new_run == run and new_step == step
    }
    (:steps(line, _, _), none) => line == replaced
    else => result == self
  }

  :steps(line, run, step) = self else return self
  if line < replaced { return self }
  if line > replaced { return :steps(line + runs.size - 1, run, step) }

  same = try runs.find_where(it => numbers_of(it) == run)
  :steps(line + same, run, step)
}
