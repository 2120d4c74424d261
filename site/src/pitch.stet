// How steep a face is, and how far that makes its panels step along a hip or a valley.
import json { Json }
import ./job { Width }
import ./length { Length, inch, inches }
import ./run { Count, Run }

// How far a whole run may be from what its pitch gives.
const tolerance = 2 * inch

// This counts half inches in a foot, so 6/12 is 12.
pub type Rise = Int where 2 <= it <= 48

// `meets` is the rise of the faces on the other side of its hips and valleys, if that was given.
pub data Pitch { rise: Rise, meets: Rise? = none }
Pitch is Json

pub fn Pitch.label(self) -> Text {
  other = @meets else return over_twelve(@rise)
  "{over_twelve(@rise)} meets {over_twelve(other)}"
}

fn over_twelve(rise: Rise) -> Text {
  if rise % 2 == 0 { "{rise / 2}/12" } else { "{rise / 2}.5/12" }
}

// A step is seldom a whole number of sixteenths, so it's kept as the numbers that it comes from.
pub data Step { pitch: Pitch, cover: Width }
Step is Json

// Gives the sixteenths just below and above some steps in all, which are equal if they're exact.
fn Step.bounds(self, steps: Int) -> (Int, Int) {
  // In half inches, a step is cover * √(24² + rise²) / 24 * meets / rise.
  rise = Int(@pitch.rise)
  factor = steps * @cover.inches * inch * (@pitch.meets else @pitch.rise)
  (square, divisor) = (factor * factor * (24 * 24 + rise * rise), 24 * rise)
  below = square.isqrt() / divisor
  is_exact = (below * divisor) * (below * divisor) == square
  (below, if is_exact { below } else { below + 1 })
}

pub fn Step.fits(self, run: Run) -> Bool {
  (below, above) = @bounds(run.count - 1)
  above - tolerance <= (run.last - run.first).abs() <= below + tolerance
}

pub type Direction = up | down

// Works out a run from its first panel. Gives none if its far end isn't a length.
pub fn Step.run_from(self, first: Length, direction: Direction, count: Count) -> Run? {
  require count > 1

  (below, above) = @bounds(count - 1)
  last = try Length.of(if direction is :up { first + above } else { first - below })
  Run { first, last, count }
}

// Writes one step to the nearest sixteenth.
pub fn Step.label(self) -> Text {
  (below, above) = @bounds(1)
  if below == above { inches(below) } else { "about {inches((@bounds(2).0 + 1) / 2)}" }
}
