// How steep a face is, and how far that makes its panels step along a hip or a valley.
import json { Json }
import ./job { Cover }
import ./length { Length, inch, inches }
import ./run { Count, Run }

// How far a whole run may be from what its pitch gives.
const tolerance = 2 * inch

// This counts half inches in a foot, so 6/12 is 12.
pub type Rise = Int where 2 <= it <= 48

// `meets` is the rise of the faces on the other side of its hips and valleys, if that was given.
pub data Pitch { rise: Rise, meets: Rise? = none }
Pitch is Json

pub fn Pitch.label(self) -> Text {
  other = @meets else return over_twelve(@rise)
  "{over_twelve(@rise)} meets {over_twelve(other)}"
}

fn over_twelve(rise: Rise) -> Text {
  if rise % 2 == 0 { "{rise / 2}/12" } else { "{rise / 2}.5/12" }
}

// A step is seldom a whole number of sixteenths, so it's kept as the numbers that it comes from.
pub data Step { pitch: Pitch, cover: Cover }
Step is Json

// The square of one step, in sixteenths, is `top() / bottom()`. Comparing squares takes no root, so
// nothing in these four is rounded.
spec fn Step.top(self) -> Int {
  (cover, own, other) = (16 * @cover.inches, Int(@pitch.rise), Int(@pitch.meets else @pitch.rise))
  cover * cover * (4 * 144 + own * own) * other * other
}

spec fn Step.bottom(self) -> Int { 4 * 144 * Int(@pitch.rise) * @pitch.rise }

spec fn Step.is_over(self, steps: Int, distance: Int) -> Bool {
  distance < 0 or steps * steps * @top() > distance * distance * @bottom()
}

spec fn Step.is_under(self, steps: Int, distance: Int) -> Bool {
  distance > 0 and steps * steps * @top() < distance * distance * @bottom()
}

// Whether the difference between a run's ends is over 2" away from its steps.
pub spec fn Step.is_missed_by(self, run: Run) -> Bool {
  difference = (run.last - run.first).abs()
  @is_over(run.count - 1, difference + 32) or @is_under(run.count - 1, difference - 32)
}

// Gives the sixteenths just below and above some steps in all, which are equal if they're exact.
fn Step.bounds(self, steps: Int) -> (Int, Int) {
  require steps >= 0
  claim every distance: Int { @is_under(steps, distance) == (distance > result.0) }
  claim every distance: Int { @is_over(steps, distance) == (distance < result.1) }

  // In half inches, a step is cover * √(24² + rise²) / 24 * meets / rise.
  rise = Int(@pitch.rise)
  factor = steps * @cover.inches * inch * (@pitch.meets else @pitch.rise)
  (square, divisor) = (factor * factor * (24 * 24 + rise * rise), 24 * rise)
  below = square.isqrt() / divisor
  is_exact = (below * divisor) * (below * divisor) == square
  above = if is_exact { below } else { below + 1 }

  prove square == steps * steps * @top() and divisor * divisor == @bottom()
  prove every distance: Int {
    @is_under(steps, distance) == (distance > below)
      and @is_over(steps, distance) == (distance < above)
  } by {
    root_is_between(square, divisor, square.isqrt(), below, above, distance)
  }

  (below, above)
}

proof fn squares_grow(small: Int, large: Int) {
  claim if 0 <= small <= large { small * small <= large * large }
  claim if 0 <= small < large { small * small < large * large }
}

// `below` and `above` are √square / divisor, rounded down and up.
proof fn root_is_between(
  square: Int,
  divisor: Int,
  root: Int,
  below: Int,
  above: Int,
  distance: Int,
) {
  require divisor > 0 and root >= 0 and root * root <= square < (root + 1) * (root + 1)
  require below == root / divisor
  require above == (if (below * divisor) * (below * divisor) == square { below } else { below + 1 })
  claim (distance > 0 and square < distance * distance * (divisor * divisor)) == (distance > below)
  claim (distance < 0 or square > distance * distance * (divisor * divisor)) == (distance < above)

  squares_grow(below * divisor, root)
  squares_grow(root + 1, distance * divisor)
}

pub fn Step.fits(self, run: Run) -> Bool {
  claim result == not @is_missed_by(run)

  (below, above) = @bounds(run.count - 1)
  above - tolerance <= (run.last - run.first).abs() <= below + tolerance
}

pub type Direction = up | down

// Whether a length is at least what some exact steps from `first` give.
spec fn Step.is_reached_by(
  self,
  length: Int,
  first: Int,
  direction: Direction,
  steps: Int,
) -> Bool {
  if direction is :up {
    not @is_over(steps, length - first)
  } else {
    not @is_under(steps, first - length)
  }
}

// Works out a run from its first panel. Gives none if its far end isn't a length.
pub fn Step.run_from(self, first: Length, direction: Direction, count: Count) -> Run? {
  require count > 1
  claim if result is some(run) {
    run.first == first
      and run.count == count
      and not @is_reached_by(run.last - 1, first, direction, count - 1)
  }

  // No panel is shorter than the exact steps make it.
  claim if result is some(run) {
    every index in 0..count { @is_reached_by(run.measured(index), first, direction, index) }
  }

  // It's refused just when the far end is at zero or below, or would be taken up to 100 feet.
  claim (result is none)
    == (@is_reached_by(0, first, direction, count - 1)
      or not @is_reached_by(19199, first, direction, count - 1))

  (below, above) = @bounds(count - 1)
  last = try Length.of(if direction is :up { first + above } else { first - below })
  run = Run { first, last, count }
  prove every index in 0..count {
    @is_reached_by(run.measured(index), first, direction, index)
  } by {
    reaches_every_step(self, first, direction, last, count - 1, run.measured(index), index)
  }

  run
}

// A straight line that reaches the last exact step reaches those on the way.
proof fn reaches_every_step(
  step: Step,
  first: Int,
  direction: Direction,
  last: Int,
  steps: Int,
  length: Int,
  index: Int,
) {
  require steps > 0 and index >= 0 and (length - first) * steps >= (last - first) * index
  require step.is_reached_by(last, first, direction, steps)
  claim step.is_reached_by(length, first, direction, index)

  if direction is :up {
    in_proportion(steps, last - first, index, length - first, step.top(), step.bottom())
  } else if length < first {
    in_proportion(first - last, steps, first - length, index, step.bottom(), step.top())
  }
}

// If b / a is at least √(top / bottom), then so is any d / c that's no smaller.
proof fn in_proportion(a: Int, b: Int, c: Int, d: Int, top: Int, bottom: Int) {
  require a > 0 and b >= 0 and c >= 0 and bottom >= 0 and b * c <= d * a
  require a * a * top <= b * b * bottom
  claim d >= 0 and c * c * top <= d * d * bottom
}

// Writes one step to the nearest sixteenth.
pub fn Step.label(self) -> Text {
  (below, above) = @bounds(1)
  if below == above { inches(below) } else { "about {inches((@bounds(2).0 + 1) / 2)}" }
}
