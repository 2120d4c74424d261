// A run is what one line of the pad says. This file works out the length to cut for each of its
// panels, and is the only place where the overhang is added.
import json { Json }
import ./length { Length, Overhang, inch, inches }

pub const max_count = 200

pub type Count = Int where 1 <= it <= max_count

// The panels step evenly from `first` to `last`, which are equal if they're all the same length.
// `is_valley` only changes how they're drawn.
pub data Run { first: Length, last: Length, count: Count = 1, is_valley: Bool = false }
  where count > 1 or first == last

Run is Json

// How finely the supplier cuts. `step` is in sixteenths of an inch.
pub table Rounding | label: Str | step: Int {
  eighth           | `1/8"`     | 2
  quarter          | `1/4"`     | 4
  half             | `1/2"`     | 8
  whole            | `1"`       | 16
}

Rounding is Json

// The step that the foreman picks, and that the supplier is told of, is the one that's used.
claim every rounding: Rounding { rounding.label == inches(rounding.step) }

// Whether a length reaches the straight line from the run's first length to its last, at the panel
// `index`. Both sides are multiplied by the number of steps, so nothing here is rounded.
pub spec fn reaches(length: Int, run: Run, index: Int) -> Bool {
  steps = run.count - 1
  if steps == 0 { return length >= run.first }
  length * steps >= run.first * (steps - index) + run.last * index
}

// Whether `measured` is the first sixteenth that reaches that line.
pub spec fn is_right_measure(measured: Int, run: Run, index: Int) -> Bool {
  reaches(measured, run, index) and not reaches(measured - 1, run, index)
}

// Whether `cut` is the shortest length on offer that covers the roof and one overhang.
pub spec fn is_right_cut(
  cut: Int,
  run: Run,
  index: Int,
  overhang: Int,
  rounding: Rounding,
) -> Bool {
  cut % rounding.step == 0
    and reaches(cut - overhang, run, index)
    and not reaches(cut - rounding.step - overhang, run, index)
}

// Gives the length on the roof of one panel. A step that falls between two sixteenths goes up.
pub fn Run.measured(self, index: Int) -> Length {
  require 0 <= index < @count
  claim is_right_measure(result, self, index)
  claim min(@first, @last) <= result <= max(@first, @last)
  claim if index == 0 { result == @first }
  claim if index == @count - 1 { result == @last }

  if @count == 1 { return @first }
  @first + ((@last - @first) * index).ceil_div(@count - 1)
}

pub fn Run.cut(self, index: Int, overhang: Overhang, rounding: Rounding) -> Int {
  require 0 <= index < @count
  claim is_right_cut(result, self, index, overhang, rounding)

  // A panel that comes up short is scrap, and one that's an inch over has to be trimmed.
  claim 0 <= result - @measured(index) - overhang < inch

  (@measured(index) + overhang).ceil_div(rounding.step) * rounding.step
}

// Writes how far each panel is from the next, to the nearest sixteenth.
pub fn Run.step_label(self) -> Text {
  require @count > 1

  (difference, steps) = ((@last - @first).abs(), @count - 1)
  about = if difference % steps == 0 { "" } else { "about " }
  "{about}{inches((difference + steps / 2) / steps)}"
}
