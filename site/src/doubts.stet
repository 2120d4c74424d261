// Finds the bad teeth. A roof's outline is made of straight lines that meet, so the step from one
// panel to the next lies between the steps on either side of it, even at a corner. Where it
// doesn't, someone should call the number again.
import json { Json }
import ./length { inch }

// Roofs are out of square, and tapes sag.
const tolerance = 2 * inch

// A break in the outline, which begins at the panel `place`. A tooth is one panel that's out of
// line, and a jump is between two panels, either of which may be wrong.
pub type Doubt = tooth(place: Int, measured: Int) | jump(place: Int, left: Int, right: Int)
Doubt is Json

pub fn Doubt.covers(self, place: Int) -> Bool {
  match self {
    :tooth(at, _) => place == at
    :jump(at, _, _) => at <= place <= at + 1
  }
}

fn Doubt.last_place(self) -> Int {
  match self {
    :tooth(at, _) => at
    :jump(at, _, _) => at + 1
  }
}

// `lengths` are those of one face, in laying order.
pub fn find(lengths: [Int]) -> List<Doubt> {
  // Any two panels make a straight line.
  if lengths.size < 3 { return [] }

  steps = List.filled_by(lengths.size - 1, seam => lengths[seam + 1] - lengths[seam])
  var found = List<Doubt>()
  for seam in 0..steps.size {
    if not is_break(steps, seam) { continue }
    if found.last() is some(latest) and seam <= latest.last_place() { continue }
    found.push(match suspects(steps, seam) {
      [place] => :tooth(place, lengths[place])
      [left, right] => :jump(left, lengths[left], lengths[right])
      else => panic("a break has one suspect or two")
    })
  }

  found
}

fn is_break(steps: [Int], seam: Int) -> Bool {
  nearby = nearby_steps(steps, seam)
  nearby.all(other => steps[seam] > other + tolerance)
    or nearby.all(other => steps[seam] < other - tolerance)
}

// A seam at the end of a face is compared with the next two in, and may also level off.
fn nearby_steps(steps: [Int], seam: Int) -> List<Int> {
  last = steps.size - 1
  if seam == 0 { return [0, steps[1], steps[min(2, last)]] }
  if seam == last { return [0, steps[last - 1], steps[max(0, last - 2)]] }
  [steps[seam - 1], steps[seam + 1]]
}

// Gives the panel that a break is blamed on, or two neighbors if it could be either. It's one
// panel's fault if the outline comes straight back, or if that panel is at an end.
fn suspects(steps: [Int], seam: Int) -> List<Int> {
  if seam == steps.size - 1 { return [seam + 1] }
  if not is_break(steps, seam + 1) {
    return if seam == 0 { [0] } else { [seam, seam + 1] }
  }

  // Near a corner, a bad tooth can make its neighbor look like one too.
  start = max(0, seam - 1)
  around = steps[start..min(seam + 5, steps.size)]
  likely = [seam, seam + 1, seam + 2].filter(place => explains(around, place - start, seam - start))
  if likely.size == 1 or (likely.size == 2 and likely.has(seam + 1)) { likely } else { [seam + 1] }
}

// Whether putting one panel in line with its neighbors would mend the breaks that begin at `seam`.
fn explains(steps: [Int], place: Int, seam: Int) -> Bool {
  var mended: List<Int> = copy steps
  if place == 0 or place == steps.size {
    mended[max(0, place - 1)] = 0
  } else {
    mended[place - 1..=place].fill((steps[place - 1] + steps[place]) / 2)
  }

  for near in seam..min(seam + 4, steps.size) {
    if is_break(mended, near) { return false }
  }

  true
}
