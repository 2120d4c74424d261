// Finds the bad teeth. A roof's outline is made of straight lines that meet, so the step from one
// panel to the next lies between the steps on either side of it, even at a corner. Where it
// doesn't, someone should call the number again.
import json { Json }
import ./length { inch }

// Roofs are out of square, and tapes sag.
const tolerance = 2 * inch

// A break in the outline, which begins at the panel `place`. A tooth is one panel that's out of
// line, and a jump is between two panels, either of which may be wrong.
pub type Doubt = tooth(place: Int, measured: Int) | jump(place: Int, left: Int, right: Int)
Doubt is Json

pub fn Doubt.covers(self, place: Int) -> Bool {
  match self {
    :tooth(at, _) => place == at
    :jump(at, _, _) => at <= place <= at + 1
  }
}

// `lengths` are those of one face, in laying order.
pub fn find(lengths: [Int]) -> List<Doubt> {
  // Any two panels make a straight line.
  if lengths.size < 3 { return [] }

  steps = List.filled_by(lengths.size - 1, seam => lengths[seam + 1] - lengths[seam])
  var found = List<Doubt>()
  for seam in 0..steps.size {
    if not is_break(steps, seam) { continue }
    if found.last() is some(latest) and latest.covers(seam) { continue }
    found.push(match odd_panel(steps, seam) {
      some(place) => :tooth(place, lengths[place])
      none => :jump(seam, lengths[seam], lengths[seam + 1])
    })
  }

  found
}

fn is_break(steps: [Int], seam: Int) -> Bool {
  nearby = nearby_steps(steps, seam)
  nearby.all(other => steps[seam] > other + tolerance)
    or nearby.all(other => steps[seam] < other - tolerance)
}

// A seam at the end of a face is compared with the next two in, and may also level off.
fn nearby_steps(steps: [Int], seam: Int) -> List<Int> {
  last = steps.size - 1
  if seam == 0 { return [0, steps[1], steps[min(2, last)]] }
  if seam == last { return [0, steps[last - 1], steps[max(0, last - 2)]] }
  [steps[seam - 1], steps[seam + 1]]
}

// A break is one panel's fault if the outline comes straight back, or if that panel is at an end.
fn odd_panel(steps: [Int], seam: Int) -> Int? {
  if seam == steps.size - 1 or is_break(steps, seam + 1) { return seam + 1 }
  if seam == 0 { 0 } else { none }
}
