// Finds the bad teeth. A roof's outline is made of straight lines that meet, so the step from one
// panel to the next lies between the steps on either side of it, even at a corner. Where it
// doesn't, someone should call the number again. This search knows nothing of "ok"s, which are
// lineup.stet's job.
//
// Seam n is between the panels n and n + 1, and `steps[n]` is how much longer the second one is.
import json { Json }
import ./length { inch }

// Roofs are out of square, and tapes sag.
pub const tolerance = 2 * inch

// A break in the outline, which begins at the panel `place`. A tooth is one panel that's out of
// line, and a jump is between two panels, either of which may be wrong.
pub type Doubt = tooth(place: Int, measured: Int) | jump(place: Int, left: Int, right: Int)
Doubt is Json

pub fn Doubt.covers(self, place: Int) -> Bool {
  match self {
    :tooth(at, _) => place == at
    :jump(at, _, _) => at <= place <= at + 1
  }
}

fn Doubt.last_place(self) -> Int {
  match self {
    :tooth(at, _) => at
    :jump(at, _, _) => at + 1
  }
}

pub spec fn Doubt.is_true_of(self, lengths: [Int]) -> Bool {
  match self {
    :tooth(at, measured) => lengths.get(at) == measured
    :jump(at, left, right) => lengths.get(at) == left and lengths.get(at + 1) == right
  }
}

// `lengths` are those of one face, in laying order.
pub fn find(lengths: [Int]) -> List<Doubt> {
  claim every doubt in result { doubt.is_true_of(lengths) }

  // Any two panels make a straight line.
  if lengths.size < 3 { return [] }

  steps = List.filled_by(lengths.size - 1, seam => lengths[seam + 1] - lengths[seam])
  var found = List<Doubt>()
  for seam in 0..steps.size {
    if not is_break(steps, seam) { continue }

    // A tooth breaks the seams on both its sides, and one query covers them.
    if found.last() is some(latest) and seam <= latest.last_place() { continue }
    found.push(match suspects(steps, seam) {
      [place] => :tooth(place, lengths[place])
      [left, right] => :jump(left, lengths[left], lengths[right])
      else => panic("a break has one suspect or two")
    })
  }

  found
}

// Whether a seam's step is clearly outside those on either side of it.
pub fn is_break(steps: [Int], seam: Int) -> Bool {
  nearby = nearby_steps(steps, seam)
  nearby.all(other => steps[seam] > other + tolerance)
    or nearby.all(other => steps[seam] < other - tolerance)
}

// A seam at the end of a face is compared with the next two in, and may also level off.
fn nearby_steps(steps: [Int], seam: Int) -> List<Int> {
  last = steps.size - 1
  if seam == 0 { return [0, steps[1], steps[min(2, last)]] }
  if seam == last { return [0, steps[last - 1], steps[max(0, last - 2)]] }
  [steps[seam - 1], steps[seam + 1]]
}

// Gives the panel that a break is blamed on, or two neighbors if it could be either. It's one
// panel's fault if the outline comes straight back, or if that panel is at an end.
fn suspects(steps: [Int], seam: Int) -> List<Int> {
  if seam == steps.size - 1 { return [seam + 1] }
  if not is_break(steps, seam + 1) {
    return if seam == 0 { [0] } else { [seam, seam + 1] }
  }

  // Two seams in a row are broken, which is usually the fault of the panel between them. But near a
  // corner a bad tooth can make its neighbor look like one too, so all three panels are tried.
  middle = seam + 1
  match [middle - 1, middle, middle + 1].filter(place => mending_clears(steps, place, seam)) {
    [only] => [only]
    [left, right] if right == left + 1 => [left, right]
    // The trial can't tell if it picks none, all three, or the outer two, which no one query could
    // name. So the usual suspect stands.
    else => [middle]
  }
}

// Whether mending one panel would clear the breaks at `seam` and the next, and leave none just
// after them. `place` is one of the three panels at those two seams.
fn mending_clears(steps: [Int], place: Int, seam: Int) -> Bool {
  // The last of the three has seam + 2 on its far side. Changing that step can break the seam after
  // it too, so that's the last one to be judged.
  last_judged = min(seam + 3, steps.size - 1)

  // A seam is judged by the one on each side, so no more of a long face has to be copied.
  (first, last) = (max(0, seam - 1), min(last_judged + 1, steps.size - 1))
  var mended: List<Int> = copy steps[first..=last]
  mend(edit mended, place - first)

  for judged in seam..=last_judged {
    if is_break(mended, judged - first) { return false }
  }

  true
}

// Puts a panel midway between its neighbors, or level with its only one.
fn mend(edit steps: List<Int>, place: Int) {
  if place == 0 or place == steps.size {
    steps[max(0, place - 1)] = 0
  } else {
    steps[place - 1..=place].fill((steps[place - 1] + steps[place]) / 2)
  }
}
