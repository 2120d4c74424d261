// Finds the bad teeth. A roof's outline is made of straight lines that meet, so the step from one
// panel to the next lies between the steps on either side of it, even at a corner. Where it
// doesn't, someone should call the number again.
import json { Json }
import ./length { inch }

// Roofs are out of square, and tapes sag.
const tolerance = 2 * inch

// A break in the outline, which begins at the panel `place`. A tooth is one panel that's out of
// line, and a jump is between two panels, either of which may be wrong.
pub type Doubt = tooth(place: Int, measured: Int) | jump(place: Int, left: Int, right: Int)
Doubt is Json

pub fn Doubt.covers(self, place: Int) -> Bool {
  match self {
    :tooth(at, _) => place == at
    :jump(at, _, _) => at <= place <= at + 1
  }
}

fn Doubt.last_place(self) -> Int {
  match self {
    :tooth(at, _) => at
    :jump(at, _, _) => at + 1
  }
}

spec fn Doubt.is_true_of(self, lengths: [Int]) -> Bool {
  match self {
    :tooth(at, measured) => lengths.get(at) == measured
    :jump(at, left, right) => lengths.get(at) == left and lengths.get(at + 1) == right
  }
}

// Gives the same doubt, with the lengths that these have at its places.
fn Doubt.about(self, lengths: [Int]) -> Doubt {
  match self {
    :tooth(at, _) => :tooth(at, lengths[at])
    :jump(at, _, _) => :jump(at, lengths[at], lengths[at + 1])
  }
}

// Gives the doubts that are still open. `lengths` are those of one face, in laying order. Once a
// tooth is confirmed, the other panels are judged as though it stood in line, or it would take the
// blame for them.
pub fn unsettled(lengths: [Int], confirmed: [Doubt]) -> List<Doubt> {
  claim if confirmed.is_empty() { result == find(lengths) }

  // A query never quotes a length that nobody called, or comes back after its own "ok".
  claim every doubt in result { doubt.is_true_of(lengths) and not confirmed.has(doubt) }

  teeth = confirmed.filter_map(doubt => doubt.tooth_in(lengths))
  find(lined_up(lengths, teeth))
    .map(doubt => doubt.about(lengths))
    .filter(doubt => not confirmed.has(doubt))
}

// Gives a tooth's place, if the panel that's there still has its length.
fn Doubt.tooth_in(self, lengths: [Int]) -> Int? {
  :tooth(place, measured) = self else return none
  if lengths.get(place) == measured { place } else { none }
}

// A straight piece of the outline, which goes on from one panel by `step` for each that follows.
data Line { place: Int, length: Int, step: Int }

fn Line.length_at(self, place: Int) -> Int { @length + (place - @place) * @step }

// Gives the lengths with each of `teeth` put on one of the lines that join the other panels.
fn lined_up(lengths: [Int], teeth: [Int]) -> List<Int> {
  others = List.filled_by(lengths.size, place => place).filter(place => not teeth.has(place))
  if teeth.is_empty() or others.size < 2 { return lengths }

  lines = List.filled_by(others.size - 1, i => {
    (from, to) = (others[i], others[i + 1])
    Line { place: from, length: lengths[from], step: (lengths[to] - lengths[from]) / (to - from) }
  })

  var outline: List<Int> = copy lengths
  for place in teeth { outline[place] = in_line(lines, place, lengths[place]) }
  outline
}

fn in_line(lines: [Line], place: Int, measured: Int) -> Int {
  across = lines.partition_point(line => line.place < place) - 1
  if is_jump(lines.map(line => line.step), across) {
    (left, right) = (lines[across - 1].length_at(place), lines[across + 1].length_at(place))
    return if (right - measured).abs() < (left - measured).abs() { right } else { left }
  }

  // A misheard panel tilts one of the nearest three lines up and one down, so the middle one is
  // sound. Of two, the flatter is likelier to be.
  start = max(0, min(across - 1, lines.size - 3))
  nearest = lines[start..min(start + 3, lines.size)]
  sound = if nearest.size == 3 {
    nearest.sorted_by(line => line.step)[1]
  } else {
    nearest.sorted_by(line => line.step.abs())[0]
  }

  sound.length_at(place)
}

// Whether the outline breaks here and nowhere beside it, so that the lines on both sides are sound.
fn is_jump(steps: [Int], seam: Int) -> Bool {
  if not (0 < seam < steps.size - 1 and is_break(steps, seam)) { return false }
  around = steps[max(0, seam - 2)..min(seam + 3, steps.size)]
  [steps[seam - 1], steps[seam + 1]].all(side => {
    around.count(step => (step - side).abs() <= tolerance) > 1
  })
}

fn find(lengths: [Int]) -> List<Doubt> {
  claim every doubt in result { doubt.is_true_of(lengths) }

  // Any two panels make a straight line.
  if lengths.size < 3 { return [] }

  steps = List.filled_by(lengths.size - 1, seam => lengths[seam + 1] - lengths[seam])
  var found = List<Doubt>()
  for seam in 0..steps.size {
    if not is_break(steps, seam) { continue }
    if found.last() is some(latest) and seam <= latest.last_place() { continue }
    found.push(match suspects(steps, seam) {
      [place] => :tooth(place, lengths[place])
      [left, right] => :jump(left, lengths[left], lengths[right])
      else => panic("a break has one suspect or two")
    })
  }

  found
}

fn is_break(steps: [Int], seam: Int) -> Bool {
  nearby = nearby_steps(steps, seam)
  nearby.all(other => steps[seam] > other + tolerance)
    or nearby.all(other => steps[seam] < other - tolerance)
}

// A seam at the end of a face is compared with the next two in, and may also level off.
fn nearby_steps(steps: [Int], seam: Int) -> List<Int> {
  last = steps.size - 1
  if seam == 0 { return [0, steps[1], steps[min(2, last)]] }
  if seam == last { return [0, steps[last - 1], steps[max(0, last - 2)]] }
  [steps[seam - 1], steps[seam + 1]]
}

// Gives the panel that a break is blamed on, or two neighbors if it could be either. It's one
// panel's fault if the outline comes straight back, or if that panel is at an end.
fn suspects(steps: [Int], seam: Int) -> List<Int> {
  if seam == steps.size - 1 { return [seam + 1] }
  if not is_break(steps, seam + 1) {
    return if seam == 0 { [0] } else { [seam, seam + 1] }
  }

  // Near a corner, a bad tooth can make its neighbor look like one too.
  start = max(0, seam - 1)
  around = steps[start..min(seam + 5, steps.size)]
  likely = [seam, seam + 1, seam + 2].filter(place => explains(around, place - start, seam - start))
  if likely.size == 1 or (likely.size == 2 and likely.has(seam + 1)) { likely } else { [seam + 1] }
}

// Whether putting one panel in line with its neighbors would mend the breaks that begin at `seam`.
fn explains(steps: [Int], place: Int, seam: Int) -> Bool {
  var mended: List<Int> = copy steps
  if place == 0 or place == steps.size {
    mended[max(0, place - 1)] = 0
  } else {
    mended[place - 1..=place].fill((steps[place - 1] + steps[place]) / 2)
  }

  for near in seam..min(seam + 4, steps.size) {
    if is_break(mended, near) { return false }
  }

  true
}
