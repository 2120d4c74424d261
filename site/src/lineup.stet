// Judges a face that has "ok"s. A tooth that's been confirmed is still a break in the outline, so
// the plain search in doubts.stet would blame it for a misheard neighbor, and its "ok" would then
// hide that one. So each such tooth is put in line first, and the search is run on that outline.
import ./doubts { Doubt, is_break, tolerance }

// Gives the doubts that are still open. `lengths` are those of one face, in laying order.
pub fn unsettled(lengths: [Int], confirmed: [Doubt]) -> List<Doubt> {
  claim if confirmed.is_empty() { result == doubts.find(lengths) }

  // A query never quotes a length that nobody called, or comes back after its own "ok".
  claim every doubt in result { doubt.is_true_of(lengths) and not confirmed.has(doubt) }

  teeth = confirmed.filter_map(doubt => place_of_tooth(doubt, lengths))
  doubts.find(lined_up(lengths, teeth))
    .map(doubt => as_called(doubt, lengths))
    .filter(doubt => not confirmed.has(doubt))
}

// Gives a tooth's place, if the panel that's there still has its length.
fn place_of_tooth(doubt: Doubt, lengths: [Int]) -> Int? {
  :tooth(place, measured) = doubt else return none
  if lengths.get(place) == measured { place } else { none }
}

// Gives the same doubt, with the lengths that were called in place of any that were put in line.
fn as_called(doubt: Doubt, lengths: [Int]) -> Doubt {
  match doubt {
    :tooth(at, _) => :tooth(at, lengths[at])
    :jump(at, _, _) => :jump(at, lengths[at], lengths[at + 1])
  }
}

// A straight piece of the outline, from the panel `place` to the next that has no "ok". It changes
// by `step` for each panel, and can be carried on past either end.
data Segment { place: Int, length: Int, step: Int }

fn Segment.length_at(self, place: Int) -> Int { @length + (place - @place) * @step }

// Gives the lengths with each of `teeth` put on one of the segments that join the other panels.
fn lined_up(lengths: [Int], teeth: [Int]) -> List<Int> {
  others = List.filled_by(lengths.size, place => place).filter(place => not teeth.has(place))
  if teeth.is_empty() or others.size < 2 { return lengths }

  segments = List.filled_by(others.size - 1, i => {
    (from, to) = (others[i], others[i + 1])
    step = (lengths[to] - lengths[from]) / (to - from)
    Segment { place: from, length: lengths[from], step }
  })

  var outline: List<Int> = copy lengths
  for place in teeth {
    outline[place] = length_in_line(segments, place, lengths[place])
  }

  outline
}

fn length_in_line(segments: [Segment], place: Int, measured: Int) -> Int {
  // This is the last segment to start before the tooth, or -1 if none does.
  own_index = segments.partition_point(segment => segment.place < place) - 1

  // Where the roof really changes height at the tooth, it goes with the side that it's nearer to.
  if breaks_between_sound_sides(segments.map(segment => segment.step), own_index) {
    left = segments[own_index - 1].length_at(place)
    right = segments[own_index + 1].length_at(place)
    return if (right - measured).abs() < (left - measured).abs() { right } else { left }
  }

  // A misheard panel tilts one of the nearest three segments up and one down, so the middle one is
  // sound. Of two, the flatter is likelier to be.
  start = max(0, min(own_index - 1, segments.size - 3))
  nearest = segments[start..min(start + 3, segments.size)]
  sound = if nearest.size == 3 {
    nearest.sorted_by(segment => segment.step)[1]
  } else {
    nearest.sorted_by(segment => segment.step.abs())[0]
  }

  sound.length_at(place)
}

// Whether the outline breaks at one segment, and the segments on both sides of it can be trusted.
// A misheard neighbor makes a break too, but it also tilts the segment on its far side, which then
// has a step like no other. So each side's step has to be matched by a second one nearby.
fn breaks_between_sound_sides(steps: [Int], index: Int) -> Bool {
  if not (0 < index < steps.size - 1 and is_break(steps, index)) { return false }

  // This takes in both sides, and the segment beyond each, which is the likeliest to match it.
  nearby = steps[max(0, index - 2)..=min(index + 2, steps.size - 1)]
  [steps[index - 1], steps[index + 1]].all(side => {
    nearby.count(step => (step - side).abs() <= tolerance) > 1
  })
}
