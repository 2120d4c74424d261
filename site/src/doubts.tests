import ./job { Face, Job }
import ./length { foot }
import ./run { Run }

fn in_feet(lengths: [Int]) -> List<Doubt> { find(lengths.map(feet => feet * foot)) }

test "the usual shapes of a roof raise no doubt" {
  expect in_feet([]) == []
  expect in_feet([4, 9]) == []
  expect in_feet([9, 9, 9, 9]) == []
  expect in_feet([3, 5, 7, 9, 7, 5, 3]) == []
  expect in_feet([3, 5, 7, 8, 8, 8, 7, 5, 3]) == []
  expect in_feet([9, 9, 7, 5, 3, 3, 5, 7, 9, 9]) == []
}

test "one panel that's out of line is named, on the level or on a hip" {
  expect in_feet([16, 16, 13, 16, 16]) == [:tooth(2, 13 * foot)]
  expect in_feet([16, 60, 16]) == [:tooth(1, 60 * foot)]
  expect in_feet([3, 5, 6, 9, 11, 13]) == [:tooth(2, 6 * foot)]
}

test "a panel that's out of line at either end of a face is named" {
  expect in_feet([13, 16, 16, 16]) == [:tooth(0, 13 * foot)]
  expect in_feet([16, 16, 16, 13]) == [:tooth(3, 13 * foot)]
}

test "a panel that's out of line just past a corner is named, and its neighbors aren't" {
  expect in_feet([3, 5, 7, 9, 9, 7, 15, 3]) == [:tooth(6, 15 * foot)]
}

test "wherever one panel is badly misheard, it's queried, and no other is said to stick out" {
  (up, level, down) = (each(0, 3, 4, 6), each(1, 3, 5), each(0, 3, 4, 6))
  roof = List.filled_by(up + level + down, i => 30 - 2 * max(0, max(up - i, i + 1 - up - level)))
  if roof.size < 3 { return }
  for place in 0..roof.size {
    for error in [-10, -5, -3, 3, 5, 10] {
      found = in_feet(roof[..place] + [roof[place] + error] + roof[place + 1..])
      expect found.any(doubt => doubt.covers(place))
      expect found.all(doubt => doubt.covers(place) or doubt is :jump(_, _, _))
    }
  }
}

test "a run that doesn't meet its neighbor is a jump" {
  expect in_feet([9, 11, 13, 16, 16, 16]) == [:jump(2, 13 * foot, 16 * foot)]
}

test "two inches out of line passes, and any more doesn't" {
  expect find([900, 900, 932, 900, 900]) == []
  expect find([900, 900, 933, 900, 900]) == [:tooth(2, 933)]
}

test "on any face at all, no panel has two queries" (feet: List<u8>) {
  found = in_feet(feet.map(it => 1 + Int(it) % 8))
  for place in 0..feet.size { expect found.count(doubt => doubt.covers(place)) <= 1 }
}

// Gives a face's open queries, when the panels at `ok_places` stuck out and have had their "ok".
fn after_ok(lengths: [Int], ok_places: [Int]) -> List<Doubt> {
  runs = lengths.map(length => Run { first: length, last: length })
  confirmed = ok_places.map(place => Doubt.tooth(place, lengths[place]))
  Job { faces: [Face { runs, confirmed }] }.doubts(0)
}

fn with_error(lengths: [Int], place: Int, error: Int) -> List<Int> {
  lengths[..place] + [lengths[place] + error] + lengths[place + 1..]
}

type Slope = Int where -2 * foot <= it <= 2 * foot
type Error = Int where -30 * foot <= it <= 30 * foot

test "on a straight face, an ok leaves just the queries that there'd be with that panel in line" (
  slope: Slope,
  depth: Error,
  error: Error,
) {
  for size in 5..=9 {
    line = List.filled_by(size, place => 50 * foot + place * slope)
    for notch in 0..size {
      for misheard in 0..size {
        if misheard == notch { continue }
        in_line = with_error(line, misheard, error)
        found = after_ok(with_error(in_line, notch, depth), [notch])
        for place in 0..size {
          if place == notch { continue }
          expect found.any(it => it.covers(place)) == find(in_line).any(it => it.covers(place))
        }
      }
    }
  }
}

test "on a roof with corners, a badly misheard panel is queried, whichever other has an ok" {
  (up, level, down) = (each(0, 4, 7), each(1, 3, 9), each(0, 4, 7))
  roof = List.filled_by(up + level + down, i => 50 - 2 * max(0, max(up - i, i + 1 - up - level)))
  if roof.size < 5 { return }
  for notch in 0..roof.size {
    // Near a corner it isn't clear what's in line, so the query may fall on the next panel.
    is_near_corner =
      (up > 0 and (notch - up).abs() <= 3) or (down > 0 and (notch + 1 - up - level).abs() <= 3)
    reach: List<Int> = if is_near_corner { [-1, 0, 1] } else { [0] }
    for depth in [-3, 3] {
      notched = with_error(roof, notch, depth).map(feet => feet * foot)
      for place in 0..roof.size {
        if place == notch { continue }
        for error in [-30, -10, 10, 44] {
          found = after_ok(with_error(notched, place, error * foot), [notch])
          expect found.any(doubt => reach.any(offset => doubt.covers(place + offset)))
        }
      }
    }
  }
}

test "an ok leaves no query on a hip roof that's otherwise right, even at a corner" {
  roof = [3, 5, 7, 9, 11, 11, 11, 11, 9, 7, 5, 3].map(feet => feet * foot)
  notch = each(0..roof.size)
  expect after_ok(with_error(roof, notch, each(-1, 4) * foot), [notch]) == []
}

test "several oks hide nothing beside them, even if there's little else to go by" {
  (short, level, long) = (13 * foot, 16 * foot, 60 * foot)
  expect after_ok([level, level, level, level, short, short + 99, long], [4, 5])
    == [:tooth(6, long)]
  expect after_ok([level, level, short, long], [2]) == [:tooth(3, long)]
  expect after_ok([level, short, long], [0, 1, 2]) == []
}
