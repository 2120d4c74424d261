import ./job { Face, Job }
import ./length { foot }
import ./run { Run }

// Gives a face's open queries, when the panels at `ok_places` stuck out and have had their "ok".
fn after_ok(lengths: [Int], ok_places: [Int]) -> List<Doubt> {
  runs = lengths.map(length => Run { first: length, last: length })
  confirmed = ok_places.map(place => Doubt.tooth(place, lengths[place]))
  Job { faces: [Face { runs, confirmed }] }.doubts(0)
}

fn with_error(lengths: [Int], place: Int, error: Int) -> List<Int> {
  lengths[..place] + [lengths[place] + error] + lengths[place + 1..]
}

type Slope = Int where -2 * foot <= it <= 2 * foot
type Error = Int where -30 * foot <= it <= 30 * foot

test "on a straight face, an ok leaves just the queries that there'd be with that panel in line" (
  slope: Slope,
  depth: Error,
  error: Error,
) {
  for size in 5..=9 {
    line = List.filled_by(size, place => 50 * foot + place * slope)
    for notch in 0..size {
      for misheard in 0..size {
        if misheard == notch { continue }
        in_line = with_error(line, misheard, error)
        found = after_ok(with_error(in_line, notch, depth), [notch])
        for place in 0..size {
          if place == notch { continue }
          expect found.any(it => it.covers(place))
            == doubts.find(in_line).any(it => it.covers(place))
        }
      }
    }
  }
}

test "on a roof with corners, a badly misheard panel is queried, whichever other has an ok" {
  (up, level, down) = (each(0, 4, 7), each(1, 3, 9), each(0, 4, 7))
  roof = List.filled_by(up + level + down, i => 50 - 2 * max(0, max(up - i, i + 1 - up - level)))
  if roof.size < 5 { return }
  for notch in 0..roof.size {
    // Near a corner it isn't clear what's in line, so the query may fall on the next panel.
    is_near_corner =
      (up > 0 and (notch - up).abs() <= 3) or (down > 0 and (notch + 1 - up - level).abs() <= 3)
    reach: List<Int> = if is_near_corner { [-1, 0, 1] } else { [0] }
    for depth in [-3, 3] {
      notched = with_error(roof, notch, depth).map(feet => feet * foot)
      for place in 0..roof.size {
        if place == notch { continue }
        for error in [-30, -10, 10, 44] {
          found = after_ok(with_error(notched, place, error * foot), [notch])
          expect found.any(doubt => reach.any(offset => doubt.covers(place + offset)))
        }
      }
    }
  }
}

test "an ok leaves no query on a hip roof that's otherwise right, even at a corner" {
  roof = [3, 5, 7, 9, 11, 11, 11, 11, 9, 7, 5, 3].map(feet => feet * foot)
  notch = each(0..roof.size)
  expect after_ok(with_error(roof, notch, each(-1, 4) * foot), [notch]) == []
}

test "several oks hide nothing beside them, even if there's little else to go by" {
  (short, level, long) = (13 * foot, 16 * foot, 60 * foot)
  expect after_ok([level, level, level, level, short, short + 99, long], [4, 5])
    == [:tooth(6, long)]
  expect after_ok([level, level, short, long], [2]) == [:tooth(3, long)]
  expect after_ok([level, short, long], [0, 1, 2]) == []
}
