import ./length { foot }

fn in_feet(lengths: [Int]) -> List<Doubt> { find(lengths.map(feet => feet * foot)) }

test "the usual shapes of a roof raise no doubt" {
  expect in_feet([]) == []
  expect in_feet([4, 9]) == []
  expect in_feet([9, 9, 9, 9]) == []
  expect in_feet([3, 5, 7, 9, 7, 5, 3]) == []
  expect in_feet([3, 5, 7, 8, 8, 8, 7, 5, 3]) == []
  expect in_feet([9, 9, 7, 5, 3, 3, 5, 7, 9, 9]) == []
}

test "one panel that's out of line is named, on the level or on a hip" {
  expect in_feet([16, 16, 13, 16, 16]) == [:tooth(2, 13 * foot)]
  expect in_feet([16, 60, 16]) == [:tooth(1, 60 * foot)]
  expect in_feet([3, 5, 6, 9, 11, 13]) == [:tooth(2, 6 * foot)]
}

test "a panel that's out of line at either end of a face is named" {
  expect in_feet([13, 16, 16, 16]) == [:tooth(0, 13 * foot)]
  expect in_feet([16, 16, 16, 13]) == [:tooth(3, 13 * foot)]
}

test "a panel that's out of line just past a corner is named, and its neighbors aren't" {
  expect in_feet([3, 5, 7, 9, 9, 7, 15, 3]) == [:tooth(6, 15 * foot)]
}

test "wherever one panel is badly misheard, it's queried, and no other is said to stick out" {
  (up, level, down) = (each(0, 3, 4, 6), each(1, 3, 5), each(0, 3, 4, 6))
  roof = List.filled_by(up + level + down, i => 30 - 2 * max(0, max(up - i, i + 1 - up - level)))
  if roof.size < 3 { return }
  for place in 0..roof.size {
    for error in [-10, -5, -3, 3, 5, 10] {
      found = in_feet(roof[..place] + [roof[place] + error] + roof[place + 1..])
      expect found.any(doubt => doubt.covers(place))
      expect found.all(doubt => doubt.covers(place) or doubt is :jump(_, _, _))
    }
  }
}

test "a run that doesn't meet its neighbor is a jump" {
  expect in_feet([9, 11, 13, 16, 16, 16]) == [:jump(2, 13 * foot, 16 * foot)]
}

test "two inches out of line passes, and any more doesn't" {
  expect find([900, 900, 932, 900, 900]) == []
  expect find([900, 900, 933, 900, 900]) == [:tooth(2, 933)]
}

test "on any face at all, no panel has two queries" (feet: List<u8>) {
  found = in_feet(feet.map(it => 1 + Int(it) % 8))
  for place in 0..feet.size { expect found.count(doubt => doubt.covers(place)) <= 1 }
}
