import ./job { Face, Job }
import ./length { Overhang, feet_and_inches, foot }
import ./order { Order }
import ./order_text
import ./run { Rounding, Run }
import ./shorthand

fn ordered(calls: [Str], within: Within?) -> List<Text> {
  faces = calls.map(called => Face { runs: shorthand.read_runs(called) })
  lines = order_text.lines(Order(Job { faces, within }))
  lines.map(line => "{line.quantity} @ {feet_and_inches(line.cut)} ({line.marks})")
}

test "a line reaches just the distance from its longest cut, and never by a chain" {
  calls = ["12 x4, 11 11 1/2 x3, 11 11 x2, 11 10 1/2"]
  expect ordered(calls, 16) == [`9 @ 12' 1 1/2" (A1-A9)`, `1 @ 12' 0" (A10)`]
  expect ordered(calls, each(8, 15)) == [`7 @ 12' 1 1/2" (A1-A7)`, `3 @ 12' 0 1/2" (A8-A10)`]
  expect ordered(calls, 7) == ordered(calls, none)
}

test "a shared line's marks are in laying order, across faces" {
  expect ordered(["9 0, 9 0 1/2, 9 0, 5 0", "9 0 1/2, 9 0"], 8)
    == [`5 @ 9' 2" (A1-A3, B1-B2)`, `1 @ 5' 1 1/2" (A4)`]
}

test "a shorter majority never cuts the longest panel short" {
  expect ordered(["16 3 1/2 x8", "16 4"], 8) == [`9 @ 16' 5 1/2" (A1-A8, B1)`]
}

expect Order(Job { within: 8 }).groups.is_empty()

// This follows the ticket's words. Of a line's lengths that leave none of its panels short, it
// picks the one that most of them have already, or the longer on a tie.
fn slow_lines(job: Job) -> List<List<Panel>> {
  var left = List<Panel>(), lines = List<List<Panel>>()
  for face in 0..job.faces.size { left += job.panels(face) }
  while left.map(panel => panel.cut).max() is some(longest) {
    line = left.filter(panel => longest - panel.cut <= (job.within else 0))
    left.retain(panel => not line.has(panel))
    lengths = line.map(panel => panel.cut)
    safe = lengths.filter(cut => line.all(panel => cut >= panel.measured + job.overhang))
    picked = safe.max_by(cut => (lengths.count(it => it == cut), cut)) else panic("one is safe")
    lines.push(line.map(panel => Panel { ..panel, cut: picked }))
  }

  lines
}

// The ends are within four inches of each other, so that many cuts are near.
data Crowded { face: u8, first: u8, last: u8, count: u8 }

test "the order and the laying plan match a slow model, with it on or off" (
  called: List<Crowded>,
  overhang: Overhang,
  rounding: Rounding,
  within: Within?,
) {
  var job = Job { overhang, rounding, within, faces: [Face {}, Face {}, Face {}] }
  for it in called {
    (first, last) = (9 * foot + Int(it.first) % 64, 9 * foot + Int(it.last) % 64)
    count = 1 + Int(it.count) % 5
    job.faces[it.face % 3].runs.push(Run {
      first,
      last: if count == 1 { first } else { last },
      count,
    })
  }

  (order, lines) = (Order(job), slow_lines(job))
  expect order.groups.map(group => group.panels) == lines
  expect order.sketches.flat_map(face => face)
    == lines.flat_map(line => line).sorted_by(panel => (panel.face, panel.place))
}
