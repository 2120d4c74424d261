// Gives near lengths one cut, so that they share a line of the order.
import ./job { Panel }
import ./length { Within }

// Gives each face's panels with the cuts of the lines that they share. That's always a line's
// longest, however many of its panels have another: each cut is the shortest that covers its panel,
// so any other choice would leave a panel short.
pub fn combined(faces: [List<Panel>], distance: Within) -> List<List<Panel>> {
  starts = line_starts(faces.flat_map(face => face).map(panel => panel.cut), distance)
  faces.map(face => face.map(panel => Panel { ..panel, cut: start_of(starts, panel.cut) }))
}

fn start_of(starts: Map<Int, Int>, cut: Int) -> Int {
  starts.get(cut) else panic("every cut is on a line")
}

// Gives, for each cut, the one that its line starts at.
fn line_starts(cuts: [Int], distance: Within) -> Map<Int, Int> {
  longest_first = cuts.sorted_by(cut => -cut)
  var starts = Map<Int, Int>()
  var start = longest_first.first() else return starts
  for cut in longest_first {
    if start - cut > distance { start = cut }
    starts[cut] = start
  }

  starts
}
