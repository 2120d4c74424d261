// Gives near lengths one cut, so that they share a line of the order.
import ./job { Job, Panel }
import ./length { Within }

// Whether these are the same panels, and no cut has shrunk, or grown by more than the distance.
pub spec fn is_lengthened(before: [Panel], after: [Panel], distance: Int) -> Bool {
  after.size == before.size and every place, panel in after {
    panel == Panel { ..before[place], cut: panel.cut }
      and 0 <= panel.cut - before[place].cut <= distance
  }
}

// Gives each face's panels with the cuts of the lines that they share. That's always a line's
// longest, however many of its panels have another: each cut is the shortest that covers its panel,
// so any other choice would leave a panel short.
pub fn combined(faces: [List<Panel>], distance: Within) -> List<List<Panel>> {
  spec before = faces.flat_map(face => face)
  spec after = result.flat_map(face => face)
  claim result.size == faces.size
  claim every face, panels in result { is_lengthened(faces[face], panels, distance) }
  claim every panel in after {
    any unchanged in before { unchanged.cut == panel.cut and after.has(unchanged) }
  }

  claim every a in after {
    every b in after { a.cut <= b.cut or a.cut - b.cut > distance }
  }

  panels = faces.flat_map(face => face)
  starts = line_starts(panels.map(panel => panel.cut), distance)
  shared = faces.map(face => face.map(panel => on_its_line(panel, starts)))

  // A panel whose cut starts a line stays as it was, and every panel ends up at such a cut.
  spec moved = shared.flat_map(face => face)
  prove every panel in panels {
    if starts.get(panel.cut) == panel.cut { moved.has(panel) }
  }

  prove every panel in moved { starts.get(panel.cut) == panel.cut }
  shared
}

// A panel can never take another's shorter cut, so a line has no choice but its longest.
pub proof fn shorter_cut_falls_short(job: Job, panel: Panel, other: Panel) {
  require job.calls_for(panel) and job.calls_for(other) and other.cut < panel.cut
  claim other.cut < panel.measured + job.overhang
}

fn on_its_line(panel: Panel, starts: Map<Int, Int>) -> Panel {
  Panel { ..panel, cut: starts.get(panel.cut) else panic("every cut is on a line") }
}

// Gives, for each cut, the one that its line starts at.
fn line_starts(cuts: [Int], distance: Within) -> Map<Int, Int> {
  claim every cut in cuts { result.has(cut) }
  claim every cut, start in result {
    0 <= start - cut <= distance and cuts.has(start) and result.get(start) == start
  }

  claim every _, a in result {
    every _, b in result { a <= b or a - b > distance }
  }

  longest_first = cuts.sorted_by(cut => -cut)
  var starts = Map<Int, Int>()
  var start = longest_first.first() else return starts
  for at, cut in longest_first {
    invariant every done in longest_first[..at] { starts.has(done) }
    invariant cuts.has(start)
    invariant if at == 0 { start == longest_first[0] } else { starts.get(start) == start }
    invariant every done, its in starts {
      at > 0 and done >= longest_first[at - 1] and (its == start or done > start)
    }

    invariant every done, its in starts {
      0 <= its - done <= distance and cuts.has(its) and starts.get(its) == its
    }

    invariant every _, a in starts {
      every _, b in starts { a <= b or a - b > distance }
    }

    if start - cut > distance { start = cut }
    starts[cut] = start
  }

  starts
}
