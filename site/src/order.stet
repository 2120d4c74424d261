// The sketches and the order sheet both draw from one Order, whose claims keep them in step.
import ./job { Job, Panel }

// All the panels that are cut to one length.
pub data Group { cut: Int, panels: List<Panel> }

// `sketches` has the panels of each face, in laying order.
pub type Order { pub readonly sketches: List<List<Panel>>, pub readonly groups: List<Group> }
  // The groups have precisely the panels that are in the sketches.
  claim is_permutation(@groups.flat_map(group => group.panels), @sketches.flat_map(face => face))
  // Each panel is listed under its own length, and no length is listed with nothing under it.
  claim every group in @groups { group.is_one_length() }
  // The longest come first, and no length is listed twice.
  claim every i in 1..@groups.size { @groups[i - 1].cut > @groups[i].cut }

pub fn Order.new(job: Job) -> Order {
  claim result.sketches.size == job.faces.size
  claim every face, panels in result.sketches { panels == job.panels(face) }

  sketches = List.filled_by(job.faces.size, face => job.panels(face))
  longest_first = sketches.flat_map(face => face).sorted_by(panel => -panel.cut)
  Order { sketches, groups: grouped(longest_first) }
}

fn grouped(panels: [Panel]) -> List<Group> {
  proved require every i in 1..panels.size { panels[i - 1].cut >= panels[i].cut }
  claim result.flat_map(group => group.panels) == panels
  claim every group in result { group.is_one_length() }
  claim every i in 1..result.size { result[i - 1].cut > result[i].cut }

  var groups = List<Group>()
  for at, panel in panels {
    invariant groups.flat_map(group => group.panels) == panels[..at]
    invariant every group in groups { group.is_one_length() }
    invariant every i in 1..groups.size { groups[i - 1].cut > groups[i].cut }
    invariant if groups.last() is some(last) { at > 0 and last.cut == panels[at - 1].cut }

    var group = Group { cut: panel.cut, panels: [] }
    if groups.last()?.cut == panel.cut { group = groups.pop() else panic("there is a last group") }
    group.panels.push(panel)
    groups.push(group)
  }

  groups
}

spec fn Group.is_one_length(self) -> Bool {
  @panels.size > 0 and every panel in @panels { panel.cut == @cut }
}

pub fn Group.total_length(self) -> Int { @cut * @panels.size }

pub fn Order.panel_count(self) -> Int {
  claim result == @sketches.flat_map(face => face).size

  @groups.flat_map(group => group.panels).size
}

pub fn Order.total_length(self) -> Int { @groups.sum(group => group.total_length()) }
