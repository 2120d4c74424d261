// The sketches and the order sheet both draw from one Order, whose claims keep them in step.
import ./job { Job, Panel }
import ./near

// All the panels that are cut to one length.
pub data Group { cut: Int, panels: List<Panel> }

// `sketches` has the panels of each face, in laying order, with the cuts that they're ordered at.
pub type Order { pub readonly sketches: List<List<Panel>>, pub readonly groups: List<Group> }
  // The groups have precisely the panels that are in the sketches.
  claim is_permutation(@groups.flat_map(group => group.panels), @sketches.flat_map(face => face))
  // Each panel is listed under its own length, and no length is listed with nothing under it.
  claim every group in @groups { group.is_one_length() }
  claim every group in @groups { group.cut > 0 }
  // The longest come first, and no length is listed twice.
  claim every i in 1..@groups.size { @groups[i - 1].cut > @groups[i].cut }

pub fn Order.new(job: Job) -> Order {
  claim result.sketches.size == job.faces.size
  claim if job.within is none {
    every face, panels in result.sketches { panels == job.panels(face) }
  }

  // Sharing a line changes nothing but a panel's cut, which it lengthens by at most the distance.
  claim every face, panels in result.sketches {
    near.is_lengthened(job.panels(face), panels, job.within else 0)
  }

  // Each line is cut at a length that one of its own panels had, and no two lines are near. So a
  // line starts at the longest cut that's left, and takes in all that it can.
  claim every group in result.groups {
    any panel in group.panels { job.calls_for(panel) }
  }

  claim every i in 1..result.groups.size {
    result.groups[i - 1].cut - result.groups[i].cut > (job.within else 0)
  }

  // A panel that comes up short is scrap, whichever line it's ordered on.
  claim every group in result.groups {
    every panel in group.panels { group.cut >= panel.measured + job.overhang }
  }

  sketches = as_ordered(job)
  longest_first = sketches.flat_map(face => face).sorted_by(panel => -panel.cut)
  order = Order { sketches, groups: grouped(longest_first) }

  // Each group's cut is a sketched panel's, so some panel had it already, and that one is in the
  // group.
  proof plan_agrees(order)
  prove every group in order.groups { order.sketched().has(group.panels[0]) }
  prove every group in order.groups {
    any unchanged in order.sketched() { unchanged.cut == group.cut and job.calls_for(unchanged) }
  }

  prove every group in order.groups {
    any panel in group.panels { job.calls_for(panel) }
  } by {
    unchanged = order.sketched().first_where(it => it.cut == group.cut and job.calls_for(it))
    prove unchanged is some(panel) and group.panels.has(panel) and job.calls_for(panel)
  }

  order
}

// Gives each face's panels, with the cuts that they're ordered at.
fn as_ordered(job: Job) -> List<List<Panel>> {
  spec all = result.flat_map(face => face)
  claim result.size == job.faces.size
  claim if job.within is none {
    every face, panels in result { panels == job.panels(face) }
  }

  claim every face, panels in result {
    near.is_lengthened(job.panels(face), panels, job.within else 0)
  }

  claim every panel in all { panel.cut >= panel.measured + job.overhang }
  claim every panel in all {
    any unchanged in all { unchanged.cut == panel.cut and job.calls_for(unchanged) }
  }

  claim every a in all {
    every b in all { a.cut <= b.cut or a.cut - b.cut > (job.within else 0) }
  }

  own = List.filled_by(job.faces.size, face => job.panels(face))
  if job.within is some(distance) { near.combined(own, distance) } else { own }
}

// A panel is listed under a length just when that's its cut in the laying plan.
pub proof fn plan_agrees(order: Order) {
  claim every group in order.groups {
    every panel in group.panels { order.sketched().has(panel) and panel.cut == group.cut }
  }

  claim every group in order.groups {
    every panel in order.sketched() {
      if panel.cut == group.cut { group.panels.has(panel) }
    }
  }

  prove every j in 0..order.groups.size {
    every i in 0..j { order.groups[i].cut > order.groups[j].cut }
  }
}

fn grouped(panels: [Panel]) -> List<Group> {
  proved require every i in 1..panels.size { panels[i - 1].cut >= panels[i].cut }
  claim result.flat_map(group => group.panels) == panels
  claim every group in result { group.is_one_length() }
  claim every i in 1..result.size { result[i - 1].cut > result[i].cut }

  var groups = List<Group>()
  for at, panel in panels {
    invariant groups.flat_map(group => group.panels) == panels[..at]
    invariant every group in groups { group.is_one_length() }
    invariant every i in 1..groups.size { groups[i - 1].cut > groups[i].cut }
    invariant if groups.last() is some(last) { at > 0 and last.cut == panels[at - 1].cut }

    var group = Group { cut: panel.cut, panels: [] }
    if groups.last()?.cut == panel.cut { group = groups.pop() else panic("there is a last group") }
    group.panels.push(panel)
    groups.push(group)
  }

  groups
}

spec fn Group.is_one_length(self) -> Bool {
  @panels.size > 0 and every panel in @panels { panel.cut == @cut }
}

pub fn Group.total_length(self) -> Int { @cut * @panels.size }

pub spec fn Order.sketched(self) -> [Panel] { @sketches.flat_map(face => face) }

pub fn Order.panel_count(self) -> Int {
  claim result == @sketched().size

  @groups.flat_map(group => group.panels).size
}

pub fn Order.total_length(self) -> Int {
  claim result == @sketched().sum(panel => panel.cut)

  proof adds_up(self)
  @groups.sum(group => group.total_length())
}

// Counting or adding up by the groups gives the same answers as going through the sketches.
pub proof fn adds_up(order: Order) {
  claim order.groups.sum(group => group.panels.size) == order.sketched().size
  claim order.groups.sum(group => group.cut * group.panels.size)
    == order.sketched().sum(panel => panel.cut)
  claim every group in order.groups {
    group.panels.size == order.sketched().count(panel => panel.cut == group.cut)
  }

  ordered = order.groups.flat_map(group => group.panels)
  sums_by_group(order.groups)
  prove every group in order.groups {
    group.panels.size == ordered.count(panel => panel.cut == group.cut)
  } by {
    counts_by_group(order.groups, group.cut)
  }
}

proof fn sums_by_group(groups: [Group]) {
  require every group in groups { group.is_one_length() }

  spec panels = groups.flat_map(group => group.panels)
  claim groups.sum(group => group.panels.size) == panels.size
  claim groups.sum(group => group.cut * group.panels.size) == panels.sum(panel => panel.cut)

  if groups.last() is some(last) {
    sums_by_group(groups[..groups.size - 1])
    prove last.panels.sum(panel => panel.cut) == last.cut * last.panels.size
  }
}

proof fn counts_by_group(groups: [Group], cut: Int) {
  require every group in groups { group.is_one_length() }
  require every i in 1..groups.size { groups[i - 1].cut > groups[i].cut }

  spec count = groups.flat_map(group => group.panels).count(panel => panel.cut == cut)
  claim every group in groups {
    if group.cut == cut { count == group.panels.size }
  }

  claim if every group in groups { group.cut != cut } { count == 0 }

  if groups.last() is some(last) {
    earlier = groups[..groups.size - 1]
    counts_by_group(earlier, cut)
    prove every group in earlier { group.cut > last.cut }
  }
}
