// The order in words, for the printed sheet and for a message to the supplier.
import fields { Fields }
import ./job { Job }
import ./length { feet_and_inches, foot, inches }
import ./marks
import ./order { Order }

pub data OrderLine { quantity: Int, cut: Int, marks: Text, total: Int }
pub OrderLine is Fields

pub fn lines(order: Order) -> List<OrderLine> {
  order.groups.map(group => OrderLine {
    quantity: group.panels.size,
    cut: group.cut,
    marks: marks.spans(group.panels).join(", "),
    total: group.total_length(),
  })
}

// The supplier has to be told, or the overhang may be added a second time at the order desk.
pub fn cutting_note(job: Job) -> Text {
  overhang = if job.overhang == 0 {
    "need no"
  } else {
    "already include the {inches(job.overhang)}"
  }

  "Cut as listed. Lengths {overhang} eave overhang, and are rounded up to {job.rounding.label}."
}

pub fn material(job: Job) -> Text {
  cover = "{job.width.inches}\" cover"
  if job.material.is_empty() { cover } else { "{job.material}, {cover}" }
}

pub fn square_feet(job: Job, order: Order) -> Int {
  (order.total_length() * job.width.inches).ceil_div(12 * foot)
}

pub fn message(job: Job, order: Order) -> Text {
  var text = if job.name.is_empty() { "Roof panel order" } else { "Roof panel order: {job.name}" }
  text.add("\n{material(job)}\n{cutting_note(job)}\n\n")
  for line in lines(order) {
    text.add("{line.quantity} @ {feet_and_inches(line.cut)} ({line.marks})\n")
  }

  panels = order.panel_count().with_noun("panel", "panels")
  text + "\n{panels}, {feet_and_inches(order.total_length())} in all"
}
