// The order in words, for the printed sheet and for a message to the supplier.
import fields { Fields }
import ./job { Job, Panel }
import ./length { feet_and_inches, foot, inches, on_tape }
import ./marks
import ./order { Order, adds_up }

pub data OrderLine { quantity: Int, cut: Int, marks: Text, total: Int }
pub OrderLine is Fields

pub fn lines(order: Order) -> List<OrderLine> {
  claim result.size == order.groups.size
  claim every i, group in order.groups {
    result[i].cut == group.cut and result[i].marks == marks.spans(group.panels).join(", ")
  }

  claim every line in result { line.total == line.quantity * line.cut }

  // The truck brings as many of each length as the sketches have, and none is left behind.
  claim every line in result {
    line.quantity == order.sketched().count(it => it.cut == line.cut)
  }

  claim result.sum(line => line.quantity) == order.sketched().size

  proof adds_up(order)
  order.groups.map(group => OrderLine {
    quantity: group.panels.size,
    cut: group.cut,
    marks: marks.spans(group.panels).join(", "),
    total: group.total_length(),
  })
}

// The supplier has to be told, or the overhang may be added a second time at the order desk.
pub fn cutting_note(job: Job) -> Text {
  overhang = if job.overhang == 0 {
    "need no"
  } else {
    "already include the {inches(job.overhang)}"
  }

  note =
    "Cut as listed. Lengths {overhang} eave overhang, and are rounded up to {job.rounding.label}."
  distance = job.within else return note
  "{note} Near lengths, up to {inches(distance)} apart, are already combined."
}

pub fn material(job: Job) -> Text {
  cover = "{job.cover.inches}\" cover"
  if job.material.is_empty() { cover } else { "{job.material}, {cover}" }
}

pub fn square_feet(job: Job, order: Order) -> Int {
  (order.total_length() * job.cover.inches).ceil_div(12 * foot)
}

fn heading(job: Job) -> Text {
  title = if job.name.is_empty() { "Roof panel order" } else { "Roof panel order: {job.name}" }
  "{title}\n{material(job)}\n{cutting_note(job)}\n\n"
}

spec fn OrderLine.in_words(self) -> [u8] {
  "{@quantity} @ ".bytes + on_tape(@cut) + " ({@marks})\n"
}

spec fn totals_in_words(panels: [Panel]) -> [u8] {
  noun = if panels.size == 1 { "panel" } else { "panels" }
  "\n".bytes
    + decimal_with_commas(panels.size)
    + " {noun}, "
    + on_tape(panels.sum(panel => panel.cut))
    + " in all"
}

pub fn message(job: Job, order: Order) -> Text {
  // Every line is there, once, and the totals are those of the sketches.
  claim result
    == heading(job).bytes
      + lines(order).flat_map(line => line.in_words())
      + totals_in_words(order.sketched())

  var text = heading(job)
  spec top = text
  listed = lines(order)
  for at, line in listed {
    invariant text == top.bytes + listed[..at].flat_map(it => it.in_words())

    text.add("{line.quantity} @ {feet_and_inches(line.cut)} ({line.marks})\n")
  }

  panels = order.panel_count().with_noun("panel", "panels")
  text + "\n{panels}, {feet_and_inches(order.total_length())} in all"
}
