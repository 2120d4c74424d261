import test_tabs { BrowserTab, css, open_tab }
import ./helpers { call, lines_on, open_with, order_on, plan_on, refusals, sketch_on }
import ./job { Face }
import ./length { Overhang, feet_and_inches, foot }
import ./order { Order }
import ./order_text
import ./run { Rounding, Run }
import ./shorthand

fn ordered(calls: [Str], within: Within?) -> List<Text> {
  faces = calls.map(called => Face { runs: shorthand.read_runs(called) })
  lines = order_text.lines(Order(Job { faces, within }))
  lines.map(line => "{line.quantity} @ {feet_and_inches(line.cut)} ({line.marks})")
}

test "a shared line reaches just the within distance from its longest cut, never by a chain" {
  calls = ["12 x4, 11 11 1/2 x3, 11 11 x2, 11 10 1/2"]
  expect ordered(calls, 16) == [`9 @ 12' 1 1/2" (A1-A9)`, `1 @ 12' 0" (A10)`]
  expect ordered(calls, each(8, 15)) == [`7 @ 12' 1 1/2" (A1-A7)`, `3 @ 12' 0 1/2" (A8-A10)`]
  expect ordered(calls, 7) == ordered(calls, none)
}

test "a shared line's marks are in laying order, across faces" {
  expect ordered(["9 0, 9 0 1/2, 9 0, 5 0", "9 0 1/2, 9 0"], 8)
    == [`5 @ 9' 2" (A1-A3, B1-B2)`, `1 @ 5' 1 1/2" (A4)`]
}

test "a shorter majority on a shared line never cuts its longest panel short" {
  expect ordered(["16 3 1/2 x8", "16 4"], 8) == [`9 @ 16' 5 1/2" (A1-A8, B1)`]
}

expect Order(Job { within: 8 }).groups.is_empty()

// This doesn't assume that a shared line is cut at its longest. Of a line's lengths that leave none
// of its panels short, it picks the one that most of them have already, or the longer on a tie. So
// it also checks that the longest is the only safe choice.
fn slow_lines(job: Job) -> List<List<Panel>> {
  var left = List<Panel>(), lines = List<List<Panel>>()
  for face in 0..job.faces.size { left += job.panels(face) }
  while left.map(panel => panel.cut).max() is some(longest) {
    line = left.filter(panel => longest - panel.cut <= (job.within else 0))
    left.retain(panel => not line.has(panel))
    lengths = line.map(panel => panel.cut)
    safe = lengths.filter(cut => line.all(panel => cut >= panel.measured + job.overhang))
    picked = safe.max_by(cut => (lengths.count(it => it == cut), cut)) else panic("one is safe")
    lines.push(line.map(panel => Panel { ..panel, cut: picked }))
  }

  lines
}

// The ends are within four inches of each other, so that many cuts are near.
data Crowded { face: u8, first: u8, last: u8, count: u8 }

test "the order and the laying plan match a slow model, with within on or off" (
  called: List<Crowded>,
  overhang: Overhang,
  rounding: Rounding,
  within: Within?,
) {
  var job = Job { overhang, rounding, within, faces: [Face {}, Face {}, Face {}] }
  for it in called {
    (first, last) = (9 * foot + Int(it.first) % 64, 9 * foot + Int(it.last) % 64)
    count = 1 + Int(it.count) % 5
    job.faces[it.face % 3].runs.push(Run {
      first,
      last: if count == 1 { first } else { last },
      count,
    })
  }

  (order, lines) = (Order(job), slow_lines(job))
  expect order.groups.map(group => group.panels) == lines
  expect order.sketches.flat_map(face => face)
    == lines.flat_map(line => line).sorted_by(panel => (panel.face, panel.place))
}

const two_hips: List<Text> = ["16 4 x8", "#Back", "16 3 1/2 x3"]
const together: List<Text> = [`11 @ 16' 5 1/2": A1-A8, B1-B3`]
const apart: List<Text> = [`8 @ 16' 5 1/2": A1-A8`, `3 @ 16' 5": B1-B3`]

fn total_on(tab: BrowserTab) -> Text { tab.texts(css(".sheet div:not(.long) > dd"))[1] }

test "near lengths share a line and a cut in the plan, and the pad and sketches stay"
    with test_tabs {
  tab = open_with(two_hips + ["within 1/2"])
  expect lines_on(tab) == [`16' 4"`, `16' 3 1/2"`]
  expect sketch_on(tab)[7..9] == [`16' 4"`, `16' 3 1/2"`]
  expect order_on(tab) == together and total_on(tab) == `181' 0 1/2"`
  expect tab.texts(css(".total")) == [`181' 0 1/2"`]
  expect plan_on(tab) == List.filled(11, Text(`16' 5 1/2"`))
}

test "within's read-back says how many lines the order has, and will have" with test_tabs {
  tab = open_with(two_hips)
  for (text, note) in [
    ("within 1/4", "The order has 2 lines, and will still have 2."),
    ("within 1/2", "The order's 2 lines will become 1."),
    ("within 1", "The order has 1 line, and will still have 1."),
    ("within off", "The order's 1 line will become 2."),
  ] {
    tab.type("Entry", text)
    expect tab.texts(css("#readback b")) == [note]
    tab.press("enter")
  }
}

test "a smaller within, or off, parts near lengths, and one undo rejoins them" with test_tabs {
  tab = open_with(two_hips + ["within 1/2", each("within 1/4", "within off")])
  expect order_on(tab) == apart and total_on(tab) == `180' 11"`
  tab.press("ctrl+z")
  expect order_on(tab) == together
}

test "the ends of two worked-out hips share a line, and nothing is queried" with test_tabs {
  tab = open_with(["pitch 6", "2 11 up x10", "16 4 x10", "16 4 down x10"])
  expect order_on(tab).size == 11
  call(tab, ["within 1/2"])
  lines = order_on(tab)
  expect lines.size == 10 and lines.last() == `2 @ 3' 1": A1, A30`
  expect total_on(tab) == `360' 0"` and tab.count(css(".query")) == 0
}

test "shared lines are worked out afresh whenever the job changes" with test_tabs {
  tab = open_with(["12 x4", "11 11 1/2 x3", "11 11 x2", "11 10 1/2", "within 1"])
  expect order_on(tab) == [`9 @ 12' 1 1/2": A1-A9`, `1 @ 12' 0": A10`]
  call(tab, ["within 1/2"])
  expect order_on(tab) == [`7 @ 12' 1 1/2": A1-A7`, `3 @ 12' 0 1/2": A8-A10`]
  call(tab, ["a1", ""])
  expect order_on(tab) == [`5 @ 12' 1": A1-A5`, `1 @ 12' 0": A6`]
  call(tab, ["eave 2"])
  expect order_on(tab) == [`5 @ 12' 1 1/2": A1-A5`, `1 @ 12' 0 1/2": A6`]
}

test "a within distance that isn't from 1/8 to 1 stays put" with test_tabs {
  tab = open_with(two_hips + ["within 1/2"])
  for text in ["within", "within 0", "within 1/16", "within 1 1/8", "within 1/3"] {
    call(tab, [text])
    expect tab.value("Entry") == text and refusals(tab).size == 1
    expect order_on(tab) == together
  }

  for (text, lines) in [("within 1/8", 2), ("within 0.5", 1), (`within 1"`, 1)] {
    call(tab, [text])
    expect tab.value("Entry") == "" and order_on(tab).size == lines
  }
}

test "the order's note and the message mention near lengths just while within is on"
    with test_tabs {
  tab = open_with(two_hips + ["within 1/2"])
  plain =
    `Cut as listed. Lengths already include the 1 1/2" eave overhang, and are rounded up to 1/2".`
  note = plain + ` Near lengths, up to 1/2" apart, are already combined.`
  tab.click("Copy")
  expect tab.texts(css(".sheet .note")) == [note]
  expect tab.copied() == """
    Roof panel order
    16" cover
    {note}

    11 @ 16' 5 1/2" (A1-A8, B1-B3)

    11 panels, 181' 0 1/2" in all
    """
  call(tab, ["within off"])
  tab.click("Copy")
  expect tab.texts(css(".sheet .note")) == [plain] and tab.copied()?.lines().get(2) == plain
}

fn distance_on(tab: BrowserTab) -> List<Text> { tab.texts(css(".pad .within b")) }

test "within shows on the pad, outlasts a reload and new, and returns with its job" with test_tabs {
  tab = open_with(two_hips + ["within 1/2"])
  tab.reload()
  expect distance_on(tab) == [`within 1/2"`] and order_on(tab) == together
  if each(false, true) { tab.click("New job") } else { call(tab, ["new"]) }
  expect distance_on(tab) == [`within 1/2"`] and lines_on(tab) == []
  call(tab, ["within off"])
  expect distance_on(tab) == []
  call(tab, ["last job"])
  expect distance_on(tab) == [`within 1/2"`] and order_on(tab) == together
}

test "within outlasts a change in another tab, and one at the top of the pad" with test_tabs {
  first = open_with(two_hips)
  second = open_tab("/")
  first.type("Entry", "16 3 1/4")
  call(second, ["within 3/4"])
  first.press("enter")
  second.click(`1/4"`)
  tab = each(first, second)
  expect distance_on(tab) == [`within 3/4"`] and order_on(tab) == [`12 @ 16' 5 1/2": A1-A8, B1-B4`]
}

test "within is off in the sample, and in both jobs of an old save" with test_tabs {
  tab = open_tab("/")
  expect distance_on(tab) == []
  job = [
    `{"name":"","material":"","width":"sixteen","overhang":24,"rounding":"half","faces":[`,
    `{"name":"","runs":[{"first":3136,"last":3128,"count":2,"is_valley":false}],`,
    `"confirmed":[],"pitch":null,"across":null,"accepted":[]}]}`,
  ].join("")
  tab.store(:unsent, "sheet", "\{\"job\":{job},\"face\":0,\"kept\":\{\"job\":{job},\"face\":0}}")
  tab.reload()
  if each(false, true) { call(tab, ["within 1", "last job"]) }
  expect distance_on(tab) == [] and order_on(tab) == [`1 @ 16' 5 1/2": A1`, `1 @ 16' 5": A2`]
}

test "a saved within distance that couldn't have been typed is never used" with test_tabs {
  tab = open_with(two_hips + ["within 1/2"])
  text = tab.stored(:unsent, "sheet") else panic("the job has been saved")
  expect text.contains(`"within":8`)
  tab.store(:unsent, "sheet", text.replace(`"within":8`, each(`"within":1`, `"within":17`)))
  tab.reload()
  expect tab.is_visible("The saved job couldn't be read, so this is the sample.")
}
