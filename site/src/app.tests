import random
import test_tabs { css, open_tab }
import ./helpers {
  call, open_with, order_on, plan_on, show_order, sketch_on, sketch_queries, type_keys,
}
import ./length { feet_and_inches }

with test_tabs

test "the small roof in README.md runs as shown, from new to the copied message" {
  tab = open_tab("/")
  type_keys(tab, "new\n#Front\n4 to 10 x4\n10 x3\n#Porch\n6 6 x2\n9 6\n6 6 x2\n")
  expect sketch_queries(tab) == [`B3 sticks out at 9' 6".`]
  type_keys(tab, "B3\n6 6\n")
  expect sketch_queries(tab) == []
  tab.press("ctrl+shift+enter")
  expect tab.copied() == """
    Roof panel order
    16" cover
    Cut as listed. Lengths already include the 1 1/2" eave overhang, and are rounded up to 1/2".

    4 @ 10' 1 1/2" (A4-A7)
    1 @ 8' 1 1/2" (A3)
    5 @ 6' 7 1/2" (B1-B5)
    1 @ 6' 1 1/2" (A2)
    1 @ 4' 1 1/2" (A1)

    12 panels, 92' 0" in all
    """
}

fn in_inches(sixteenths: Int) -> Text { "{sixteenths / 16} {sixteenths % 16}/16\"" }

// This counts up in units until the panel is long enough, and shares no sums with the page.
fn slow_cut(first: Int, last: Int, steps: Int, index: Int, overhang: Int, unit: Int) -> Int {
  var cut = 0
  while (cut - overhang - first) * steps < (last - first) * index { cut += unit }
  cut
}

// Reads "A1, B3-B5" as the supplier would, to give A1, B3, B4 and B5.
fn spelled_out(spans: Str) -> List<Text> {
  var marks = List<Text>()
  for span in spans.split_text(", ") {
    (from, to) = span.cut('-')
    first = from[1..].to_int() else panic("a mark ends in a number")
    last = (to else from).strip_prefix(from[..1])?.to_int() else panic("a span is on one face")
    for number in first..=last { marks.push("{from[..1]}{number}") }
  }

  marks
}

data Modeled { mark: Text, measured: Int, cut: Int }

test "the sketches, the order, the laying plan and the copied message match a slow model" {
  set_time_limit(3m)
  seed = each(1..=12)
  var dice = random.new(seed)
  overhang = dice.below(193)
  (rounding, unit) = [(`1/8"`, 2), (`1/4"`, 4), (`1/2"`, 8), (`1"`, 16)][seed % 4]
  tab = open_with(["eave {in_inches(overhang)}"])
  var panels = List<Modeled>()
  for letter in ["A", "B", "C"] {
    (first, last, count) = (1 + dice.below(19199), 1 + dice.below(19199), 2 + dice.below(30))
    call(tab, ["#Side", "{in_inches(first)} to {in_inches(last)} x{count}, {in_inches(last)} x2"])
    for place in 0..count + 2 {
      index = min(place, count - 1)
      panels.push(Modeled {
        mark: "{letter}{place + 1}",
        measured: slow_cut(first, last, count - 1, index, 0, 1),
        cut: slow_cut(first, last, count - 1, index, overhang, unit),
      })
    }
  }

  tab.click(rounding)
  expect tab.count(css("article .panel")) == panels.size
  expect sketch_on(tab) == panels.map(panel => feet_and_inches(panel.measured))

  ordered = order_on(tab)
  longest_first = panels.sorted_by(panel => -panel.cut)
  groups = longest_first.chunks_by(panel => panel.cut)
  expect ordered.map(line => Text(line.cut(':').0))
    == groups.map(same => "{same.size} @ {feet_and_inches(same[0].cut)}")
  expect tab.texts(css(".sheet .marks")).map(spans => spelled_out(spans))
    == groups.map(same => same.map(panel => panel.mark))
  expect plan_on(tab) == panels.map(panel => feet_and_inches(panel.cut))

  tab.click("Copy")
  message = tab.copied() else ""
  expect message.lines().filter(line => line.has('@')).join("\n")
    == ordered.map(line => line.replace(": ", " (") + ")").join("\n")
}

test "with near lengths combined, the order, the message and the plan agree, and the sketches stay" {
  set_time_limit(2m)
  tab = open_tab("/")
  call(tab, ["#Shed", "pitch 6", "16 3 1/2 x4, 16 4 1/2, 16 4 to 16 1 x7", "2 10 1/4 x3"])
  (drawn, line_count) = (tab.texts(css("article")), order_on(tab).size)
  queries = tab.texts(css(".sheet .query"))
  call(tab, [each("within 1/2", "within 1")])

  ordered = order_on(tab)
  expect ordered.size < line_count
  expect queries.size > 1 and tab.texts(css(".sheet .query")) == queries
  var listed = List<(Text, Text)>()
  spans = tab.texts(css(".sheet .marks"))
  for line, cut in tab.texts(css(".sheet .cut")) {
    listed += spelled_out(spans[line]).map(mark => (mark, cut))
  }

  (marks, planned) = (spelled_out("A1-A30, B1-B20, C1-C14, D1-D15"), plan_on(tab))
  expect listed.sorted() == List.filled_by(planned.size, i => (marks[i], planned[i])).sorted()

  tab.click("Copy")
  message = tab.copied() else ""
  expect message.lines().filter(line => line.has('@')).join("\n")
    == ordered.map(line => line.replace(": ", " (") + ")").join("\n")
  tab.click("Sketches")
  expect tab.texts(css("article")) == drawn
}

test "nothing that can be clicked or typed makes the page panic" {
  set_time_limit(3m)
  open_tab("/").run_random_steps(200)
}

test "the page fits a phone and a small laptop, with the entry in sight" {
  tab = open_tab("/")
  (width, height) = each((360, 740), (1024, 640))
  tab.resize(width, height)
  entry = tab.bounding_box("Entry")
  expect entry.y + entry.height < F64(height)
  expect not tab.overflows_horizontally(css("html"))
  show_order(tab)
  expect not tab.overflows_horizontally(css("html"))
  expect not tab.overflows_horizontally(css(".cut-list"))
}
