import random
import test_tabs { css, open_tab }
import ./helpers { call, open_with, order_on }
import ./length { feet_and_inches }

with test_tabs

fn in_inches(sixteenths: Int) -> Text { "{sixteenths / 16} {sixteenths % 16}/16\"" }

// This counts up in half inches until the panel is long enough, and shares no sums with the page.
fn slow_cut(first: Int, last: Int, steps: Int, index: Int, overhang: Int) -> Int {
  var cut = 0
  while (cut - overhang - first) * steps < (last - first) * index { cut += 8 }
  cut
}

test "the order and the laying plan match a slow model" {
  set_time_limit(3m)
  var dice = random.new(each(1..=12))
  overhang = dice.below(193)
  tab = open_with(["eave {in_inches(overhang)}"])
  var cuts = List<Int>()
  for _ in 0..3 {
    (first, last, count) = (1 + dice.below(19199), 1 + dice.below(19199), 2 + dice.below(30))
    call(tab, ["#Side", "{in_inches(first)} to {in_inches(last)} x{count}"])
    for index in 0..count { cuts.push(slow_cut(first, last, count - 1, index, overhang)) }
  }

  expect tab.count(css("article .panel")) == cuts.size
  ordered = order_on(tab).map(line => Text(line.cut(':').0))
  longest_first = cuts.sorted().reversed()
  expect ordered
    == longest_first.chunks_by(cut => cut).map(same => "{same.size} @ {feet_and_inches(same[0])}")
  expect tab.texts(css(".plan .figure")) == cuts.map(feet_and_inches)
}

test "nothing that can be clicked or typed makes the page panic" {
  set_time_limit(3m)
  open_tab("/").run_random_steps(200)
}

test "the page fits a phone and a small laptop, with the entry in sight" {
  tab = open_tab("/")
  (width, height) = each((360, 740), (1024, 640))
  tab.resize(width, height)
  entry = tab.bounding_box("Entry")
  expect entry.y + entry.height < F64(height)
  expect not tab.overflows_horizontally(css("html"))
  _ = order_on(tab)
  expect not tab.overflows_horizontally(css("html"))
  expect not tab.overflows_horizontally(css(".cut-list"))
}
