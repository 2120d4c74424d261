import test_tabs { BrowserTab, css, open_tab }
import ./helpers { call, lines_on, open_with, order_on, refusals, settings_on }

with test_tabs

test "a cleared job outlasts reloads and an empty pad, and is swapped with the one on the pad" {
  tab = open_with(["16 4 x5", "new", "new"])
  tab.reload()
  call(tab, ["eave 2", "9 x2", "last job"])
  expect tab.value("Eave overhang") == `1 1/2"` and order_on(tab) == [`5 @ 16' 5 1/2": A1-A5`]
  tab.reload()
  call(tab, ["last job"])
  expect tab.value("Eave overhang") == `2"` and order_on(tab) == [`2 @ 9' 2": A1-A2`]
}

test "a cleared job comes back with its heading, settings and oks, at the face being called" {
  tab = open_with(["#Front", "#Back", "9 x2, 6 0, 9 x2", "b3 ok", "#Shed", "b", "eave 3"])
  boxes = [("Job", "Mill barn"), ("Panel", "rib")]
  for (box, text) in boxes { tab.type(box, text) }
  for choice in [`36"`, `1"`] { tab.click(choice) }
  before = (tab.screen(), boxes.map(it => tab.value(it.0)))
  tab.click("New job")
  tab.click(`12"`)
  tab.click(`1/8"`)
  call(tab, ["#No panels", "new"])
  tab.reload()
  call(tab, ["last job"])
  expect (tab.screen(), boxes.map(it => tab.value(it.0))) == before
  expect settings_on(tab) == [`36"`, `1"`]
  expect tab.is_visible("Next panel: B6") and tab.count(css(".query")) == 0
}

test "a second swap with the kept job undoes the first, even if the pad had no panels" {
  tab = open_with(["9", "new", "eave 3", "last job", "last job"])
  expect lines_on(tab) == [] and tab.value("Eave overhang") == `3"`
  call(tab, ["last job"])
  expect lines_on(tab) == [`9' 0"`]
}

test "the read-back of new warns just when it will drop a kept job with panels" {
  tab = open_tab("/")
  cases: List<(List<Text>, List<Text>)> = [
    ([], []),
    (["new"], []),
    (["9"], ["The kept job, “Sample roof”, will be dropped, and this one kept instead."]),
    (["new", "last job"], []),
    (["last job", "8"], ["The kept job will be dropped, and this one kept instead."]),
  ]

  for (entries, notes) in cases {
    for text in entries { call(tab, [text]) }
    tab.type("Entry", "new")
    expect tab.texts(css("#readback b")) == notes
  }
}

test "last job is refused if nothing is kept" {
  tab = open_tab("/")
  if each(false, true) {
    call(tab, ["new"])
    tab.press("ctrl+z")
  }

  call(tab, ["last job"])
  expect refusals(tab) == ["No job has been cleared, so there's none to bring back."]
  expect tab.value("Entry") == "last job" and tab.is_visible("Order · 64 panels")
}

test "one undo takes back a clearing or a swap, for both jobs" {
  tab = open_with(["9", "new", "8", each("new", "last job")])
  tab.press("ctrl+z")
  tab.reload()
  expect lines_on(tab) == [`8' 0"`]
  call(tab, ["last job"])
  expect lines_on(tab) == [`9' 0"`]
}

test "a job that was saved before jobs were kept still opens" {
  tab = open_tab("/")
  tab.store(
    :unsent,
    "sheet",
    [
      `{"job":{"name":"","material":"","width":"sixteen","overhang":32,"rounding":"half","faces":[`,
      `{"name":"Front","runs":[{"first":1728,"last":1728,"count":2,"is_valley":false},`,
      `{"first":1152,"last":1152,"count":1,"is_valley":false},`,
      `{"first":1728,"last":1728,"count":2,"is_valley":false}],"confirmed":[{"tooth":[2,1152]}]},`,
      `{"name":"Back","runs":[{"first":2304,"last":576,"count":4,"is_valley":true}],`,
      `"confirmed":[]}]},"face":1}`,
    ].join(""),
  )
  tab.reload()
  expect lines_on(tab) == [`9' 0"`, `6' 0"`, `9' 0"`, `12' 0" → 3' 0"`]
  expect tab.value("Eave overhang") == `2"` and tab.is_visible("Next panel: B5")
  expect tab.count(css(".query")) == 0
}

test "both jobs of a save from before there were pitches still open, with their oks" {
  tab = open_tab("/")
  details = `"name":"","material":"","width":"sixteen","overhang":24,"rounding":"half"`
  tab.store(
    :unsent,
    "sheet",
    [
      `{"job":{`,
      details,
      `,"faces":[{"name":"","runs":[`,
      `{"first":1728,"last":1728,"count":3,"is_valley":false},`,
      `{"first":2400,"last":2400,"count":3,"is_valley":false}],`,
      `"confirmed":[{"jump":[2,1728,2400]}]}]},"face":0,`,
      `"kept":{"job":{`,
      details,
      `,"faces":[{"name":"","runs":[`,
      `{"first":1728,"last":1728,"count":2,"is_valley":false},`,
      `{"first":1152,"last":1152,"count":1,"is_valley":false},`,
      `{"first":1728,"last":1728,"count":2,"is_valley":false}],`,
      `"confirmed":[{"tooth":[2,1152]}]}]},"face":0}}`,
    ].join(""),
  )
  tab.reload()
  expect lines_on(tab) == [`9' 0"`, `12' 6"`] and tab.count(css(".query, .shape")) == 0
  call(tab, ["last job"])
  expect lines_on(tab) == [`9' 0"`, `6' 0"`, `9' 0"`] and tab.count(css(".query, .shape")) == 0
}

test "a job with a cover, a pitch, a width and each kind of ok is saved and opened as it was" {
  saved = [
    `{"job":{"name":"","material":"","width":"twenty_four","overhang":24,"rounding":"half",`,
    `"within":8,"faces":[{"name":"","runs":[`,
    `{"first":576,"last":1728,"count":4,"is_valley":false},`,
    `{"first":3072,"last":3072,"count":3,"is_valley":false}],`,
    `"confirmed":[{"jump":[3,1728,3072]}],"pitch":{"rise":18},"across":384,"accepted":[`,
    `{"steps":[0,{"first":576,"last":1728,"count":4,"is_valley":false},`,
    `{"pitch":{"rise":18},"cover":"twenty_four"}]},{"count":[7,384,"twenty_four"]}]}]},"face":0`,
  ].join("")
  typed = open_with(["pitch 9", "across 2", "3 to 9 x4", "16 x3", "within 1/2"])
  typed.click(`24"`)
  call(typed, ["A4 ok", "A4 ok", "A ok"])
  expect typed.stored(:unsent, "sheet")?.cut_text(`,"kept":`).0 == saved

  tab = open_tab("/", browser: "other")
  tab.store(:unsent, "sheet", saved + "}")
  tab.reload()
  expect settings_on(tab) == [`24"`, `1/2"`] and shapes_on(tab) == [`pitch 9/12, width 2' 0"`]
  expect lines_on(tab) == [`3' 0" → 9' 0"`, `16' 0"`] and tab.count(css(".query")) == 0
}

// Gives the pitch and width of each face that has either, as both the pad and the sketches show
// them.
fn shapes_on(tab: BrowserTab) -> List<Text> {
  shapes = tab.texts(css(".pad .shape"))
  expect tab.texts(css("article .shape")) == shapes
  shapes
}

test "the sample has a pitch and a width on each face" {
  expect shapes_on(open_tab("/"))
    == [`pitch 6/12, width 40' 0"`, `pitch 6/12, width 26' 8"`, `pitch 6/12, width 18' 6"`]
}

test "a pitch and a width go to the face that's being called, and can be removed and undone" {
  tab = open_with(["9", "#Back", "a1"])
  tab.type("Entry", "Pitch 4 1/2")
  expect tab.is_visible("Enter makes face B's pitch 4.5/12.")
  call(tab, ["pitch 4.5", "across 120", "a", "pitch 6/12"])
  expect shapes_on(tab) == ["pitch 6/12", `pitch 4.5/12, width 120' 0"`]
  call(tab, ["b", "pitch off"])
  expect shapes_on(tab) == ["pitch 6/12", `width 120' 0"`]
  call(tab, ["across off"])
  expect shapes_on(tab) == ["pitch 6/12"] and lines_on(tab) == [`9' 0"`]
  tab.press("ctrl+z")
  expect shapes_on(tab) == ["pitch 6/12", `width 120' 0"`]
}

test "a blank face keeps its pitch and width when it's named, and a new one takes just the pitch" {
  tab = open_with(["across 40", "pitch 9 meets 12", "#Front", "#Back"])
  expect shapes_on(tab) == [`pitch 9/12 meets 12/12, width 40' 0"`, "pitch 9/12"]
  call(tab, ["pitch 4", "a", "#Shed", "#", "pitch off", "a", "#Porch"])
  expect shapes_on(tab)[1..] == ["pitch 4/12", "pitch 9/12"] and tab.count(css("article")) == 4
}

test "a pitch or a width that can't be read stays put" {
  tab = open_with(["pitch 9"])
  for text in [
    "pitch", "pitch 0", "pitch 25", "pitch 6.3", "pitch 6/10", "pitch 6 meets", "across 0",
    "across 1000",
  ] {
    call(tab, [text])
    expect tab.value("Entry") == text and refusals(tab).size == 1
    expect shapes_on(tab) == ["pitch 9/12"]
  }
}

test "striking out a face gives the later ones new letters, and one undo gives them back" {
  tab = open_with(["9", "#Back", "8", "#Shed", "7", "B1"])
  tab.press("up")
  call(tab, [""])
  expect order_on(tab) == [`1 @ 9' 1 1/2": A1`, `1 @ 7' 1 1/2": B1`]
  tab.press("ctrl+z")
  expect order_on(tab) == [`1 @ 9' 1 1/2": A1`, `1 @ 8' 1 1/2": B1`, `1 @ 7' 1 1/2": C1`]
}
