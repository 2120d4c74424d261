import test_tabs { css, open_tab }
import ./helpers { call, lines_on, open_with, order_on }

with test_tabs

test "a cleared job outlasts reloads and an empty pad, and is swapped with the one on the pad" {
  tab = open_with(["16 4 x5", "new", "new"])
  tab.reload()
  call(tab, ["eave 2", "9 x2", "last job"])
  expect tab.value("Eave overhang") == `1 1/2"` and order_on(tab) == [`5 @ 16' 5 1/2": A1-A5`]
  tab.reload()
  call(tab, ["last job"])
  expect tab.value("Eave overhang") == `2"` and order_on(tab) == [`2 @ 9' 2": A1-A2`]
}

test "it comes back with its heading, its settings, its oks and the face that was being called" {
  tab = open_with(["#Front", "#Back", "9 x2, 6 0, 9 x2", "b3 ok", "#Shed", "b", "eave 3"])
  boxes = [("Job", "Mill barn"), ("Panel", "rib"), ("Panel covers", `36"`), ("Round up to", `1"`)]
  for (box, text) in boxes { tab.type(box, text) }
  before = (tab.screen(), boxes.map(it => tab.value(it.0)))
  tab.click("New job")
  tab.type("Panel covers", `12"`)
  tab.type("Round up to", `1/8"`)
  call(tab, ["#No panels", "new"])
  tab.reload()
  call(tab, ["last job"])
  expect (tab.screen(), boxes.map(it => tab.value(it.0))) == before
  expect tab.is_visible("Next panel: B6") and tab.count(css(".query")) == 0
}

test "a second swap undoes the first, even if the pad had no panels" {
  tab = open_with(["9", "new", "eave 3", "last job", "last job"])
  expect lines_on(tab) == [] and tab.value("Eave overhang") == `3"`
  call(tab, ["last job"])
  expect lines_on(tab) == [`9' 0"`]
}

test "new says so just when it will drop a kept job with panels" {
  tab = open_tab("/")
  cases: List<(List<Text>, List<Text>)> = [
    ([], []),
    (["new"], []),
    (["9"], ["The kept job, “Sample roof”, will be dropped, and this one kept instead."]),
    (["new", "last job"], []),
    (["last job", "8"], ["The kept job will be dropped, and this one kept instead."]),
  ]

  for (entries, notes) in cases {
    for text in entries { call(tab, [text]) }
    tab.type("Entry", "new")
    expect tab.texts(css("#readback b")) == notes
  }
}

test "last job is refused if nothing is kept" {
  tab = open_tab("/")
  if each(false, true) {
    call(tab, ["new"])
    tab.press("ctrl+z")
  }

  call(tab, ["last job"])
  expect tab.texts(css("form [role=alert]"))
    == ["No job has been cleared, so there's none to bring back."]
  expect tab.value("Entry") == "last job" and tab.is_visible("Order · 64 panels")
}

test "one undo takes back a clearing or a swap, for both jobs" {
  tab = open_with(["9", "new", "8", each("new", "last job")])
  tab.press("ctrl+z")
  tab.reload()
  expect lines_on(tab) == [`8' 0"`]
  call(tab, ["last job"])
  expect lines_on(tab) == [`9' 0"`]
}

test "a job that was saved before jobs were kept still opens" {
  tab = open_tab("/")
  tab.store(
    :unsent,
    "sheet",
    [
      `{"job":{"name":"","material":"","width":"sixteen","overhang":32,"rounding":"half","faces":[`,
      `{"name":"Front","runs":[{"first":1728,"last":1728,"count":2,"is_valley":false},`,
      `{"first":1152,"last":1152,"count":1,"is_valley":false},`,
      `{"first":1728,"last":1728,"count":2,"is_valley":false}],"confirmed":[{"tooth":[2,1152]}]},`,
      `{"name":"Back","runs":[{"first":2304,"last":576,"count":4,"is_valley":true}],`,
      `"confirmed":[]}]},"face":1}`,
    ].join(""),
  )
  tab.reload()
  expect lines_on(tab) == [`9' 0"`, `6' 0"`, `9' 0"`, `12' 0" → 3' 0"`]
  expect tab.value("Eave overhang") == `2"` and tab.is_visible("Next panel: B5")
  expect tab.count(css(".query")) == 0
}
