import ./length { Length, feet_and_inches }
import ./run { Run }
import ./sample
import ./shorthand

fn Pad.call(edit self, text: Str) {
  @set_text(text)
  @enter()
}

fn pad_with(entries: [Str]) -> Pad {
  var pad = Pad(Job {})
  for text in entries { pad.call(text) }
  pad
}

fn Pad.rows(self) -> List<Text> {
  var rows = List<Text>()
  for face, written in @sheet.job.faces {
    rows.push(Row { face }.text_in(@sheet.job))
    for line in 0..written.runs.size { rows.push(Row { face, line }.text_in(@sheet.job)) }
  }

  rows
}

test "the first heading names the first face, and the next starts another" {
  expect pad_with(["#Front", "9", "#Back", "8", "a", "7"]).rows()
    == ["#Front", "9 0", "7 0", "#Back", "8 0"]
}

test "a correction replaces its line, and new lengths go on where they left off" {
  pad = pad_with(["1", "2", "3", "#B", "a2", "4 0, 5", "6"])
  expect pad.rows() == ["#", "1 0", "4 0", "5 0", "3 0", "#B", "6 0"]
}

// Gives each panel of the first face as it's sketched: its length, and whether it's in a valley.
fn Pad.sketch(self) -> List<(Int, Bool)> {
  @sheet.job.panels(0).map(panel => (Int(panel.measured), panel.is_valley))
}

test "lengths with no count change just the panel that's named, or move an end of its run" (
  drawn: Run,
  pick: u8,
  length: Length,
  more: List<Length>,
) {
  run = each(drawn, Run { ..drawn, last: drawn.first })
  index = each(0, pick % run.count, run.count - 1)
  var given: List<Length> = [length]
  if each(false, true) { given += more }

  var pad = pad_with(["9 x2", shorthand.write(run), "8 x2"])
  (sheet, before, place) = (pad.sheet, pad.sketch(), 2 + index)
  pad.call("A{place + 1}")
  pad.call(given.map(it => feet_and_inches(it)).join(", "))

  if given.size == 1 and run.first != run.last and (index == 0 or index == run.count - 1) {
    meant = if index == 0 { Run { ..run, first: length } } else { Run { ..run, last: length } }
    expect pad.rows() == pad_with(["9 x2", shorthand.write(meant), "8 x2"]).rows()
  } else {
    expect pad.sketch()
      == before[..place] + given.map(it => (Int(it), run.is_valley)) + before[place + 1..]
  }

  if pad.sheet != sheet { pad.undo() }
  expect pad.sheet == sheet
}

test "lengths with no count are refused if no one panel of the line is named" (
  run: Run,
  length: Length,
  more: List<Length>,
) {
  var pad = pad_with([shorthand.write(run)])
  before = pad.sheet
  text = ([length] + more).map(it => feet_and_inches(it)).join(", ")
  pad.move_by(-1)
  if run.count == 1 {
    pad.call(text)
    expect pad.sketch() == ([length] + more).map(it => (Int(it), run.is_valley))
  } else {
    expect pad.call(text) fails _
    expect pad.sheet == before and pad.text == text
  }
}

test "an empty correction strikes out its line" {
  expect pad_with(["1", "2 to 5 x4", "3", "a4", ""]).rows() == ["#", "1 0", "3 0"]
}

test "a correction on another face leaves alone the one that's being called" {
  called = ["1", "2", "3", "#B", "7", "8", "9"]
  expect pad_with(called + ["a2", ""]).rows() == ["#", "1 0", "3 0", "#B", "7 0", "8 0", "9 0"]
  expect pad_with(called + ["a", "b1", "6"]).rows()
    == ["#", "1 0", "2 0", "3 0", "#B", "6 0", "8 0", "9 0"]
}

test "striking out the face that's being called turns to the next, or else to the last" {
  var pad = pad_with(["#One", "#Two", "#Three", "#Four", "b"])
  pad.correct(Row { face: 1 })
  for text in ["", "5", "c"] { pad.call(text) }
  pad.correct(Row { face: 2 })
  for text in ["", "6"] { pad.call(text) }
  expect pad.rows() == ["#One", "#Three", "5 0", "6 0"]
}

test "striking out an earlier face doesn't change which face is being called" {
  var pad = pad_with(["#One", "#Two", "#Three", "b"])
  pad.correct(Row { face: 0 })
  pad.call("")
  pad.call("5")
  expect pad.rows() == ["#Two", "5 0", "#Three"]
}

test "the kept job outlasts all other work on the pad" {
  var pad = pad_with(["9", "new", "#One", "1 x3", "a2", "5", "a2 ok", "eave 2", "#Two"])
  pad.set_details(Job { name: "Mill barn" })
  pad.correct(Row { face: 0 })
  for text in ["", "new", "last job"] { pad.call(text) }
  expect pad.rows() == ["#", "9 0"]
}

test "a heading can be renamed, but can't become a length" {
  var pad = pad_with(["#Frnot"])
  pad.move_by(-1)
  expect pad.call("12") fails Mistake.not_a_heading
  pad.call("#Front")
  expect pad.rows() == ["#Front"]
}

test "half an entry waits while another line is corrected" {
  var pad = pad_with(["1"])
  pad.set_text("12 6 to")
  pad.move_by(-1)
  pad.call("2")
  expect pad.text == "12 6 to"
}

test "half a correction isn't lost by moving away" {
  var pad = pad_with(["1", "a1"])
  pad.set_text("2")
  expect pad.move_by(1) fails Mistake.unfinished
  expect pad.undo() fails Mistake.unfinished
  expect pad.text == "2"
}

test "a change at the top of the pad keeps every face, and a correction that's open" {
  var pad = pad_with(["1", "#B", "2", "#C", "3", "a", "b1"])
  pad.set_text("4")
  pad.set_details(Job { name: "Mill barn" })
  pad.enter()
  expect pad.sheet.job.name == "Mill barn"
  expect pad.rows() == ["#", "1 0", "#B", "4 0", "#C", "3 0"]
}

test "each undo takes back one entry, and passes over those that changed nothing" {
  var pad = pad_with([])
  var written = List<Job>()
  for text in ["1 to 5 x9", "#B", "2 0, 3 x4", "eave 3", "new", "7"] {
    written.push(pad.sheet.job)
    pad.call(text)
    expect pad.call("9 to") fails Mistake.no_length
    for idle in ["", "a"] { pad.call(idle) }
    pad.set_details(pad.sheet.job)
  }

  finished = pad.sheet.job
  for job in reverse written {
    pad.undo()
    expect pad.sheet.job == job
  }

  expect not pad.history.can_undo()
  for job in written[1..] + [finished] {
    pad.redo()
    expect pad.sheet.job == job
  }
}

test "a refused entry doesn't cost the redo, but a new line does" {
  var pad = pad_with(["1 to 5 x9"])
  pad.undo()
  expect pad.call("9 to") fails Mistake.no_length
  expect pad.history.can_redo()
  pad.call("9")
  expect not pad.history.can_redo()
}

test "undo goes back 1,000 steps" {
  var pad = pad_with(["9"])
  for step in 0..1000 { pad.call("eave {step % 2}") }
  for _ in 0..1001 { pad.undo() }
  expect pad.rows() == ["#", "9 0"] and pad.sheet.job.overhang == Job {}.overhang
}

type Press = enter(u8) | up | down | undo | redo | escape | next_face | other_tab

test "whatever is pressed, one undo takes back the last change, and redo restores it" (
  presses: List<Press>,
) {
  entries = [
    "9", "3 to 9 x4", "", "", "#Shed", "a1", "b2", "a", "a16 ok", "eave 2", "new", "last job",
    "9 to", "pitch 9", "pitch off", "across 20", "a ok", "a2 ok", "3 up x4", "within 1",
    "within off",
  ]
  var pad = Pad(sample.roof)
  for press in presses {
    before = pad.sheet
    {
      match press {
        :enter(choice) => pad.call(entries[choice % entries.size])
        :up => pad.move_by(-1)
        :down => pad.move_by(1)
        :undo => pad.undo()
        :redo => pad.redo()
        :escape => pad.clear_entry()
        :next_face => pad.turn_to(pad.sheet.face + 1)
        :other_tab => pad.adopt(Job {}, none)
      }
    } catch _ {
      expect pad.sheet == before
    }

    if press is :enter(_) and not pad.sheet.has_jobs_of(before) {
      changed = pad.sheet
      pad.undo()
      expect pad.sheet == before
      pad.redo()
      expect pad.sheet == changed
    }
  }
}

type Slope = fitting | shallow | steep
type Change = add(Slope) | rewrite(line: u8, List<Slope>) | ok(line: u8)

test "however lines come and go, just those that don't fit and have no ok are queried" (
  changes: List<Change>,
) {
  typed = ["3 to 8 x4", "3 to 7 x4", "3 to 9 x4"]
  var pad = pad_with(["pitch 9"])

  // In this model each line carries its own ok, so there's nothing to shift.
  var model = List<(Slope, Bool)>()
  for change in changes {
    match change {
      :add(slope) => {
        pad.call(typed[Int(slope)])
        model.push((slope, false))
      }
      _ if model.is_empty() => continue
      :rewrite(pick, slopes) => {
        line = pick % model.size
        pad.call("A{4 * line + 2}")
        pad.call(slopes.map(slope => typed[Int(slope)]).join(", "))
        var written = slopes.map(slope => (slope, false))
        if slopes.find(model[line].0) is some(same) { written[same] = model[line] }
        model = model[..line] + written + model[line + 1..]
      }
      :ok(pick) => {
        line = pick % model.size
        (slope, is_ok) = model[line]
        text = "A{4 * line + 2} ok"
        if is_ok or slope is :fitting {
          expect pad.call(text) fails Mistake.not_queried(_)
        } else {
          pad.call(text)
        }

        model[line] = (slope, true)
      }
    }

    open = pad.sheet.job.misfits(0)
    for line, (slope, is_ok) in model {
      expect open.any(misfit => misfit.is_on(line)) == (slope is not :fitting and not is_ok)
    }
  }
}
