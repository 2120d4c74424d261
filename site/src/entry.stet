// Works out what a whole entry asks for. Nothing here changes the job.
import ./job { Job, Panel }
import ./length { FaceWidth, Overhang, Within }
import ./marks
import ./mistake { Mistake }
import ./pitch { Pitch, Step }
import ./queries { Query }
import ./run { Run }
import ./shorthand

// A row that's been written on the pad. With no line, it's the face's heading. If it was opened by
// one of its panels, `panel` is that one's place in the line.
pub data Row { face: Int, line: Int? = none, panel: Int? = none }

pub fn Row.at_panel(job: Job, panel: Panel) -> Row {
  start = job.faces[panel.face].start_of(panel.line)
  Row { face: panel.face, line: panel.line, panel: panel.place - start }
}

pub fn Row.whole(self) -> Row { Row { ..self, panel: none } }

pub fn Row.is_in(self, job: Job) -> Bool {
  face = job.faces.get(@face) else return false
  line = @line else return true
  0 <= line < face.runs.size and 0 <= (@panel else 0) < face.runs[line].count
}

// `panel` is lengths with no count, which take the place of one panel in the line that's open.
pub type Entry =
  | blank
  | runs(List<Run>)
  | panel(index: Int, given: List<Run>)
  | heading(name: Text)
  | overhang(Overhang)
  | within(Within?)
  | pitch(Pitch?)
  | width(FaceWidth?)
  | turn_to(face: Int)
  | correct(Row)
  | ok(face: Int, Query)
  | new_job
  | last_job

// The job is needed to look up a mark, such as A7. `step` is that of the face where lengths would
// land.
pub fn read(typed: Str, job: Job, step: Step? = none) -> Entry {
  claim if succeeds and result is :runs(runs) { runs.size > 0 }

  if typed.trim().strip_prefix("#") is some(name) { return :heading(name.trim()) }

  text = typed.trim().upper_ascii()
  if text.is_empty() { return :blank }
  if text == "NEW" { return :new_job }
  if text.words().list() is ["LAST", "JOB"] { return :last_job }
  if text.strip_prefix("EAVE") is some(inches) { return :overhang(shorthand.read_overhang(inches)) }
  if text.strip_prefix("WITHIN") is some(inches) { return :within(shorthand.read_within(inches)) }
  if text.strip_prefix("PITCH") is some(rise) { return :pitch(shorthand.read_pitch(rise)) }
  if text.strip_prefix("ACROSS") is some(width) { return :width(shorthand.read_width(width)) }

  for face in 0..job.faces.size {
    rest = text.strip_prefix(marks.letter(face)) else continue
    if rest.is_empty() { return :turn_to(face) }
    if rest.trim() == "OK" { return about_count(job, face) }
    number = (rest.strip_suffix("OK") else rest).trim().parse_digits(10) else continue
    return about_panel(job, face, number - 1, rest.ends_with("OK"))
  }

  :runs(shorthand.read_runs(typed, step: step))
}

fn about_count(job: Job, face: Int) -> Entry {
  claim if succeeds {
    result is :ok(its_face, :misfit(settled))
      and its_face == face
      and settled is :count(_, _, _)
      and job.misfits(face).has(settled)
  }

  open = queries.open_on(job, face)
  count = open.first_where(it => it is :misfit(:count(_, _, _)))
    else fail Mistake.not_queried("face {marks.letter(face)}'s count")

  :ok(face, count)
}

fn about_panel(job: Job, face: Int, place: Int, is_ok: Bool) -> Entry {
  // A mark opens the line that its panel came from, at that panel.
  claim if succeeds and not is_ok {
    result is :correct(Row { face: its_face, line: some(line), panel: some(index) })
      and its_face == face
      and line == job.panels(face)[place].line
      and job.faces[face].start_of(line) + index == place
  }

  // An "ok" never settles a query about some other panel, and the outline comes first.
  claim if succeeds and is_ok {
    if job.doubts(face).any(doubt => doubt.covers(place)) {
      result is :ok(its_face, :doubt(settled))
        and its_face == face
        and settled.covers(place)
        and job.doubts(face).has(settled)
    } else {
      result is :ok(its_face, :misfit(settled))
        and job.misfits(face).has(settled)
        and settled is :steps(line, _, _)
        and its_face == face
        and line == job.panels(face)[place].line
    }
  }

  mark = marks.mark(face, place)
  panels = job.panels(face)
  panel = panels.get(place) else fail Mistake.no_such_panel(mark)
  if not is_ok { return :correct(Row.at_panel(job, panel)) }

  open = queries.open_on(job, face)
  query = open.first_where(it => it.covers(panel)) else fail Mistake.not_queried(mark)
  :ok(face, query)
}

// Gives what someone would type to write this row.
pub fn Row.text_in(self, job: Job) -> Text {
  face = job.faces[@face]
  if @line is some(line) { shorthand.write(face.runs[line]) } else { "#{face.name}" }
}
