// Works out which panels an entry writes over, so that they can be shown before Enter.
import ./correction
import ./entry { Entry, Row }
import ./run { Run }
import ./sheet { Sheet }

// From the place `start` on a face, `removed` panels make way for `added` new ones. `runs` are the
// lengths that the entry stands for, and `line` is the one that it's written on.
pub data Splice {
  face: Int,
  line: Int,
  start: Int,
  removed: Int = 0,
  added: Int = 0,
  runs: List<Run> = [],
}

// `row` is the one that's being corrected, if any. An entry that isn't about panels removes none
// and adds none.
pub fn of(asked: Entry, sheet: Sheet, row: Row?) -> Splice {
  face = row?.face else sheet.face
  written = sheet.job.faces[face]
  (line, row_size) = match row {
    none => (written.runs.size, 0)
    some(Row { line: none, .. }) => (0, written.panel_count())
    some(Row { line: some(open), .. }) => (open, Int(written.runs[open].count))
  }

  start = written.start_of(line)
  match asked {
    :blank => Splice { face, line, start, removed: row_size }
    :runs(runs) => Splice {
      face,
      line,
      start,
      removed: row_size,
      added: runs.sum(run => run.count),
      runs,
    }
    :panel(index, given) => match correction.with_end_moved(written.runs[line], index, given) {
      none => Splice {
        face,
        line,
        start: start + index,
        removed: 1,
        added: given.size,
        runs: given,
      }
      // One length stands for the whole run, and changes every panel but the one at its other end.
      some(moved) => Splice {
        face,
        line,
        start: if index == 0 { start } else { start + 1 },
        removed: row_size - 1,
        added: row_size - 1,
        runs: [moved],
      }
    }
    else => Splice { face, line, start }
  }
}
