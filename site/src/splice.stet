// Works out which panels an entry writes over, so that they can be shown before Enter.
import ./correction
import ./entry { Entry, Row }
import ./sheet { Sheet }

// From the place `start` on a face, `removed` panels make way for `added` new ones.
pub data Splice { face: Int, start: Int, removed: Int, added: Int }

// `row` is the one that's being corrected, if any. Gives none if the entry isn't about panels.
pub fn of(asked: Entry, sheet: Sheet, row: Row?) -> Splice? {
  face = row?.face else sheet.face
  written = sheet.job.faces[face]
  (start, removed) = match row {
    none => (written.panel_count(), 0)
    some(Row { line: none, .. }) => (0, written.panel_count())
    some(Row { line: some(line), .. }) => (written.start_of(line), Int(written.runs[line].count))
  }

  match asked {
    :blank => Splice { face, start, removed, added: 0 }
    :runs(runs) => Splice { face, start, removed, added: runs.sum(run => run.count) }
    :panel(index, given) => {
      if not correction.moves_an_end(written.runs[try row?.line], index, given) {
        return Splice { face, start: start + index, removed: 1, added: given.size }
      }

      // The run's other end stays as it is.
      moved = removed - 1
      Splice {
        face,
        start: if index == 0 { start } else { start + 1 },
        removed: moved,
        added: moved,
      }
    }
    else => none
  }
}
