// What Enter would do, worked out once for all that shows it. From the typed text onward:
// 1. `Pad.reading` says what it asks for, by entry.stet and, if a row is open, correction.stet.
// 2. `Sheet.after` gives the sheet as that would leave it. Enter itself takes these same two steps.
// 3. splice.stet says which panels that writes over.
// 4. readback.stet puts it all into words, and the sketch pencils in the new panels.
import ./entry { Entry, Row }
import ./mistake { Mistake }
import ./pad { Pad }
import ./sheet { Sheet }
import ./splice { Splice }

pub type Preview = refused(Mistake) | accepted(Change)

// `row` is the one that's being corrected, if any.
pub data Change { asked: Entry, row: Row?, before: Sheet, after: Sheet, splice: Splice }

pub fn Preview.of(pad: Pad) -> Preview {
  asked = pad.reading() catch mistake { return :refused(mistake) }
  (before, row) = (pad.sheet, pad.correcting)
  :accepted(Change {
    asked,
    row,
    before,
    after: before.after(asked, row),
    splice: splice.of(asked, before, row),
  })
}
