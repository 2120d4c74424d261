// A panel's mark is its face's letter and its place in the laying order, such as B7.
import ./job { Panel }

// I and O are left out, since I1 and O1 read as numbers when they're written on a panel.
const letters = "ABCDEFGHJKLMNPQRSTUVWXYZ"

// Faces go from A to Z, and then on to AA as a spreadsheet's columns do.
pub fn letter(face: Int) -> Text {
  require face >= 0

  last = "{Char(letters[face % letters.size])}"
  if face < letters.size { last } else { letter(face / letters.size - 1) + last }
}

pub fn mark(face: Int, place: Int) -> Text { "{letter(face)}{place + 1}" }

// Names some panels that lie side by side, such as A3-A9.
pub fn span(face: Int, from: Int, count: Int) -> Text {
  if count == 1 { mark(face, from) } else { "{mark(face, from)}-{mark(face, from + count - 1)}" }
}

// Names all the panels, with one span for each stretch of neighbors.
pub fn spans(panels: [Panel]) -> List<Text> {
  var found = List<Text>(), start = 0
  for i, panel in panels {
    if panels.get(i + 1) is some(next)
        and (next.face, next.place) == (panel.face, panel.place + 1) {
      continue
    }

    found.push(span(panel.face, panels[start].place, i + 1 - start))
    start = i + 1
  }

  found
}

expect [0, 8, 23, 24, 25, 48].map(letter) == ["A", "J", "Z", "AA", "AB", "BA"]

test "a span stops at a gap, and at the end of its face" {
  panels = [(0, 0), (0, 2), (0, 3), (0, 4), (1, 5)].map(((face, place)) => Panel {
    face,
    place,
    line: 0,
    measured: 1,
    cut: 1,
    is_valley: false,
  })

  expect spans(panels) == ["A1", "A3-A5", "B6"]
}
