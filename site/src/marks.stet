// A panel's mark is its face's letter and its place in the laying order, such as B7.
import ./job { Panel }

// I and O are left out, since I1 and O1 read as numbers when they're written on a panel.
const letters = "ABCDEFGHJKLMNPQRSTUVWXYZ"

// This counts through the alphabet, so that it checks the list of letters too.
spec fn lettered(face: Int) -> [u8] {
  claim result.size > 0 and every c in result { 'A' <= c <= 'Z' and c != 'I' and c != 'O' }

  last = face.floor_mod(24)
  skipped = if last < 8 { 0 } else if last < 13 { 1 } else { 2 }
  (if face < 24 { [] } else { lettered(face / 24 - 1) }) + [u8(Int('A') + last + skipped)]
}

spec fn marked(face: Int, place: Int) -> [u8] { lettered(face) + signed_decimal(place + 1) }

// Faces go from A to Z, and then on to AA as a spreadsheet's columns do.
pub fn letter(face: Int) -> Text {
  require face >= 0
  claim result == lettered(face)

  last = "{Char(letters[face % letters.size])}"
  if face < letters.size { last } else { letter(face / letters.size - 1) + last }
}

pub fn mark(face: Int, place: Int) -> Text {
  claim result == marked(face, place)

  "{letter(face)}{place + 1}"
}

// Names some panels that lie side by side, such as A3-A9.
pub fn span(face: Int, from: Int, count: Int) -> Text {
  claim if count == 1 { result == marked(face, from) }
  claim if count > 1 {
    result == marked(face, from) + "-" + marked(face, from + count - 1)
  }

  if count == 1 { mark(face, from) } else { "{mark(face, from)}-{mark(face, from + count - 1)}" }
}

// Some panels that lie side by side.
data Stretch { face: Int, from: Int, count: Int }

spec fn Stretch.places(self) -> [(Int, Int)] {
  range_list(@from, @from + @count).map(place => (@face, place))
}

spec fn places_of(panels: [Panel]) -> [(Int, Int)] {
  panels.map(panel => (panel.face, panel.place))
}

// Splits the panels into stretches of neighbors.
fn stretches(panels: [Panel]) -> List<Stretch> {
  claim result.flat_map(stretch => stretch.places()) == places_of(panels)
  claim every stretch in result { stretch.count > 0 }

  var found = List<Stretch>(), start = 0
  for i, panel in panels {
    invariant 0 <= start <= i and (i < panels.size or start == i)
    invariant found.flat_map(stretch => stretch.places()) == places_of(panels[..start])
    invariant if i < panels.size {
      every at in start..=i {
        panels[at].face == panels[start].face
          and panels[at].place == panels[start].place + at - start
      }
    }

    if panels.get(i + 1) is some(next)
        and (next.face, next.place) == (panel.face, panel.place + 1) {
      continue
    }

    found.push(Stretch { face: panel.face, from: panels[start].place, count: i + 1 - start })
    start = i + 1
  }

  found
}

// Names all the panels, with one span for each stretch of neighbors.
pub fn spans(panels: [Panel]) -> List<Text> {
  claim result.size == stretches(panels).size
  claim every i, it in stretches(panels) { result[i] == span(it.face, it.from, it.count) }

  stretches(panels).map(it => span(it.face, it.from, it.count))
}

proof fn letters_differ(face: Int, other: Int) {
  require face >= 0 and other >= 0 and lettered(face) == lettered(other)
  claim face == other

  // The last letters match, and by induction so do those before them.
  size = lettered(face).size
  prove lettered(face)[size - 1] == lettered(other)[size - 1]
  if face >= 24 and other >= 24 {
    prove lettered(face / 24 - 1) == lettered(face)[..size - 1]
    letters_differ(face / 24 - 1, other / 24 - 1)
  }
}

// No two panels have the same mark.
pub proof fn marks_differ(face: Size, place: Size, other_face: Size, other_place: Size) {
  require marked(face, place) == marked(other_face, other_place)
  claim face == other_face and place == other_place

  // A mark's letters end at its first digit.
  (size, other_size) = (lettered(face).size, lettered(other_face).size)
  prove marked(face, place)[size] <= '9' and marked(other_face, other_place)[other_size] <= '9'
  prove size == other_size

  // So the letters match, and so do the numbers.
  letters_differ(face, other_face)
  prove signed_decimal(place + 1) == signed_decimal(other_place + 1)
}

expect [0, 8, 23, 24, 25, 48].map(letter) == ["A", "J", "Z", "AA", "AB", "BA"]

test "a span stops at a gap, and at the end of its face" {
  panels = [(0, 0), (0, 2), (0, 3), (0, 4), (1, 5)].map(((face, place)) => Panel {
    face,
    place,
    line: 0,
    measured: 1,
    cut: 1,
    is_valley: false,
  })

  expect spans(panels) == ["A1", "A3-A5", "B6"]
}
