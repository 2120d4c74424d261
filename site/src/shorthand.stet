// Reads and writes lengths and runs as the foreman types them. Whatever could mean two things is
// refused, since a wrong guess becomes a wrong panel.
import ./length { FaceWidth, Length, Overhang, Within, foot, inch }
import ./mistake { Mistake }
import ./pitch { Pitch, Rise, Step }
import ./run { Count, Run }
import ./tokens { Token }

// Reads one run, or several with commas between them. A comma needs a space after it, since "12,6"
// may have been meant as one length. `step` is that of the face that they're for, if it has a
// pitch.
pub fn read_runs(text: Str, step: Step? = none) -> List<Run> {
  claim if succeeds { result.size > 0 }

  var runs = List<Run>(), before = List<Token>()
  for part in text.split(',') {
    words = tokens.read(part)
    if not runs.is_empty() {
      if ending_feet(before) is some(feet)
          and starting_number(words) is some(number)
          and 0 < number < 12 {
        fail Mistake.feet_then_number(feet, number)
      }

      if not part.starts_with(" ") { fail Mistake.unknown(",") }
      if starts_with_loose_inches(words) { fail Mistake.one_or_two }
    }

    runs.push(run_of(words, step))
    before = words
  }

  runs
}

// These are all of Unicode's, since a word processor or a phone may use any of them.
const line_breaks = ["\r", "\u{b}", "\u{c}", "\u{85}", "\u{2028}", "\u{2029}"]

// Puts several lines on one, with commas between those that aren't blank. A line keeps the spaces
// at its ends, since it may go on from what's been typed.
pub fn with_commas(pasted: Str) -> Text {
  var text: Text = pasted
  for line_break in line_breaks { text = text.replace(line_break, "\n") }
  if not text.has('\n') { return text }
  text.lines().filter(line => not line.is_blank()).join(", ")
}

// Gives the feet if these end with a length in whole feet alone, as 12' and 8 @ 12 do.
fn ending_feet(words: [Token]) -> Int? {
  start = (words.find_last_where(word => word is :at | :to) else -1) + 1
  [:whole(feet)] = without_last(words[start..], :feet) else return none
  feet
}

// Gives the number if these start with a length that's a bare number, as 6 and 6 x8 do.
fn starting_number(words: [Token]) -> Int? {
  end = words.find_where(word => word is :times | :to | :going(_) | :valley) else words.size
  [:whole(number)] = words[..end] else return none
  number
}

// Whether these could be the rest of the length before them, as in 12', 6".
fn starts_with_loose_inches(words: [Token]) -> Bool {
  end = words.find(:inches) else return false
  sixteenths = inches_of(words[..end]) catch _ { return false }
  sixteenths < foot
}

// Whether lengths have a count anywhere in them, even x1. What can't be read as lengths has none.
pub fn has_count(text: Str) -> Bool {
  text.split(',').list().any(part => tokens.read(part).any(word => word is :times | :at)) catch _ {
    false
  }
}

pub fn read_overhang(text: Str) -> Overhang {
  sixteenths = inches_of(tokens.read(text)) catch _ { fail Mistake.bad_overhang }
  Overhang.of(sixteenths) else fail Mistake.bad_overhang
}

// These three give none for "off".
pub fn read_within(text: Str) -> Within? {
  if is_off(text) { return none }

  sixteenths = inches_of(tokens.read(text)) catch _ { fail Mistake.bad_within }
  some(Within.of(sixteenths) else fail Mistake.bad_within)
}

pub fn read_pitch(typed: Str) -> Pitch? {
  if is_off(typed) { return none }

  text = typed.lower_ascii()
  (own, some(other)) = text.cut_text("meets") else return Pitch { rise: read_rise(text) }
  Pitch { rise: read_rise(own), meets: read_rise(other) }
}

pub fn read_width(text: Str) -> FaceWidth? {
  if is_off(text) { return none }

  sixteenths = distance_of(tokens.read(text)) catch _ { fail Mistake.bad_width }
  some(FaceWidth.of(sixteenths) else fail Mistake.bad_width)
}

fn is_off(text: Str) -> Bool { text.trim().equals_no_case_ascii("off") }

fn read_rise(text: Str) -> Rise {
  number = text.trim().strip_suffix("/12") else text
  sixteenths = inches_of(tokens.read(number)) catch _ { fail Mistake.bad_pitch }
  half = inch / 2
  if sixteenths % half != 0 { fail Mistake.bad_pitch }
  Rise.of(sixteenths / half) else fail Mistake.bad_pitch
}

// Writes a run in the way that `read_runs` reads it.
pub fn write(run: Run) -> Text {
  var text = write_length(run.first)
  if run.last != run.first { text.add(" to {write_length(run.last)}") }
  if run.count > 1 { text.add(" x{run.count}") }
  if run.is_valley { text.add(" v") }
  text
}

fn write_length(sixteenths: Length) -> Text {
  "{sixteenths / foot} {sixteenths % foot / inch} {length.fraction(sixteenths)}".trim()
}

fn run_of(words: [Token], step: Step?) -> Run {
  is_valley = words.last() == Token.valley
  (lengths, given_count) = split_count(without_last(words, :valley))
  if lengths.last() is some(:going(direction)) {
    (start, count) = (length_of(lengths[..lengths.size - 1]), stepped_count(given_count))
    known = step else fail Mistake.no_pitch
    run = known.run_from(start, direction, count) else fail Mistake.bad_far_end
    return Run { ..run, is_valley }
  }

  middle = lengths.find(:to) else {
    only = length_of(lengths)
    return Run { first: only, last: only, count: given_count else 1, is_valley }
  }

  (first, last) = (length_of(lengths[..middle]), length_of(lengths[middle + 1..]))
  Run { first, last, count: stepped_count(given_count), is_valley }
}

fn stepped_count(given: Count?) -> Count {
  count = given else fail Mistake.no_count
  if count == 1 { fail Mistake.one_step }
  count
}

// The count comes last as in "12 6 x8", or first as in "8 @ 12 6".
fn split_count(words: [Token]) -> ([Token], Count?) {
  if words.find(:at) is some(at) { return (words[at + 1..], count_of(words[..at])) }
  if words.find(:times) is some(at) { return (words[..at], count_of(words[at + 1..])) }
  (words, none)
}

fn count_of(words: [Token]) -> Count {
  match words {
    [] => fail Mistake.no_count
    [:whole(count)] => Count.of(count) else fail Mistake.bad_count
    else => fail Mistake.bad_count
  }
}

fn length_of(words: [Token]) -> Length {
  sixteenths = distance_of(words)
  if sixteenths == 0 { fail Mistake.zero }
  Length.of(sixteenths) else fail Mistake.too_long
}

fn distance_of(words: [Token]) -> Int {
  match words {
    [:whole(feet)] | [:whole(feet), :feet] => feet * foot
    [:decimal(sixteenths_of_a_foot), :feet] => sixteenths_of_a_foot * 12
    [:decimal(_)] | [:whole(_), :fraction(_)] => fail Mistake.feet_or_inches
    [:whole(feet), :feet, ..] => feet * foot + under_a_foot(words[2..])
    [:whole(feet), :whole(_) | :decimal(_), ..] => feet * foot + under_a_foot(words[1..])
    _ if words.last() == Token.inches => inches_of(words)
    else => fail Mistake.no_length
  }
}

fn under_a_foot(words: [Token]) -> Int {
  sixteenths = inches_of(words)
  if sixteenths >= foot { fail Mistake.too_many_inches }
  sixteenths
}

fn inches_of(words: [Token]) -> Int {
  match without_last(words, :inches) {
    [:whole(whole)] => whole * inch
    [:whole(whole), :fraction(part)] => whole * inch + part
    [:decimal(sixteenths)] | [:fraction(sixteenths)] => sixteenths
    else => fail Mistake.no_length
  }
}

fn without_last(words: [Token], ending: Token) -> [Token] {
  if words.last() == ending { words[..words.size - 1] } else { words }
}
