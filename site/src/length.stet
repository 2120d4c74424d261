// Every length is a whole number of sixteenths of an inch, so that no sum is ever approximate.

pub const inch = 16
pub const foot = 12 * inch

// No truck carries a 100-foot panel, so a number such as 126 is "12 6" with its space missing.
pub type Length = Int where 0 < it < 100 * foot

// The whole width of a face.
pub type FaceWidth = Int where 0 < it < 1000 * foot

pub type Overhang = Int where 0 <= it <= foot

// How far apart cuts can be, and still share a line of the order.
pub type Within = Int where inch / 8 <= it <= inch

// The marks on a tape, from one inch up to the next.
spec fn tape_mark(sixteenths: Int) -> [u8] {
  match sixteenths % 16 {
    0 => ""
    8 => "1/2"
    4 | 12 => "{sixteenths % 16 / 4}/4"
    2 | 6 | 10 | 14 => "{sixteenths % 16 / 2}/8"
    else => "{sixteenths % 16}/16"
  }
}

// How a length is read off a tape. These have their own numbers, so they check the constants too.
spec fn inches_on_tape(sixteenths: Int) -> [u8] {
  whole = sixteenths / 16
  if sixteenths % 16 == 0 { "{whole}\"" } else { "{whole} ".bytes + tape_mark(sixteenths) + `"` }
}

pub spec fn on_tape(sixteenths: Int) -> [u8] {
  "{sixteenths / 192}' ".bytes + inches_on_tape(sixteenths % 192)
}

// Gives the part under an inch in its lowest terms, such as "3/8", or "" if there is none.
pub fn fraction(length: Int) -> Text {
  claim if length >= 0 { result == tape_mark(length) }

  var top = length % inch, bottom = inch
  if top == 0 { return "" }
  while top % 2 == 0 {
    top /= 2
    bottom /= 2
  }

  "{top}/{bottom}"
}

// Gives the feet and whole inches, which go before the fraction and the inch mark.
pub fn whole_part(length: Int) -> Text { "{length / foot}' {length % foot / inch}" }

// Writes a length as a supplier reads it, such as 12' 6 1/2".
pub fn feet_and_inches(length: Int) -> Text {
  claim if length >= 0 { result == on_tape(length) }

  "{whole_part(length)} {fraction(length)}".trim() + `"`
}

// Writes a short length without its feet, such as 1 1/2" or 3/4".
pub fn inches(length: Int) -> Text {
  claim if length == 0 or length >= 16 { result == inches_on_tape(length) }
  claim if 0 < length < 16 { result == tape_mark(length) + `"` }

  whole = if 0 < length < inch { "" } else { "{length / inch}" }
  "{whole} {fraction(length)}".trim() + `"`
}

expect feet_and_inches(12 * foot) == `12' 0"`
expect feet_and_inches(12 * foot + 6 * inch + 8) == `12' 6 1/2"`
expect feet_and_inches(foot - 1) == `0' 11 15/16"`
expect feet_and_inches(3 * foot + 6) == `3' 0 3/8"`
expect [0, 12, 24, foot].map(inches) == [`0"`, `3/4"`, `1 1/2"`, `12"`]
