// Splits what was typed into numbers and signs.
import ./length { inch }
import ./mistake { Mistake }
import ./pitch { Direction }

// A decimal or a fraction is held in sixteenths.
pub type Token =
  | whole(Int)
  | decimal(Int)
  | fraction(Int)
  | feet
  | inches
  | to
  | going(Direction)
  | times
  | at
  | valley

const digits = ascii_set("0123456789")
const number_bytes = ascii_set("0123456789./")
const letters = ascii_set_where(c => c is 'a'..='z')

// A phone's keyboard curls quotes and joins dots by itself.
const respellings: List<(Text, Text)> = [
  ("’", "'"), ("‘", "'"), ("′", "'"), ("”", `"`), ("“", `"`), ("\u{2033}", `"`), ("''", `"`),
  ("×", "*"), ("…", ">"), ("...", ">"), ("..", ">"),
]

pub fn read(typed: Str) -> List<Token> {
  var text = typed.lower_ascii()
  for (fancy, plain) in respellings { text = text.replace(fancy, plain) }

  var tokens = List<Token>(), at = 0
  while at < text.size {
    word = first_word(text[at..])

    // 12 .5 may be 12.5 with a slip of the thumb.
    if word.starts_with(".") and tokens.last() is some(:whole(_)) { fail Mistake.feet_or_inches }
    is_gap = word.is_blank() or (word == "-" and joins_one_length(text[..at], text[at + 1..]))
    if not is_gap {
      tokens.push(if number_bytes.has(word[0]) { number(word) } else { sign(word) })
    }

    at += word.size
  }

  tokens
}

fn first_word(text: Str) -> Text {
  end = max(text.bytes.skip(0, number_bytes), text.bytes.skip(0, letters))
  if end > 0 { return text[..end] }
  for character in text.chars { return "{character}" }
  ""
}

// A dash is part of a length in 12-6 or 12' - 6". In 12 - 6 it might mean "to", so it isn't read.
fn joins_one_length(before: Str, after: Str) -> Bool {
  if before.trim().ends_with("'") { return is_digit(after.trim().bytes.first()) }
  is_digit(before.bytes.last()) and is_digit(after.bytes.first())
}

fn is_digit(byte: u8?) -> Bool { byte is some(found) and digits.has(found) }

fn sign(word: Str) -> Token {
  match word {
    "'" | "ft" | "feet" => :feet
    `"` | "in" | "inches" => :inches
    "to" | "t" | ">" => :to
    "up" => :going(:up)
    "down" => :going(:down)
    "x" | "*" => :times
    "@" | "at" => :at
    "v" | "valley" => :valley
    else => fail Mistake.unknown(word)
  }
}

// A number that isn't a whole count of sixteenths is refused, so reading never rounds.
fn number(word: Str) -> Token {
  if word.cut('/') is (above, some(below)) {
    (top, bottom) = (digits_in(above, word), digits_in(below, word))
    if bottom is not (2 | 4 | 8 | 16) or top >= bottom { fail Mistake.not_on_tape(word) }
    return :fraction(top * inch / bottom)
  }

  if word.cut('.') is (before, some(after)) {
    sixteenths = digits_in(after, word) * inch
    scale = Int(10).pow(after.size)
    if sixteenths % scale != 0 { fail Mistake.not_on_tape(word) }
    return :decimal(digits_in("0{before}", word) * inch + sixteenths / scale)
  }

  :whole(digits_in(word, word))
}

// No length or count needs this many digits, and the limit keeps the sums from overflowing.
const max_digits = 9

fn digits_in(part: Str, word: Str) -> Int {
  if part.size > max_digits { fail Mistake.unknown(word) }
  part.parse_digits(10) else fail Mistake.unknown(word)
}
