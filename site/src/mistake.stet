import ./run { max_count }

// Why the pad refused something. Each message says what to type instead.
pub type Mistake =
  | unknown(word: Text)
  | not_on_tape(number: Text)
  | no_length
  | feet_or_inches
  | one_or_two
  | feet_then_number(feet: Int, number: Int)
  | too_many_inches
  | too_long
  | zero
  | no_count
  | no_panel_named(count: Int, first_mark: Text)
  | queried_run(first_mark: Text, last_mark: Text)
  | bad_count
  | one_step
  | no_pitch
  | bad_far_end
  | bad_overhang
  | bad_within
  | bad_pitch
  | bad_width
  | no_such_panel(mark: Text)
  | not_queried(subject: Text)
  | not_a_heading
  | nothing_kept
  | unfinished
  | out_of_date

pub fn Mistake.message(self) -> Text {
  match self {
    :unknown(word) => "Can't read “{word}”. A length looks like 12 6 1/2."
    :not_on_tape(number) => "{number} isn't a mark on a tape. A length looks like 12 6 3/8."
    :no_length => "Give feet, inches and any fraction, like 12 6 1/2."
    :feet_or_inches => "Is that part of a foot or of an inch? Give the inches too, like 12 0 1/2."
    :one_or_two => "Is that one panel or two? Drop the comma, or give each its feet, like 12, 0 6."
    :feet_then_number(feet, number) =>
      "Is that one panel or two? Type {feet} {number} for one, or {feet} 0, {number} 0 for two."
    :too_many_inches => "The inches after the feet have to be under 12."
    :too_long => "That's 100 feet or more. Is a space missing after the feet?"
    :zero => "A panel has to be longer than nothing."
    :no_count => "How many panels? End with the count, like x8."
    :no_panel_named(count, mark) => "How many panels? End with the count, like x{count}. "
      + "For just one, give its mark, like {mark}."
    :queried_run(first, last) => "This run doesn't fit the pitch. "
      + "Correct an end, {first} or {last}, or the count. If it's right, type {first} ok first."
    :bad_count => "The count is a whole number from 1 to {max_count}, like x8."
    :one_step => "A stepped run needs at least 2 panels, its first and its last."
    :no_pitch => "That face has no pitch to step by. Give it one, like pitch 6, or give both ends."
    :bad_far_end =>
      "The far end has to be above zero and under 100 feet. Check the length and the count."
    :bad_overhang => "Give the overhang in inches, from 0 to 12, like 1 1/2."
    :bad_within =>
      "Give the distance in inches, from 1/8 to 1, like within 1/2, or type within off."
    :bad_pitch => "A pitch is from 1 to 24 in halves, like pitch 4.5 or pitch 6 meets 8."
    :bad_width => "A width is feet and inches, above zero and under 1,000 feet, like across 40 6."
    :no_such_panel(mark) => "There's no panel {mark} on this pad."
    :not_queried(subject) => "Nothing is queried about {subject}."
    :not_a_heading => "This line is the face's name, like #Garage. Esc goes back to lengths."
    :nothing_kept => "No job has been cleared, so there's none to bring back."
    :unfinished => "Finish this correction first. Enter keeps it, and Esc drops it."
    :out_of_date => "Another tab had changed this job. Look it over, and then try again."
  }
}
