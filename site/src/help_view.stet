import widgets/dialog
import widgets/shortcuts
import ./commands

table Example | typed: Str        | meaning: Str {
  single      | "12 6 1/2"        | `One panel. 12-6-1/2, 12'6.5" and 150.5" work too.`
  several     | "12 6 x8"         | "Eight the same. So is 8 @ 12 6."
  dash        | "12-3 x7"         | `Seven of 12' 3". A dash never means steps.`
  hip         | "12 6 to 3 x7"    | "Seven in even steps, counting both ends."
  number_pad  | "12-6..3*7"       | "The same, from the number pad."
  valley      | "12 6 to 3 x7 v"  | "The same along a valley, drawn hanging from the ridge."
  down        | "16 4 down x10"   | "Ten from one end, in the pitch's steps. Add v for a valley."
  up          | "2 11 up x10"     | "The same, from the short end."
  list        | "9 2, 9 4"        | "Two lines at once. Use it in a correction to slip in a missed panel."
  whole_feet  | "12 0, 6 0"       | "Two panels in whole feet. 12, 6 is refused, since it could be one."
  face        | "#Garage"         | "Start another face."
  pitch       | "pitch 6"         | "This face's pitch, from 1 to 24 in halves, which a new face takes. pitch 6/12 works too."
  meets       | "pitch 6 meets 8" | "Its hips and valleys meet 8/12 faces. A new face takes just the 6."
  across      | "across 40 6"     | "This face's whole width."
  off         | "pitch off"       | "Remove the pitch. across off removes the width."
  turn        | "B"               | "Go back to face B."
  correct     | "A16"             | "Open that panel's line to correct it. Empty the line to strike it out."
  confirm     | "A16 ok"          | "It sticks out, or its run is queried, but it's right. If both, type it twice."
  count_ok    | "A ok"            | "Face A's count is queried, but it's right."
  eave        | "eave 1 1/2"      | "Set the overhang, in inches."
  within      | "within 1/2"      | `Put cuts up to 1/2" apart on one line of the order. The distance is from 1/8" to 1".`
  within_off  | "within off"      | "Give every length its own line again."
  new         | "new"             | "Clear the pad. Just the last job with panels is kept, even after a reload. The read-back says when that drops another."
  last_job    | "last job"        | "Swap the kept job with the one on the pad. Type it again to swap back."
}

pub view Help() {
  <dialog.Dialog class="help" aria-label="Help" on.close={commands.close_help()}>
    <header>
      <h2>"Calling it down"</h2>
      <button on.click={commands.close_help()}>"Close"</button>
    </header>
    <p>
      "Type the lengths in laying order, just as they're measured on the roof. "
      <strong>"Leave the overhang out."</strong>
      " The order adds it once to every panel, even in a valley, and then rounds up. "
      "Nothing is added for an angled cut, so "
      <strong>"measure a panel at a hip or valley on its long side."</strong>
    </p>
    <div class="both">
      <dl class="examples">
        for example in Example.all {
          <dt>{example.typed}</dt>
          <dd>{example.meaning}</dd>
        }
      </dl>
      <div class="keys">
        <shortcuts.Sheet commands={commands.all}/>
        <p>
          <kbd>"↑"</kbd>" and "<kbd>"↓"</kbd>" open any line or face name for correction. "
          <kbd>"Esc"</kbd>" drops what you've typed."
        </p>
        <p>
          "After a mark, or a click on a sketched panel, "
          <strong>"lengths with no count replace just that panel."</strong>
          " One length for either end of a stepped run moves that end, and its steps with it."
        </p>
        <p>
          <strong>"A count, even x1, replaces the whole line."</strong>
          " A line of several panels needs one if you haven't named a panel."
        </p>
        <p>
          "The pitch's step is the cover × √(144 + pitch²) ÷ 12. "
          "With meets, that's multiplied by the other pitch over this one."
        </p>
        <p>
          <strong>"A stepped run is queried if it's over 2\" from what the pitch gives,"</strong>
          " from end to end. Level lines and single panels aren't checked, so correct an end or the "
          "count, or ok the run, before you correct a panel in its middle."
        </p>
        <p>
          <strong>"A count is queried if it isn't what the width needs."</strong>
          " While the face you're calling is short, only the order queries it. "
          "An ok for a run or a count holds while its numbers and the cover are unchanged."
        </p>
        <p>
          "The sketches' open queries are counted beside the entry. None of them blocks an order."
        </p>
        <p>
          "When near lengths share a line, it starts at the longest cut that's left, and takes in "
          "every cut that's within the distance of that one. "
          <strong>"They're all cut at the longest, so none comes up short."</strong>
          " The laying plan follows, and the sketches stay as measured."
        </p>
        <p>
          "A face of over 62 panels is sketched without lengths. "
          "Every laying plan has each panel's length and number, in rows if needed."
        </p>
      </div>
    </div>
  </dialog.Dialog>
}
