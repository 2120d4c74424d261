import widgets/dialog
import widgets/shortcuts
import ./commands

table Example | typed: Str       | meaning: Str {
  single      | "12 6 1/2"       | `One panel. 12-6-1/2, 12'6.5" and 150.5" work too.`
  several     | "12 6 x8"        | "Eight the same. So is 8 @ 12 6."
  dash        | "12-3 x7"        | `Seven of 12' 3". A dash never means steps.`
  hip         | "12 6 to 3 x7"   | "Seven in even steps, counting both ends."
  number_pad  | "12-6..3*7"      | "The same, from the number pad."
  valley      | "12 6 to 3 x7 v" | "The same along a valley, drawn hanging from the ridge."
  list        | "9 2, 9 4"       | "Two lines at once. Use it in a correction to slip in a missed panel."
  whole_feet  | "12 0, 6 0"      | "Two panels in whole feet. 12, 6 is refused, since it could be one."
  face        | "#Garage"        | "Start another face."
  turn        | "B"              | "Go back to face B."
  correct     | "A16"            | "Open that panel's line to correct it. Empty the line to strike it out."
  confirm     | "A16 ok"         | "It sticks out, but it's right."
  eave        | "eave 1 1/2"     | "Set the overhang, in inches."
  new         | "new"            | "Clear the pad. The last job with panels is kept, even after a reload."
  last_job    | "last job"       | "Swap the kept job with the one on the pad. Type it again to swap back."
}

pub view Help() {
  <dialog.Dialog class="help" aria-label="Help" on.close={commands.close_help()}>
    <header>
      <h2>"Calling it down"</h2>
      <button on.click={commands.close_help()}>"Close"</button>
    </header>
    <p>
      "Type the lengths in laying order, just as they're measured on the roof. "
      <strong>"Leave the overhang out."</strong>
      " The order adds it once to every panel, even in a valley, and then rounds up. "
      "Nothing is added for an angled cut, so "
      <strong>"measure a panel at a hip or valley on its long side."</strong>
    </p>
    <div class="both">
      <dl class="examples">
        for example in Example.all {
          <dt>{example.typed}</dt>
          <dd>{example.meaning}</dd>
        }
      </dl>
      <div class="keys">
        <shortcuts.Sheet commands={commands.all}/>
        <p>
          <kbd>"↑"</kbd>" and "<kbd>"↓"</kbd>" open any line or face name for correction. "
          <kbd>"Esc"</kbd>" drops what you've typed."
        </p>
        <p>
          "After a mark, or a click on a sketched panel, "
          <strong>"lengths with no count replace just that panel."</strong>
          " One length for either end of a stepped run moves that end, and its steps with it."
        </p>
        <p>
          <strong>"A count, even x1, replaces the whole line."</strong>
          " A line of several panels needs one if you haven't named a panel."
        </p>
        <p>
          "A face of over 62 panels is sketched without lengths. Its laying plan has them, in rows."
        </p>
      </div>
    </div>
  </dialog.Dialog>
}
