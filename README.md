# Roof Panel Cut Order

An order pad for metal roofing. Type the panel lengths as they're called down, and it fills in the
stepped runs, sketches each face so that a misheard number sticks out, and groups the lengths for
the supplier. It has no server, and keeps the job in the browser.

It's written in Stet, whose pages are experimental. It has only been tried in Chromium.

    stet run --watch                 # serves the page
    stet prove --thorough
    stet test --thorough --scripts

## What the owner has settled

1. **A mark corrects its own panel.** A mark, or a click on a sketched panel, opens that panel's
   line. On a line of several panels:
   - Lengths with no count take the place of just that panel. The others keep their lengths, and a
     valley stays a valley.
   - But one length for the first or last panel of a stepped run becomes that end of the run, and
     the steps are filled in afresh.
   - An entry with a count anywhere, even `x1`, replaces the whole line. A blank strikes it out.
   - If no panel was named, as with the arrow keys, lengths with no count are refused.
   - They're also refused if they'd break a run into several lines while its pitch query is open.

   The read-back names the marks that will change, and how many panels the face will gain or lose.
2. **The last job that was cleared is kept,** with its heading, settings and "ok"s, through reloads.
   Clearing a pad with no panels leaves it as it is. `last job` swaps it with the job on the pad,
   and is refused if nothing is kept. One undo takes back a clearing or a swap, for both jobs.
   Just one job is kept, so the read-back of `new` says when it will drop one that has panels.
3. **Nothing is added for an angled cut,** so a panel at a hip or valley is measured on its long
   side. The help and the read-back of a stepped run say so. Valley panels get the overhang too.
4. **`12, 6` is refused,** as is any comma between whole feet alone and a bare number under 12.
   `12-3 x7` is seven panels of 12' 3".
5. **Every laying plan has every panel's number and cut length.** A face of over 43 panels is drawn
   in rows, at one scale. No row is cut by a page break. The sketch stays in one row.
6. **A face can have a pitch and a width.** A pitch is from 1 to 24 in halves, and a width is under
   1,000 feet. A new face takes the pitch of the one that's being called, without any `meets`, and
   a blank face that's given its name keeps its own pitch and width.
7. **The step** is the panel's cover times √(144 + pitch²) ÷ 12. With `meets`, that's multiplied by
   the other pitch over this one. It's only rounded to be shown.
8. **A run or a count that doesn't fit is queried,** which never blocks an order.
   - A stepped run is queried when the difference between its ends is over 2" away from its count,
     less one, times the step. **Level lines and single panels aren't checked against the pitch.**
   - A face needs its width divided by the cover, rounded up, in panels, and any other count is
     queried. While the face that's being called is short, its sketch just says how many are to go,
     but the order still queries it.
   - A note beside the entry says how many queries the sketches have open.
9. **An "ok" is for those very numbers,** including the cover. Any mark of a run with `ok` settles
   that line alone, even if its marks later shift. If that panel also breaks the outline, the first
   `ok` settles only that. `A ok` settles face A's count.
10. **`up` and `down` work out a run's far end** from the step of the face that it lands on, taken up
    to a sixteenth. It's then an ordinary stepped line. It's refused with no pitch, a count under
    two, or a far end that's not above zero and under 100 feet.
11. **`within 1/2` puts near lengths on one line of the order.** The distance is from 1/8" to 1".
    - Working down the order, a line starts at the longest cut that isn't on one yet, and takes in
      every cut, on any face, that's no more than the distance from that one.
    - **A shared line is always cut at its longest length,** even if most of its panels are shorter.
    - The distance is on top of the rounding, so with both at 1" a panel can be nearly 2" over. One
      that's under the rounding step combines nothing, but it's still shown.
    - Sharing a line never changes a cut by more than the distance. The order, the copied message
      and the laying plan give each panel the same length.
    - The lines are worked out afresh whenever the job changes. The pad's lines, the sketches and
      the queries go by the measured lengths.
    - It's for the whole job, is saved and undone, and outlasts `new`. It's off at first, in the
      sample and in old saves, and then only equal cuts share a line.
    - Its read-back says how many lines the order has, and will have. While it's on, the pad shows
      it, and the order's note ends by saying that near lengths are already combined.
12. **Once a panel that sticks out has its "ok", the other panels are judged as though it stood in
    line.** A query still quotes the lengths that were called.
    - In line means on the line through two other panels that follow one another. Of the three such
      lines that are nearest, it's the one with the middle slope, since a misheard panel tilts one
      up and one down.
    - Where the face jumps at that panel, it goes with the side that it's nearer to. So if more
      panels of its length follow, the jump up or down to it is queried.
    - **It can still miss** a wrong number that fits the outline, such as one that could start a
      hip, and any on a face that has only two panels with no "ok". Within three panels of a corner
      or of another wrong number, or on a face of four, it can miss one or query the wrong panel.
13. **Outside the help and the other text boxes, what's typed reaches the entry whole and in order,**
    and never changes the cover or the rounding.
    - However a line was opened or left, typing goes on from the end of the half-typed entry.
      Typing over a line that has just been opened replaces its text.
    - While the entry holds any text, a space, Enter and Backspace do what they'd do in it, from
      anywhere that a digit reaches it. While it's empty, they work the buttons.
14. **A pasted line break is a comma,** so `12` and `6` on two lines are refused, as `12, 6` is. Blank
    lines, and a break at either end, are ignored. Nothing is entered until Enter.

## Using it

It opens on a sample roof with one misheard number. Type `A16`, Enter, `16 4`, Enter to mend that,
and `new` to start your own. Give lengths in laying order, as measured, **without the overhang**.

| Type | For |
|-|-|
| `12 6 1/2` | One panel. `12-6-1/2`, `12'6.5"` and `150.5"` work too |
| `12 6 x8` or `8 @ 12 6` | Eight the same |
| `12 6 to 3 x7` or `12-6..3*7` | Seven in even steps, counting both ends. Add `v` to draw a valley |
| `16 4 down x10` or `2 11 up x10` | Ten from one end, in the pitch's steps. `v` works here too |
| `9 2, 9 4` | Several lines at once, which is also how a correction slips in a missed panel |
| `#Garage` | A new face. Its letter, such as `B`, goes back to it |
| `pitch 6` or `pitch 6/12` | The pitch of the face that's being called. `pitch off` removes it |
| `pitch 6 meets 8` | The same, where its hips and valleys meet 8/12 faces |
| `across 40 6` | That face's whole width. `across off` removes it |
| `A16` | Correct that panel, or with a count its whole line. Empty the line to strike it out |
| ↑ and ↓ | Correct a whole line, or a face's name |
| `A16 ok` | It sticks out, or its run doesn't fit the pitch, but it's right |
| `A ok` | Face A's count doesn't fit its width, but it's right |
| `eave 1 1/2` | The overhang, in inches |
| `within 1/2` | Put cuts up to 1/2" apart on one line, at the longest. `within off` ends it |
| `last job` | Swap the job on the pad with the last one that was cleared |

Ctrl+Z undoes an entry, Ctrl+Enter flips to the order, Ctrl+Shift+Enter copies it, and Ctrl+P prints
it with a laying plan. On a Mac, use ⌘. `?` lists everything.

## The rules

The rules below are proved, in the files named, which are in site/src. A rule says so where a part of
it is only tested. These gaps apply to them all:

- **Reading an entry is only tested:** which entries are refused, what the others mean, whether one
  has a count, and the text that an opened line shows.
- **The page is only tested:** that a key or a click calls the right rule, that the order is made
  from the job on the pad, and that the screen and the printout show what the rules gave. That
  includes where a key or a paste lands, each bar's size, place and label, the read-back, the
  queries and the warnings. Dropping text on the entry was only tried by hand.
- **Saving, and hearing from another tab, are only tested.** So is finding a panel that sticks out.
- **Printing is partly untested.** Tests press Print and read the page in its print styles, but none
  sees the print dialog. Where the pages break was only checked by eye, in a PDF.
- **The proofs don't rule out a panic.** The limits on a length, a count, a pitch, a width, the
  overhang and the `within` distance are checked as an entry or a saved job is read.

### Cuts and the order

- **The overhang is added exactly once, and rounding never makes a panel shorter.** A panel's own cut
  is its exact length plus one overhang, rounded up by the step that was picked (run.stet,
  job.stet). With `within` off, every panel is ordered at its own cut (order.stet).
- **Sharing a line never shortens a cut, or lengthens it by more than the `within` distance.** It
  changes nothing else about a panel. Each line is cut at the longest of its panels' own cuts, since
  a shorter one would leave a panel short. No two lines are within the distance of each other
  (near.stet, order.stet). That the queries stay as they were is only tested.
- **The order and the laying plan give each panel the same cut** (order.stet).
- **The sketches are drawn from the lengths on the pad.** A face has as many panels as its lines
  call for, numbered in laying order. A step that falls between two sixteenths is taken up to the
  next. Each panel gets one bar in the sketch and one in the laying plan (job.stet, drawing.stet).
- **The order has precisely the panels in the sketches.** No length is listed twice, and the
  quantities and totals are those of the sketched panels (order.stet, order_text.stet). The area is
  only tested.
- **A length's marks name just its own panels,** and no two panels share a mark (marks.stet,
  order_text.stet). That they're listed in laying order, in the fewest spans, is only tested.
- **The copied message has every line of the order,** with its quantity, its marks and its exact
  length, and then the totals (order_text.stet, length.stet, commands.stet). Nothing but Copy writes
  to the clipboard (app.stet). The message's heading, with the note about the overhang and near
  lengths, is only tested.

### Pitch, width and "ok"

- **A stepped run that's over 2" from its pitch is queried, and so is a count that doesn't fit the
  face's width,** unless those very numbers have an "ok". The pitch and the width raise no other
  query. Level lines and single panels aren't checked against the pitch, even if they came from
  breaking up a run (pitch.stet, misfits.stet, job.stet).
- **An "ok" can only go to an open query on the panel or the face that it names,** and to a break in
  the outline first (entry.stet). That it isn't refused, and that a query about the outline then
  goes away, is only tested.
- **A query about the outline quotes only lengths that are on the pad, and is never one that has its
  "ok".** On a face with no "ok", no panel is put in line (doubts.stet). Where an "ok" puts its
  panel, and that this hides no other, is only tested.
- **A run's "ok" never passes to other numbers,** or to another line that was there already, as
  lines come and go (misfits.stet, sheet.stet).
- **A run that's queried for its pitch can't be broken up** by a correction with no count (pad.stet).
- **A pitch, a width or an "ok" never changes a panel** (sheet.stet).
- **No panel of an `up` or `down` run is shorter than the exact steps make it,** and its far end is
  less than a sixteenth over (pitch.stet). That it uses the pitch of the face that it lands on is
  only tested.

### Entering, correcting and undoing

- **An entry that's refused stays put and changes nothing,** not even what Undo would do (pad.stet).
- **An entry that's accepted is carried out, and changes nothing else in the job.** New lengths go at
  the end of the face that's being called. A correction replaces or strikes out its own line,
  whichever face that's on (pad.stet, sheet.stet).
- **A correction that gives lengths and no count never loses a panel,** or takes one out of a valley.
  It changes no other panel's length, except the steps of a run whose end it moves. On a line of
  several, it's refused unless a panel was named (correction.stet, pad.stet, entry.stet).
- **One undo takes back a whole entry,** such as a stepped run, a correction, `new` or `last job`,
  and Redo puts it back. Neither can go back past a change from another tab (pad.stet). Several
  undos in a row are only tested.
- **The last job with panels that was cleared can be brought back.** No entry changes the kept job
  except `last job`, or clearing another job with panels. `last job` twice puts both jobs back
  (sheet.stet, pad.stet).
- **Typing, moving about the pad and changing the boxes at its top leave every face as it was**
  (pad.stet).
- **A half-typed entry outlasts moving about, Undo and Redo.** Those are refused in the middle of a
  correction (pad.stet). That typing then goes on from its end is only tested.
- **A tab that takes up another's changes gets both its jobs, and keeps its own half-typed entry.** A
  correction stays open if its face is unchanged and has the same letter. It never stays open over a
  line that now reads differently (pad.stet).

## What was decided

- Correcting the middle of a stepped run puts each of its panels on a line of its own, so that no
  later correction can move the others. A length that's the same as before leaves the line whole.
- A panel that's corrected with no count stays in its valley, even on a line of its own. `x1` takes
  it out. A `v` on a run's new end makes the whole run a valley.
- An unclear length is refused, such as `12.5`, `12 1/2`, `12,6` or `12', 6"`. So is a number that
  isn't a whole sixteenth, so reading never rounds.
- If the focus has left the entry with the cursor in the middle, a space or Backspace acts at the
  cursor, and any other character goes on from the end. Tab never selects a half-typed entry.
- A paste goes to the entry from wherever typing does, and text that's dropped on the entry is read
  as if pasted. Pasted lines are one entry, so a `#` at their start makes them all a face's name.
- The cover and the rounding are rows of choices, which are picked with the mouse, a finger or the
  arrow keys, and never by typing.
- A length is under 100 feet, a line has up to 200 panels, and the overhang is up to 12 inches.
- A panel is queried when it breaks the face's outline by over 2 inches. That's a hint, which never
  blocks an order, and it can miss a wrong number that happens to fit the outline.
- `pitch` and `across` go to the face that's being called, even while a line of another face is open
  for correction. The read-back names the face, and warns in red of a run that would be queried.
- An "ok" counts again if the cover, the pitch, the width or the face's count goes back to what it
  was given for. A line that's entered again with the same ends and count keeps its "ok", and one
  that's given other numbers loses it, short of Undo.
- A face with a width and no panels is short. `A ok` works on a short face that's still being
  called, and its sketch then stops saying how many are to go.
- The `within` distance can be any sixteenth from 1/8" to 1".
- The sketches show measured lengths, and the laying plan shows cut lengths. Both are stretched to
  fit, and a sketch of over 62 panels has no lengths on it. Faces skip the letters I and O.
- The order warns of anything that's typed but isn't on it. The browser asks before a reload would
  lose that, or lines that couldn't be saved. A phone that discards the tab doesn't ask.
- All tabs share the kept job, which comes back at the face that was being called. The sample is
  kept like any other job, and a swap keeps even a pad with no panels.
- Undo goes back 1,000 steps, and is forgotten at a reload. A change in another tab clears it too.
  If that tab changes the name or the lines of the face that's being corrected, other than by adding
  lines at its end, the correction closes and a notice quotes it.
- A tab catches up with the saved job before it changes or sends it. If Enter, Undo or a move is
  what finds it behind, that step is refused once. Two tabs that save within a few milliseconds of
  each other can still lose one change.

## The code

The rules have no vars or views. The state is in desk.stet, the keys are in commands.stet, the
entry's cursor is in cursor.stet, and each `_view` file draws one part of the page.

It uses Stet's look, data_table, undo, tabs, dialog, toasts, shortcuts and icons. It leaves out:

- data_table's grid for the pad's lines, since a line is retyped whole and not edited by the cell.
- sortable, panes and zoomable, since the page is worked from one field, and each sketch fits whole.
- tooltips and menus, since its few buttons are all labeled and in sight.
- menus' Select for the cover and the rounding, since typing picks from it.
