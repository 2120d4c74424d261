# Roof Panel Cut Order

This is an order pad for metal roofing. Someone on the roof calls down the length of each panel, and
the foreman types it. The pad fills in the steps along a hip or a valley, and sketches each face of
the roof so that a misheard number sticks out. It then adds the eave overhang, groups the lengths
for the supplier, and marks each panel with its place in the laying order.

It's a web page with no server, and it keeps the job in the browser.

## Running it

The page is written in Stet, whose pages are experimental. Run the first of these commands, and open
the address that it prints. The other two check a change.

    stet run --watch
    stet prove --thorough
    stet test --thorough --scripts

## Ordering a small roof

The page opens on a sample roof with one misheard number, which `A16` and then `16 4` would mend.
Everything is typed into one field, called the *entry*. The *read-back* under it says what Enter
will do.

This roof has a hipped front and a porch. Type each of these, and press Enter after it. The example
uses the settings that the page starts with: a 16" cover, a 1 1/2" overhang and rounding to 1/2".

| Type | What happens |
|-|-|
| `new` | The sample is cleared away. |
| `#Front` | Face A is named Front. |
| `4 to 10 x4` | Four panels climb the hip, at 4, 6, 8 and 10 feet. They're marked A1 to A4. |
| `10 x3` | Three more panels of 10 feet follow them. |
| `#Porch` | Face B is started. |
| `6 6 x2` | Two panels of 6' 6" go on it. |
| `9 6` | The third was also "six six", but you misheard it. |
| `6 6 x2` | Two more follow, and the sketch says that B3 sticks out at 9' 6". |
| `B3` | That panel's line opens for correction. |
| `6 6` | The right length takes its place, and the query goes away. |

Now click Copy, or press Ctrl+Shift+Enter. This message is on the clipboard, ready for the supplier:

    Roof panel order
    16" cover
    Cut as listed. Lengths already include the 1 1/2" eave overhang, and are rounded up to 1/2".

    4 @ 10' 1 1/2" (A4-A7)
    1 @ 8' 1 1/2" (A3)
    5 @ 6' 7 1/2" (B1-B5)
    1 @ 6' 1 1/2" (A2)
    1 @ 4' 1 1/2" (A1)

    12 panels, 92' 0" in all

Press `?` on the page for a list of all the shorthand and keys. On a Mac, use ⌘ in place of Ctrl.

## The rules

**A rule in bold is proved,** in the files of site/src that are named after it. The other rules are
not proved. [What is proved and what is only tested](#what-is-proved-and-what-is-only-tested) gives
the gaps that apply to them all.

### Typing lengths

Give the lengths in laying order, as they're measured, and leave out the overhang.

| Type | What it means |
|-|-|
| `12 6 1/2` | This is one panel. `12-6-1/2`, `12'6.5"` and `150.5"` work too. |
| `12 6 x8` or `8 @ 12 6` | These are eight panels of one length. Likewise, `12-3 x7` is seven of 12' 3". |
| `12 6 to 3 x7` or `12-6..3*7` | This is a *stepped run* of seven panels in even steps, counting both ends. |
| `12 6 to 3 x7 v` | The `v` draws the run as a valley. |
| `9 2, 9 4` | A comma writes several lines at once. |

- A length is under 100 feet, and a line has up to 200 panels.
- An unclear length is refused, such as `12.5`, `12 1/2`, `12,6` or `12', 6"`. So is `12, 6`, and
  any other comma between whole feet alone and a bare number under 12.
- A number that isn't a whole sixteenth of an inch is refused, so reading never rounds.
- Nothing is added for an angled cut, so measure a panel at a hip or valley on its long side. The
  help and the read-back of a stepped run both say so.
- **An entry that's refused stays put and changes nothing, not even what Undo would do** (pad.stet).
- **An entry that's accepted is carried out, and changes nothing else in the job. New lengths go at
  the end of the face that's being called** (pad.stet, sheet.stet).

### Faces, marks and sketches

- `#Garage` starts a new face with that name. Each face has a letter, and typing the letter, such as
  `B`, goes back to calling that face. Faces skip the letters I and O.
- A panel's *mark* is its face's letter and its number, such as B7. **No two panels share a mark**
  (marks.stet).
- **The sketches are drawn from the lengths on the pad. A face has as many panels as its lines call
  for, numbered in laying order. A step that falls between two sixteenths is taken up to the next.
  Each panel gets one bar in the sketch and one in the laying plan** (job.stet, drawing.stet).
- A sketch shows the measured lengths. It's stretched to fit, and always stays in one row, so a
  sketch of over 62 panels has no lengths written on it.

### Pitch and width

- `pitch 6` or `pitch 6/12` gives a face its pitch, which is from 1 to 24 in halves.
  `pitch 6 meets 8` says that its hips and valleys meet 8/12 faces. `pitch off` removes the pitch.
- `across 40 6` gives a face its whole width, which is under 1,000 feet. `across off` removes it.
- Both go to the face that's being called, even while a line of another face is open for correction.
  The read-back names the face.
- A new face takes the pitch of the one that's being called, without any `meets`. A blank face
  that's given its name keeps its own pitch and width.
- The *cover* is how much of the roof one panel covers, and is picked at the top of the pad.
- The pitch's *step* is the cover times √(144 + pitch²) ÷ 12. With `meets`, that's multiplied by the
  other pitch over this one. The step is only rounded to be shown.
- `16 4 down x10` and `2 11 up x10` work out a run's far end from the step of the face that the run
  lands on, and `v` works with them too. The result is an ordinary stepped line. It's refused if the
  face has no pitch, if the count is under two, or if the far end isn't above zero and under 100
  feet.
- **No panel of an `up` or `down` run is shorter than the exact steps make it. Its far end is taken
  up to a sixteenth, so it's less than a sixteenth over** (pitch.stet). That the run uses the right
  face's pitch is only tested.
- **A pitch or a width never changes a panel** (sheet.stet).

### Queries

A *query* asks for a number to be called again. It's a hint, and never blocks an order. Queries show
under the sketches and on the order, and a note beside the entry counts those that the sketches have
open. There are three kinds, and each is raised unless it has an "ok", as the next section explains.

1. A panel is queried when it breaks its face's outline by over 2". **Such a query quotes only
   lengths that are on the pad** (doubts.stet, lineup.stet). Finding the panel is only tested.
2. **A stepped run is queried when the difference between its ends is over 2" away from its count,
   less one, times the pitch's step. Level lines and single panels aren't checked against the pitch,
   even if they came from breaking up a run** (pitch.stet, misfits.stet, job.stet). The read-back
   warns in red of a run that would be queried.
3. **A face with a width needs that width divided by the cover, rounded up, in panels, and any other
   count is queried** (misfits.stet, job.stet). A face with a width and no panels counts as short.
   While the face that's being called is short, its sketch just says how many panels are to go, but
   the order still queries it.

**The pitch and the width raise no other query** (misfits.stet, job.stet, queries.stet).

The outline can't show every misheard number:

- It can miss a wrong number that happens to fit, such as one that could start a hip, or a whole
  level face that was misheard alike, such as `13 4 x10` for `16 4 x10`.
- It can miss any wrong number on a face of two panels, or on one that has only two with no "ok".
- Within three panels of a corner or of another wrong number, or on a face of four, it can miss the
  wrong panel or query a right one.

### Settling a query with "ok"

- `A16 ok` says that panel A16 sticks out, or that its run doesn't fit the pitch, but that it's
  right. Any mark of a run settles that line alone, even if its marks later shift.
- `A ok` settles face A's count. It works on a short face that's still being called, whose sketch
  then stops saying how many panels are to go.
- **An "ok" can only go to an open query on the panel or the face that it names. If a panel both
  breaks the outline and is in a queried run, its first "ok" settles only the outline** (entry.stet,
  queries.stet). That an "ok" isn't refused, and that a query about the outline then goes away, is
  only tested.
- **An "ok" never changes a panel** (sheet.stet).
- **A query is never open while its very numbers have an "ok". For a run or a count, the cover is
  one of those numbers** (lineup.stet, misfits.stet, job.stet). So an "ok" counts again if the
  cover, the pitch, the width or the face's count goes back to what it was given for.
- **As lines come and go, a run's "ok" never passes to other numbers, or to another line that was
  there already** (misfits.stet, sheet.stet). A line that's entered again with the same ends and
  count keeps its "ok". One that's given other numbers loses it, and only Undo brings it back.
- Once a panel that sticks out has its "ok", the other panels are judged as though it stood in line,
  so that it doesn't hide them. **On a face with no "ok", no panel is put in line** (lineup.stet).
  Where an "ok" puts its panel, and that this hides no other, is only tested.
  - In line means on the straight line through two other panels that follow one another. Of the
    three such lines that are nearest, it's the one with the middle slope, since a misheard panel
    tilts one up and one down.
  - Where the face jumps at that panel, it goes with the side that it's nearer to. So if more panels
    of its length follow, the jump up or down to it is queried.

### Correcting

Typing a mark, such as `A16`, or clicking a sketched panel, opens that panel's line and names the
panel. ↑ and ↓ open a whole line or a face's name, and name no panel. The read-back then names the
marks that will change, and says how many panels the face will gain or lose.

- An entry with a count anywhere in it, even `x1`, replaces the whole line, and a blank entry
  strikes the line out. **A correction replaces or strikes out its own line, whichever face that's
  on** (pad.stet, sheet.stet).
- Lengths with no count take the place of just the named panel, so `9 2, 9 4` slips in a panel that
  was missed. But one length for the first or last panel of a stepped run becomes that end of the
  run, and the steps are filled in afresh.
- **A correction that gives lengths and no count never loses a panel, or takes one out of a valley.
  It changes no other panel's length, except the steps of a run whose end it moves**
  (correction.stet, pad.stet).
- **On a line of several panels, lengths with no count are refused unless a panel was named. They're
  also refused if they'd break a run into several lines while its pitch query is open**
  (correction.stet, pad.stet, entry.stet).
- Correcting the middle of a stepped run puts each of its panels on a line of its own, so that no
  later correction can move the others. A length that's the same as before leaves the line whole.
- To take a panel out of its valley, even on a line of its own, give it `x1`. A `v` on a run's new
  end makes the whole run a valley.
- Emptying a face's name strikes out the face and all its panels. The later faces then get new
  letters, which the read-back doesn't mention, so their marks no longer match an order that has
  already been sent.

### The overhang and the rounding

- `eave 1 1/2`, or the box at the top of the pad, sets the overhang, which is up to 12 inches.
  Panels in a valley get it too. The *rounding*, which is picked at the top too, is how finely the
  supplier cuts.
- **The overhang is added exactly once, and rounding never makes a panel shorter. A panel's own cut
  is its exact length plus one overhang, taken up to a multiple of the rounding** (run.stet,
  job.stet).
- An overhang that can't be read stays in its box, and the cuts keep the old one. `eave` only clears
  the box if it changes the overhang, so otherwise retype it there.

### Combining near lengths

`within 1/2` puts cuts that are up to 1/2" apart on one line of the order, and `within off` ends
that. The distance can be any sixteenth from 1/8" to 1".

- Working down the order, a line starts at the longest cut that isn't on one yet. It takes in every
  cut, on any face, that's no more than the distance from that one. The lines are worked out afresh
  whenever the job changes.
- **A shared line is always cut at the longest of its panels' own cuts, even if most of them are
  shorter,** since any other length would leave a panel short. **No two lines are within the
  distance of each other** (near.stet, order.stet).
- **Sharing a line never shortens a cut, or lengthens it by more than the distance, and it changes
  nothing else about a panel** (near.stet, order.stet). The pad's lines, the sketches and the
  queries still go by the measured lengths, which is only tested.
- The distance is on top of the rounding, so with both at 1" a panel can be nearly 2" over. A
  distance that's under the rounding combines nothing, but it's still shown.
- The setting is for the whole job. It's saved, it can be undone, and it outlasts `new`. It's off at
  first, in the sample and in old saves. **While it's off, every panel is ordered at its own cut,**
  so only equal cuts share a line (order.stet).
- Its read-back says how many lines the order has, and how many it will have. While it's on, the pad
  shows it, and the order's note ends by saying that near lengths are already combined.

### The order, the message and the printout

Ctrl+Enter flips to the order, Ctrl+Shift+Enter copies it, and Ctrl+P prints it with a laying plan.

- **The order has precisely the panels in the sketches. No length is listed twice, and the
  quantities and totals are those of the sketched panels** (order.stet, order_text.stet). The area
  is only tested.
- **A length's marks name just its own panels** (marks.stet, order_text.stet). That they're listed
  in laying order, in the fewest spans, is only tested.
- **The copied message has every line of the order, with its quantity, its marks and its exact
  length, and then the totals** (order_text.stet, length.stet, commands.stet). The message's
  heading, with its note about the overhang and near lengths, is only tested.
- **Nothing but Copy writes to the clipboard** (app.stet).
- The order warns of anything that's typed but isn't on it. The copied message mentions neither that
  nor any open query, so Copy shows a warning of its own while there's either.
- **The order and the laying plan give each panel the same cut** (order.stet).
- Every laying plan has every panel's number and cut length, and is stretched to fit. A face of over
  43 panels is drawn in rows, at one scale.
- No row of a laying plan is cut by a page break. But if a face runs on to another page, the rows
  there have no letter. A line of the order with many marks can also be split between two pages.

### Where keys and pastes land

- Outside the help and the other text boxes, what's typed reaches the entry whole and in order. It
  never changes the cover or the rounding, which are rows of choices that are picked with the mouse,
  a finger or the arrow keys.
- While the entry holds any text, a space, Enter and Backspace do what they'd do in it, from
  anywhere that a digit reaches it. While it's empty, they work the buttons.
- If the focus has left the entry with the cursor in the middle, a space or Backspace acts at the
  cursor, and any other character goes on from the end. Tab never selects a half-typed entry.
- Typing over a line that has just been opened replaces its text.
- **A half-typed entry outlasts moving about, Undo and Redo. Those are refused in the middle of a
  correction** (pad.stet). However a line was opened or left, typing then goes on from the end of
  the half-typed entry, which is only tested.
- **Typing, moving about the pad and changing the boxes at its top leave every face as it was**
  (pad.stet).
- A paste goes to the entry from wherever typing does, and text that's dropped on the entry is read
  as if it were pasted. Nothing is entered until Enter.
- A pasted line break is a comma, so `12` and `6` on two lines are refused. Blank lines, and a break
  at either end, are ignored. Pasted lines are one entry, so a `#` at their start makes them all a
  face's name.

### Undo

- Ctrl+Z undoes an entry. Undo goes back 1,000 steps, and is forgotten at a reload.
- **One undo takes back a whole entry, such as a stepped run or a correction, and Redo puts it back.
  For `new` and `last job`, that covers both jobs** (pad.stet). Several undos in a row are only
  tested.
- **A change from another tab clears Undo and Redo, so neither can go back past it** (pad.stet).

### A new job, and the last one

- `new` clears the pad. The job that was cleared is *kept*, with its heading, its settings and its
  "ok"s, through reloads. The sample is kept like any other job, but clearing a pad with no panels
  leaves the kept job as it is.
- Just one job is kept, so the read-back of `new` says when it will drop one that has panels.
- `last job` swaps the kept job with the one on the pad, even if the pad has no panels. The job
  comes back at the face that was being called. `last job` is refused if nothing is kept.
- **The last job with panels that was cleared can be brought back. No entry changes the kept job
  except `last job`, or clearing another job with panels. `last job` twice puts both jobs back**
  (sheet.stet, pad.stet).

### Saving, and other tabs

- The browser asks before a reload would lose anything that's typed but isn't entered, or lines that
  couldn't be saved. A phone that discards the tab doesn't ask.
- All tabs share the job on the pad and the kept job. A tab catches up with what's saved before it
  changes or sends the job. If Enter, Undo or a move is what finds it behind, that step is refused
  once.
- **A tab that takes up another's changes gets both its jobs, and keeps its own half-typed entry. A
  correction stays open if its face is unchanged and has the same letter. It never stays open over a
  line that now reads differently** (pad.stet).
- If the other tab changes the name or the lines of the face that's being corrected, other than by
  adding lines at its end, the correction closes and a notice quotes it.
- After `new` and `last job` in one tab, another tab is left calling face A, whichever face it was
  calling before.
- Two tabs that save within a few milliseconds of each other can lose one change, without a word.
- A copy of the page from before `within` was added shows the order uncombined, and an entry there
  turns `within` off in the saved job.

## What is proved and what is only tested

`stet prove` proves each rule in bold for every input. The tests try the page on examples, on
generated jobs and against slow models. These gaps apply to every proved rule:

- Reading an entry is only tested. That covers which entries are refused, what the others mean,
  whether one has a count, and the text that an opened line shows.
- The page is only tested: that a key or a click calls the right rule, that the order is made from
  the job on the pad, and that the screen and the printout show what the rules gave. That includes
  where a key or a paste lands, each bar's size, place and label, the read-back, the queries and the
  warnings. Dropping text on the entry was only tried by hand.
- Saving, and hearing from another tab, are only tested.
- Printing is partly untested. Tests press Print and read the page in its print styles, but none
  sees the print dialog. Where the pages break was only checked by eye, in a PDF.
- The proofs don't rule out a panic. The limits on a length, a count, a pitch, a width, the overhang
  and the `within` distance are checked as an entry or a saved job is read.

The page has only been tried in Chromium, and never on a real phone or with a screen reader.

## The code

The code is in site/src. A file's tests are in the .tests file of the same name, or at its own end,
and helpers.tests has what the page's tests share. The files of rules have no vars or views, so that
their claims can be proved.

| The rules about | Are in |
|-|-|
| Lengths, lines and jobs | length.stet, run.stet, pitch.stet, job.stet and marks.stet, with the sample roof in sample.stet |
| Reading what's typed | tokens.stet, shorthand.stet and entry.stet, with the words of each refusal in mistake.stet |
| Corrections | correction.stet, which says what one means, when it's refused and what becomes of its line |
| Carrying out an entry | sheet.stet, which changes the jobs, and pad.stet, which holds the typing and Undo |
| Showing what Enter would do | preview.stet, which gives the whole path, and then splice.stet and readback.stet |
| Finding what to query | doubts.stet for the outline, lineup.stet for a face with "ok"s, and misfits.stet for the pitch and the width |
| A face's open queries | queries.stet, with their words in query_text.stet |
| The order | order.stet, near.stet and order_text.stet |
| Where the bars stand | drawing.stet |

The page starts in app.stet. Its state, its saving and its dealings with other tabs are in
desk.stet. The buttons and the shortcuts are in commands.stet, and the focus, the cursor and pasting
are in cursor.stet. Each `_view` file draws one part of the page, and measure.stet draws one length.

The folder saved/ records the layout of a saved job, which `stet accept` brings up to date. Saved
jobs call the cover "width", and a face's width "across", and job.stet maps both names.

The page uses Stet's look, data_table, undo, tabs, dialog, toasts, shortcuts and icons. It leaves
out these parts:

- It doesn't use data_table's grid for the pad's lines, since a line is retyped whole and isn't
  edited by the cell.
- It doesn't use sortable, panes or zoomable, since the page is worked from one field, and each
  sketch fits whole.
- It doesn't use tooltips or menus, since its few buttons are all labeled and in sight.
- It doesn't use menus' Select for the cover and the rounding, since typing picks from it.
