# Roof Panel Cut Order

An order pad for metal roofing. Type the panel lengths as they're called down, and it fills in the
stepped runs, sketches each face so that a misheard number sticks out, and groups the lengths for
the supplier. It has no server, and keeps the job in the browser.

It's written in Stet, whose pages are experimental. It has only been tried in Chromium.

    stet run --watch                 # serves the page
    stet prove --thorough
    stet test --thorough --scripts

## Using it

It opens on a sample roof with one misheard number. Type `A16`, Enter, `16 4`, Enter to mend that,
and `new` to start your own. Give lengths in laying order, as measured, **without the overhang**.

| Type | For |
|-|-|
| `12 6 1/2` | One panel. `12-6-1/2`, `12'6.5"` and `150.5"` work too |
| `12 6 x8` or `8 @ 12 6` | Eight the same |
| `12 6 to 3 x7` or `12-6..3*7` | Seven in even steps, counting both ends. Add `v` to draw a valley |
| `9 2, 9 4` | Several lines at once, which is also how a correction slips in a missed panel |
| `#Garage` | A new face. Its letter, such as `B`, goes back to it |
| `A16`, or ↑ and ↓ | Correct a line. Empty it to strike it out |
| `A16 ok` | It sticks out, but it's right |
| `eave 1 1/2` | The overhang, in inches |

Ctrl+Z undoes an entry, Ctrl+Enter flips to the order, Ctrl+Shift+Enter copies it, and Ctrl+P prints
it with a laying plan. On a Mac, use ⌘. `?` lists everything.

## The rules

These are proved, in the files named, which are in site/src.

- **The overhang is added exactly once, and rounding never makes a panel shorter.** Each cut is the
  shortest multiple of the rounding step that covers the panel's exact length and one overhang, even
  where a run's step falls between two sixteenths. Each rounding steps by what its label says
  (run.stet, job.stet).
- **The sketches are drawn from the lengths on the pad.** A face has as many panels as its lines
  call for, numbered in laying order. Each has its length along its run, taken up to the next
  sixteenth, and gets one bar in the sketch (job.stet, drawing.stet). A bar's size, place and label
  are only tested.
- **The grouped order has precisely those panels.** No length is listed twice, each quantity is the
  number of sketched panels with that cut, and the totals are theirs too (order.stet,
  order_text.stet). The area is only tested.
- **A length's marks name just its own panels,** and no two panels share a mark (marks.stet,
  order_text.stet). That they're listed in laying order, in the fewest spans, is only tested.
- **The copied message has every line of the order,** with its quantity, its marks and its exact
  length in feet and inches, and then the totals (order_text.stet, length.stet, commands.stet). Its
  heading, with the note about the overhang, is only tested.
- **An entry that's refused stays put and changes nothing,** not even what Undo would do (pad.stet).
  Which entries are refused, and what the others are read as, is only tested.
- **An entry that's read is carried out, and changes nothing else in the job.** New lengths go at
  the end of the face that's being called. A correction replaces or strikes out its own line,
  whichever face that's on (pad.stet, sheet.stet).
- **Typing, moving about the pad and changing the boxes at its top leave every face as it was**
  (pad.stet).
- **One undo takes back all that an entry did to the job,** so it removes a whole stepped run, and
  Redo puts it back. Neither can go back past a job that came from another tab (pad.stet). Several
  undos in a row are only tested.

The proofs stop at the page. It's only tested that a key or a click calls the right rule, that the
order is made from the job on the pad, and that the screen and the printout show what the rules
gave. So are reading the shorthand, the read-back, finding bad teeth, the warnings, saving, and
hearing from another tab. No test presses Print, though one checks what the print styles show.

The proofs are about calls that return, and don't rule out a panic. The limits on a length, a count
and the overhang are checked at run time, as an entry or a saved job is read.

## What was decided

- Every panel gets the overhang, including one that ends in a valley. Nothing is added for the
  angled cut at a hip or valley, so measure each panel on its long side.
- Whatever could mean two things is refused, such as `12.5`, `12 1/2`, `12,6` or `12', 6"`. So is a
  number that isn't a whole sixteenth, so reading never rounds.
- A length is under 100 feet, a line has up to 200 panels, and the overhang is up to 12 inches.
- A panel is queried when it breaks the face's outline by over 2 inches. That's a hint, which never
  blocks an order, and it can miss a wrong number that happens to fit the outline.
- The sketches show measured lengths, and the laying plan shows cut lengths. Both are stretched to
  fit, and leave the lengths off a face of over 62 panels. Faces skip the letters I and O.
- There's one job at a time. Undo goes back 1,000 steps, and is forgotten at a reload. A change in
  another tab clears it too, and closes any correction that's open.

## The code

The rules have no vars or views. The state is in desk.stet, the keys are in commands.stet, and each
`_view` file draws one part of the page.

It uses Stet's look, data_table, undo, tabs, dialog, toasts, shortcuts and icons. It leaves out:

- data_table's grid for the pad's lines, since a line is retyped whole and not edited by the cell.
- sortable, panes and zoomable, since the page is worked from one field, and each sketch fits whole.
- tooltips and menus, since its few buttons are all labeled and in sight.
