# Roof Panel Cut Order

An order pad for metal roofing. Type the panel lengths as they're called down, and it fills in the
stepped runs, sketches each face so that a misheard number sticks out, and groups the lengths for
the supplier. It has no server, and keeps the job in the browser.

It's written in Stet, whose pages are experimental. It has only been tried in Chromium.

    stet run --watch                 # serves the page
    stet prove --thorough
    stet test --thorough --scripts

## Using it

It opens on a sample roof with one misheard number. Type `A16`, Enter, `16 4`, Enter to mend that,
and `new` to start your own. Give lengths in laying order, as measured, **without the overhang**.

| Type | For |
|-|-|
| `12 6 1/2` | One panel. `12-6-1/2`, `12'6.5"` and `150.5"` work too |
| `12 6 x8` or `8 @ 12 6` | Eight the same |
| `12 6 to 3 x7` or `12-6..3*7` | Seven in even steps, counting both ends. Add `v` to draw a valley |
| `9 2, 9 4` | Several lines at once, which is also how a correction slips in a missed panel |
| `#Garage` | A new face. Its letter, such as `B`, goes back to it |
| `A16`, or ↑ and ↓ | Correct a line. Empty it to strike it out |
| `A16 ok` | It sticks out, but it's right |
| `eave 1 1/2` | The overhang, in inches |

Ctrl+Z undoes an entry, Ctrl+Enter flips to the order, Ctrl+Shift+Enter copies it, and Ctrl+P prints
it with a laying plan. On a Mac, use ⌘. `?` lists everything.

## The rules

These are proved, in the files named, which are in site/src.

- **The overhang is added exactly once, and rounding never makes a panel shorter.** Each cut is the
  shortest multiple of the rounding step that covers the panel's exact length and one overhang, even
  where a run's step falls between two sixteenths (run.stet, job.stet).
- **The grouped order has precisely the panels that the sketches are drawn from.** Each is under its
  own cut length, and no length is listed twice (order.stet). A face has as many panels as its lines
  call for, numbered in laying order (job.stet).
- **An entry that's refused stays put and changes nothing,** not even what Undo would do (pad.stet).
  Which entries are refused is only tested.
- **One undo takes back all that an entry did to the job,** so it removes a whole stepped run
  (pad.stet).

The proofs are about calls that return, and don't rule out a panic. Everything else is only tested:
reading the shorthand, writing out lengths and marks, corrections, the total length and area,
finding bad teeth, saving, the keys, and all that the page draws, copies and prints.

## What was decided

- Every panel gets the overhang, including one that ends in a valley. Nothing is added for the
  angled cut at a hip or valley, so measure each panel on its long side.
- Whatever could mean two things is refused, such as `12.5`, `12 1/2` or `12,6`. So is a number that
  isn't a whole sixteenth, so reading never rounds.
- A length is under 100 feet, a line has up to 200 panels, and the overhang is up to 12 inches.
- A panel is queried when it breaks the face's outline by over 2 inches. That's a hint, which never
  blocks an order, and it can miss a wrong number that happens to fit the outline.
- The sketches show measured lengths, and the laying plan shows cut lengths. Both are stretched to
  fit, and leave the lengths off a face of over 62 panels. Faces skip the letters I and O.
- There's one job at a time. Undo goes back 1,000 steps, and is forgotten at a reload. A change in
  another tab clears it too, and closes any correction that's open.

## The code

The rules have no vars or views. The state is in desk.stet, the keys are in commands.stet, and each
`_view` file draws one part of the page.

It uses Stet's look, data_table, undo, tabs, dialog, toasts, shortcuts and icons. It leaves out:

- data_table's grid for the pad's lines, since a line is retyped whole and not edited by the cell.
- sortable, panes and zoomable, since the page is worked from one field, and each sketch fits whole.
- tooltips and menus, since its few buttons are all labeled and in sight.
