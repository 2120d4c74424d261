# Reviews

## 2027-01-08, at e4297e9

Two bugs, both in going on with a half-typed entry. None was found in the cuts or their grouping.

### What was tried

The built page was driven in Chromium, with real key presses and clicks.

- The ticket's cases but the fifth, and about 100 odd entries, at and beyond each limit.
- 80 random roofs with corrections, at every rounding, with `within` on and off. The order, the
  copied message and the laying plan all matched a separate model in exact fractions.
- Typing with no pause between keys, each way of leaving a half-typed entry, and a dozen undos and
  redos.
- `new` and `last job`, two tabs, a killed browser, storage that refuses to save, a damaged save,
  and saves from two older builds.
- An order of 2,080 panels on 1,893 lines, which was whole, and took under 0.2 s for an entry.
  Pictures 1280 and 360 pixels wide, and in the print styles.

Not tried: a real phone, another browser, the print dialog and page breaks.

### Bugs

Each starts after `new`, with a 1 1/2" overhang and rounding to 1/2".

**1. After a look at another line, the next key wipes the half-typed entry.**

- Input: enter `16 4`. Type `16 4 x5, ` without Enter. Press ↑ and then ↓. Type `16 3 x4`, and Enter.
- Right: 10 panels, with 6 @ 16' 5 1/2" and 4 @ 16' 4 1/2". README.md says that a half-typed entry
  outlasts moving about, Undo and Redo. It does go on from its end after Page Up, or after a
  correction that was typed.
- Seen: 5 panels, with 1 @ 16' 5 1/2" and 4 @ 16' 4 1/2", and no query or warning. The half-typed
  text comes back wholly selected, so the next key replaces it.
- Likewise, after `12 6 x4`, typing `12 `, ↑, ↓, `6` and Enter writes a panel of 6' 0", and not
  12' 6". It's the same if the line is left by Esc, Enter, Page Up or Ctrl+Z, or was opened by a
  click on a sketched panel.

**2. With the focus out of the entry, a space is lost and the digits round it are joined.**

- Input: type `9`. Click the page's title. Type ` 6 x8`, starting with the space, and Enter.
- Right: 8 @ 9' 7 1/2". README.md says that typing goes to the entry from anywhere but a text box or
  the help.
- Seen: the entry becomes `96 x8`, and the order has 8 @ 96' 1 1/2", with no query. The space is
  also lost after a click on the Order tab or on a sketch's heading.
- Enter and Backspace are lost there too, while the next digit isn't. `9 1`, a click on the title,
  Enter, `1` and Enter writes one panel of 9' 11", and not one of 9' 1" and one of 1' 0".

### For the owner to decide

These aren't counted as bugs, since each is known or could be meant. Each could hurt an order.

1. **Should a run still be checked against the pitch once its middle is corrected?** After
   `pitch 6` and `2 11 to 16 4 x10`, typing `pitch 12` queries the run. If A5 was first corrected to
   `8 11`, nothing is queried, since the run is now ten single panels.
2. **Should a face of two panels be queried?** `16 4, 13 4` isn't. Nor is a whole level face that
   was misheard, such as `13 4 x10`, since its outline is straight.
3. **Should the copied message mention open queries?** With `16 4 x3, 13 4, 16 4 x3`, Copy shows a
   warning and the order has the query, but the message lists the 13' 5 1/2" panel with no remark.
4. **Is nearly 2" over acceptable?** With rounding to 1", `eave 0` and `within 1`, panels of
   `12 0 1/16` and `12 1 1/16` are both cut at 12' 2". The question about the majority's length, at
   the top of README.md, is also still open.
5. **Is it enough that two tabs seldom save at once?** With Enter fired at the same millisecond in
   two tabs, one tab's length was lost without a word, in 8 tries of 8. One person can't do that.
6. **Should a second tab return to its face?** With both tabs calling face B, `new` and `last job`
   in one leave the other calling face A. Only its prompt and highlights show that.
7. **Should an older build be kept from saving?** The build before `within` shows the uncombined
   order, and after one entry there, `within` is off in today's page too.

## 2027-01-08, at 19bf810

A second look at the same code, where the review above didn't go. Two more bugs: one in the
outline's queries, and one in the drop-down lists. No code has changed, so the two above still stand.

### What was tried

The built page was driven in Chromium, with real key presses and clicks.

- A misheard number at every place on ten faces, seven of which have a real notch or jump with its
  "ok". The search used a copy of the rule, and each input below was then typed into the page.
- 324 random corrections, with "ok"s among them. Each read-back matched what Enter then did to the
  sketches. Undoing all 339 steps, redoing them and reloading gave back each job exactly.
- PDFs of the sample and of 414 panels, upright and sideways. No row of a laying plan was cut.
- The boxes and lists at the top of the pad, with Copy, Print, Undo and New job in mid-typing. The
  help in mid-entry, Caps Lock, double clicks, pasting, and a processor slowed 20 times.
- The ticket's fifth case, the steepest pitch with the widest cover and 200 panels, about 40 more odd
  entries, the Back button after another tab's change, and a phone-sized touch screen.

Not tried: a real phone, another browser, a screen reader and the print dialog.

### Bugs

Each starts after `new`, with a 16" cover, a 1 1/2" overhang and rounding to 1/2".

**3. An "ok" for one panel hides a misheard panel beside it, at either end of a face.**

- Input: `16 4 x5`, and `13 4`, which is queried but really is short. Then `A6 ok`, and `60 4`, where
  "sixteen four" was called.
- Right: A7 is queried, as it is after `16 4 x6` and `60 4`. README.md says that a panel is queried
  when it breaks the outline by over 2", and only excuses a wrong number that fits the outline. A7 is
  44 feet out, and the "ok" was given before it was called.
- Seen: the sketch draws the tall panel, but no query is open, there or on the order. The order has
  1 @ 60' 5 1/2", and Copy says "Copied. Paste it into a message to the supplier." A pitch and the
  right width don't catch it. Nor is `10 4` or `19 4` queried in its place.
- With one more `16 4` after it, the only query is "A8 sticks out", about a panel that's right.
- At the start of a face, `60 4`, `13 4` and `16 4 x5` query only A2, and after `A2 ok`, nothing.

**4. A length that's typed while a drop-down list is open is lost, and can change the cover.**

- Input: `pitch 6`. Click "Panel covers", and while its list is open, type `12 6` and Enter. Then
  enter `16 4 down x10`.
- Right: 11 panels on a 16" cover, the first 12' 6" and the last 2' 11 1/16". README.md says that
  typing goes to the entry from anywhere but a text box or the help, and that the cover and the
  rounding are picked with the arrow keys or the mouse. It does go there once the list is closed.
- Seen: the 12' 6" panel is gone and the cover is 12", with no query or warning. So the run has the
  wrong steps, and ends at 6' 3 5/16".
- With "Round up to" open, the same keys lose the panel and change the rounding to 1".

### For the owner to decide

These aren't counted as bugs, since each could be meant, or is in plain sight.

8. **Should a laying plan's later rows name their face?** When a long face runs on to another page,
   that page starts with a row that has numbers but no letter. A line of the order with many marks
   can also be split between two pages.
9. **Should striking out a face say that the later ones get new letters?** With faces A, B and C,
   the read-back for striking out A names only A's panels. B1 then becomes A1, and C1 becomes B1, so
   the marks no longer match an order that was already sent.
10. **Should pasted lines be kept apart?** Pasting `12` and `6` on two lines reads as one panel of
    12' 6", though `12, 6` is refused as unclear. The read-back does show the one panel.
11. **Should `eave` always clear an unreadable overhang from its box?** After `11/2` is refused
    there, `eave 1 1/2` leaves it in the box, and its warning on the order, because the overhang was
    1 1/2" already. The cuts are right.
