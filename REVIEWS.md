# Reviews

## 2027-01-08, at e4297e9

Two bugs, both in going on with a half-typed entry. None was found in the cuts or their grouping.

### What was tried

The built page was driven in Chromium, with real key presses and clicks.

- The ticket's cases but the fifth, and about 100 odd entries, at and beyond each limit.
- 80 random roofs with corrections, at every rounding, with `within` on and off. The order, the
  copied message and the laying plan all matched a separate model in exact fractions.
- Typing with no pause between keys, each way of leaving a half-typed entry, and a dozen undos and
  redos.
- `new` and `last job`, two tabs, a killed browser, storage that refuses to save, a damaged save,
  and saves from two older builds.
- An order of 2,080 panels on 1,893 lines, which was whole, and took under 0.2 s for an entry.
  Pictures 1280 and 360 pixels wide, and in the print styles.

Not tried: a real phone, another browser, the print dialog and page breaks.

### Bugs

Each starts after `new`, with a 1 1/2" overhang and rounding to 1/2".

**1. After a look at another line, the next key wipes the half-typed entry.**

- Input: enter `16 4`. Type `16 4 x5, ` without Enter. Press ↑ and then ↓. Type `16 3 x4`, and Enter.
- Right: 10 panels, with 6 @ 16' 5 1/2" and 4 @ 16' 4 1/2". README.md says that a half-typed entry
  outlasts moving about, Undo and Redo. It does go on from its end after Page Up, or after a
  correction that was typed.
- Seen: 5 panels, with 1 @ 16' 5 1/2" and 4 @ 16' 4 1/2", and no query or warning. The half-typed
  text comes back wholly selected, so the next key replaces it.
- Likewise, after `12 6 x4`, typing `12 `, ↑, ↓, `6` and Enter writes a panel of 6' 0", and not
  12' 6". It's the same if the line is left by Esc, Enter, Page Up or Ctrl+Z, or was opened by a
  click on a sketched panel.

**2. With the focus out of the entry, a space is lost and the digits round it are joined.**

- Input: type `9`. Click the page's title. Type ` 6 x8`, starting with the space, and Enter.
- Right: 8 @ 9' 7 1/2". README.md says that typing goes to the entry from anywhere but a text box or
  the help.
- Seen: the entry becomes `96 x8`, and the order has 8 @ 96' 1 1/2", with no query. The space is
  also lost after a click on the Order tab or on a sketch's heading.
- Enter and Backspace are lost there too, while the next digit isn't. `9 1`, a click on the title,
  Enter, `1` and Enter writes one panel of 9' 11", and not one of 9' 1" and one of 1' 0".

### For the owner to decide

These aren't counted as bugs, since each is known or could be meant. Each could hurt an order.

1. **Should a run still be checked against the pitch once its middle is corrected?** After
   `pitch 6` and `2 11 to 16 4 x10`, typing `pitch 12` queries the run. If A5 was first corrected to
   `8 11`, nothing is queried, since the run is now ten single panels.
2. **Should a face of two panels be queried?** `16 4, 13 4` isn't. Nor is a whole level face that
   was misheard, such as `13 4 x10`, since its outline is straight.
3. **Should the copied message mention open queries?** With `16 4 x3, 13 4, 16 4 x3`, Copy shows a
   warning and the order has the query, but the message lists the 13' 5 1/2" panel with no remark.
4. **Is nearly 2" over acceptable?** With rounding to 1", `eave 0` and `within 1`, panels of
   `12 0 1/16` and `12 1 1/16` are both cut at 12' 2". The question about the majority's length, at
   the top of README.md, is also still open.
5. **Is it enough that two tabs seldom save at once?** With Enter fired at the same millisecond in
   two tabs, one tab's length was lost without a word, in 8 tries of 8. One person can't do that.
6. **Should a second tab return to its face?** With both tabs calling face B, `new` and `last job`
   in one leave the other calling face A. Only its prompt and highlights show that.
7. **Should an older build be kept from saving?** The build before `within` shows the uncombined
   order, and after one entry there, `within` is off in today's page too.
