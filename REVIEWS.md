# Reviews

## 2027-01-09, of 197b308

I read the code and the claims, and drove the built page in Chromium in real time, by mouse, keys
and touch. I tried Number from here on 40 random boards of up to 64 gates against an order worked
out separately, and twice running, with Undo and a reload. I also tried 1,050 random steps, 768
springs, 7,680 snaps, a slowed processor, two tabs, Restore from the past, keys behind a dialog, odd
links, and storage that's full, blocked or cut short. Nothing panicked, and I saw no snap that broke
SPEC.md's rules.

### Bugs, worst first

**1. On a slow device, the same tap on the same board has different results.**

- Input: open `?board=1.100.100.1.-8_2.200.100.3.6_3.200.200.5.6~1.2.4.0_2.3.4.0_1.3.2.0`, slow the
  processor 6 times with Chromium's CPU throttling, and tap gate 1. Start over, and repeat.
- Right answer: 1→ 2→ 3→ every time, with all three left on the right. README.md says that from rest
  a tap "gives its wave two beats before the gate is free to spring back".
- What it did: 1→ 2→ 1←, and gate 3 never snapped. Of 10 taps, that happened to none at full speed,
  3 when slowed 4 times, 8 at 6 times and all at 10 times. With a separate ring of 47 gates on the
  board, 2 of 10 went wrong when slowed only 2 times, and 7 of 10 at 4 times.

**2. The page says "Frame let go" while the keys still hold the frame.**

- Input: on Brackets, go to the frame's handle, and use the arrows to take it to 13, -11, 9, -7, 5,
  -3 and back to 0.
- Right answer: either the frame is let go and the puzzle is solved, or the page says that the frame
  is still held. By README.md, a board at rest with the hand off is at a stop.
- What it did: it says "Frame let go" and "6 of 6 in place", but isn't solved and marks no stop until
  Enter is pressed. It costs snaps too. On Frame memory, take the handle to 6, 0, -3 and 0, and press
  Take back. It read "Frame let go" after snap 20, yet all 24 snaps are dropped, and not the last 4.

**3. Undo forgets its oldest steps, without saying so.**

- Input: on One way only, with Move, remove gate 5. Nudge gate 1 up and down with Shift and the
  arrows, 200 times in all. Undo until the button is disabled.
- Right answer: gate 5 comes back. README.md says "Undo's steps last until the page reloads, another
  board is chosen or another tab edits this one", and gives no limit.
- What it did: Undo stops after 200 steps, and gate 5 is still gone.

**4. Undo and Redo can hand the selection to another gate.**

- Input: open `?board=1.100.100.3.6_2.200.100.3.6_4.300.100.3.6~1.2.4.0_2.4.4.0`, and number from
  gate 1. Select gate 3, and with Draw press Add a gate, which selects the new gate 4. Press Undo
  twice, and Redo twice.
- Right answer: the new gate is selected, or nothing is. README.md says "The selection and the focus
  stay with their gate through Undo and Redo."
- What it did: nothing is selected after the first Undo, but the second selects the third gate. That
  stays selected after both Redos, in place of the new one.

### Gaps that README.md names, for the owner to decide

- **A gate that was moved and renumbered can be mistaken for another,** which is worse than "isn't
  known again". Open `?board=1.100.100.3.6_2.300.100.3.6~`, number from gate 2, and nudge both gates
  down. Restore the original, tap the left-hand gate, and press Undo. Now the right-hand gate is the
  one that has snapped, and the row in the history is its. A Restore in a second tab swaps them too.
- **A gate in a removed gate's place is taken for that gate,** though nothing was renumbered. Open
  Frame memory in two tabs. In one, remove gates 3 and 10, select gate 9, and Add a gate, which is
  gate 3. In the other, tap it. Restore the original in the first. The second now shows gate 10 on
  the right, and lists the snap as gate 10's. README.md also says that such a number "is the same
  gate", so two of its rules disagree here.
- **One edit replaces every saved board if their record is unreadable,** even when only its last
  five characters are missing. The page warns first. The old text stays in the browser's storage as
  `saved.unread`, but the page offers no way to get it back.
