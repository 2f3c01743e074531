# Reviews

Bugs 1, 2, 5, 6 and 8 below have since been fixed, and so has the swipe that set a slider. The first
gap is closed for this tab's own edits. The rest is still open.

## 2027-01-09, of 197b308

I read the code and the claims, and drove the built page in Chromium in real time, by mouse, keys
and touch. I tried Number from here on 40 random boards of up to 64 gates against an order worked
out separately, and twice running, with Undo and a reload. I also tried 1,050 random steps, 768
springs, 7,680 snaps, a slowed processor, two tabs, Restore from the past, keys behind a dialog, odd
links, and storage that's full, blocked or cut short. Nothing panicked, and I saw no snap that broke
SPEC.md's rules.

### Bugs, worst first

**1. On a slow device, the same tap on the same board has different results.**

- Input: open `?board=1.100.100.1.-8_2.200.100.3.6_3.200.200.5.6~1.2.4.0_2.3.4.0_1.3.2.0`, slow the
  processor 6 times with Chromium's CPU throttling, and tap gate 1. Start over, and repeat.
- Right answer: 1→ 2→ 3→ every time, with all three left on the right. README.md says that from rest
  a tap "gives its wave two beats before the gate is free to spring back".
- What it did: 1→ 2→ 1←, and gate 3 never snapped. Of 10 taps, that happened to none at full speed,
  3 when slowed 4 times, 8 at 6 times and all at 10 times. With a separate ring of 47 gates on the
  board, 2 of 10 went wrong when slowed only 2 times, and 7 of 10 at 4 times.

**2. The page says "Frame let go" while the keys still hold the frame.**

- Input: on Brackets, go to the frame's handle, and use the arrows to take it to 13, -11, 9, -7, 5,
  -3 and back to 0.
- Right answer: either the frame is let go and the puzzle is solved, or the page says that the frame
  is still held. By README.md, a board at rest with the hand off is at a stop.
- What it did: it says "Frame let go" and "6 of 6 in place", but isn't solved and marks no stop until
  Enter is pressed. It costs snaps too. On Frame memory, take the handle to 6, 0, -3 and 0, and press
  Take back. It read "Frame let go" after snap 20, yet all 24 snaps are dropped, and not the last 4.

**3. Undo forgets its oldest steps, without saying so.**

- Input: on One way only, with Move, remove gate 5. Nudge gate 1 up and down with Shift and the
  arrows, 200 times in all. Undo until the button is disabled.
- Right answer: gate 5 comes back. README.md says "Undo's steps last until the page reloads, another
  board is chosen or another tab edits this one", and gives no limit.
- What it did: Undo stops after 200 steps, and gate 5 is still gone.

**4. Undo and Redo can hand the selection to another gate.**

- Input: open `?board=1.100.100.3.6_2.200.100.3.6_4.300.100.3.6~1.2.4.0_2.4.4.0`, and number from
  gate 1. Select gate 3, and with Draw press Add a gate, which selects the new gate 4. Press Undo
  twice, and Redo twice.
- Right answer: the new gate is selected, or nothing is. README.md says "The selection and the focus
  stay with their gate through Undo and Redo."
- What it did: nothing is selected after the first Undo, but the second selects the third gate. That
  stays selected after both Redos, in place of the new one.

### Gaps that README.md names, for the owner to decide

- **A gate that was moved and renumbered can be mistaken for another,** which is worse than "isn't
  known again". Open `?board=1.100.100.3.6_2.300.100.3.6~`, number from gate 2, and nudge both gates
  down. Restore the original, tap the left-hand gate, and press Undo. Now the right-hand gate is the
  one that has snapped, and the row in the history is its. A Restore in a second tab swaps them too.
- **A gate in a removed gate's place is taken for that gate,** though nothing was renumbered. Open
  Frame memory in two tabs. In one, remove gates 3 and 10, select gate 9, and Add a gate, which is
  gate 3. In the other, tap it. Restore the original in the first. The second now shows gate 10 on
  the right, and lists the snap as gate 10's. README.md also says that such a number "is the same
  gate", so two of its rules disagree here.
- **One edit replaces every saved board if their record is unreadable,** even when only its last
  five characters are missing. The page warns first. The old text stays in the browser's storage as
  `saved.unread`, but the page offers no way to get it back.

## 2027-01-09, a second look, of c07ad04

The code is the same as above, so I looked where that review didn't, in Chromium and in real time.
I tried presses on each part of a gate, strokes that cross themselves, Slow motion in mid-tap, and
swipes and taps on the sliders of an emulated phone. These showed nothing wrong: about 60 random
two-finger gestures with a reload after each, windows from 320 to 3,840 px wide, the browser's Back
after an edit on a later page, Enter held on Take back, puzzles with storage full, the count of notes
sounded, and picking rows among 35,280 snaps. Nothing panicked, and I saw no snap that broke SPEC.md's
rules.

### Bugs, worst first

**5. With Move, dragging a gate by its number can pull the frame instead.**

- Input: on Two rings, pick Move. Press on the middle of gate 1's number, and drag 60 px right.
- Right answer: gate 1 moves, and nothing snaps, as when it's dragged by its middle. The number is
  drawn on top, the cursor there is Move's, and README.md says that "a press lands on the piece that's
  drawn under it".
- What it did: the gate stayed, the frame was pulled, and all 24 gates snapped. A finger does the
  same. A tap there selects "Spring from 1 to 2". Taps on these numbers select a spring too: 10, 17
  and 22 on that board, 21 and 41 on Fifty in a row, 17 on Stiff gates, 3 on Forks and 1 on Counting
  pokes.

**6. A stroke that ends on a gate's number or foot doesn't join it, so the ring stays open.**

- Input: open `?board=1.300.300.3.6_2.400.300.3.6_3.400.200.3.6~1.2.4.0_2.3.4.0`. With Draw, drag
  from gate 3 left until above gate 1, then down, and let go on gate 1's number.
- Right answer: the new gate 4 is joined to gates 3 and 1. README.md says "end on one to close a
  ring". A stroke that starts on that number does join gate 1, and so does Join when dropped there.
- What it did: gate 4 is joined to gate 3 alone, and nothing is said. Coming from below and ending on
  gate 1's foot leaves the ring open too.

**7. A stroke that crosses itself stiffens a gate without saying so.**

- Input: on an empty Your own, draw one stroke through the board's points (100, 260), (470, 260),
  (470, 80), (245, 80) and (245, 460). It's a loop that crosses itself at gate 3.
- Right answer: "Gate 3 was stiffened to carry its springs.", as when the same shape is drawn in two
  strokes. README.md says "An edit stiffens a gate if it has to, and says so."
- What it did: gate 3 has stiffness 5 where the rest have 3, and there's no message. A tap on gate 1
  then stalls there, with 2 of the 13 gates snapped.

**8. Switching Slow motion during a tap changes what the tap does.**

- Input: open
  `?board=1.100.100.1.-8_2.200.100.3.6_3.200.200.3.6_4.100.200.5.6~1.2.4.0_1.4.2.0_2.3.4.0_3.4.4.0`.
  Turn Slow motion on, tap gate 1, and press S about half a second later.
- Right answer: 1→ 2→ 3→ 1←, as it is at either speed. README.md says that a tap holds its gate "for
  two and a half beats".
- What it did: 1→ 2→ 3→ 4→, with all four left on the right, in 5 of 5 tries from 0.1 to 0.6 s after
  the tap. Unlike bug 1, this needs no slow device. On bug 1's board, turning Slow motion on just
  after the tap gives that bug's wrong answer.

**9. A reload opens the board that another tab chose.**

- Input: open `?board=1.100.100.3.6~` and choose Forks. In a second tab, choose Brackets. Reload the
  first.
- Right answer: Forks. README.md says "If you open a link and choose another board, a reload stays on
  that one".
- What it did: it opened Brackets. No edit is lost.

**Bug 2 happens on a gate too.** On Combination lock, tap gates 3, 1 and 2. On gate 4, press Shift
and → nine times, and then Shift and ← nine times. No finger is drawn and it says "5 of 5 in place",
but it isn't solved until Enter.

### For the owner to decide

- **On a phone, a swipe that scrolls the page also sets any slider that it starts on.** On One way
  only, select gate 2, and scroll with a swipe that starts near the right end of Stiffness. The gate
  goes from 3 to 11 with no message, and is saved so. Undo is offered only until a reload. A swipe
  from the frame's handle snapped the other 48 gates of Frame memory. The browser's own sliders act
  this way, but the handle spans the screen, and the board above it doesn't scroll.
- **A link that's cut short between two springs opens as a whole board.** A row of three without its
  last `_2.3.4.0` opens with gate 3 loose, and no warning.
