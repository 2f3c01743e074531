# A Row of Snapping Gates

This web page is a fidget toy made of springy arches, called gates. Push one until it snaps through,
and the flip travels along the springs to the rest. A wave can run one way only, stall at a stiff
gate, wait for another branch, or remember which poke came first. There are nine toys, four puzzles
and a blank board to build on.

## Try it

The page is written in Stet, whose pages are experimental, and it has only been tried in Chromium.
It needs Node 22.15 or later.

1. Run `stet run --watch`, and open http://127.0.0.1:8080.
2. Choose **One way only** from the shelf of boards.
3. Tap gate 18, at the right end of the lower row.

Four gates snap to the right, and the history lists them, newest first:

| # | Gate | Springs | Hand | Threshold |
|-|-|-|-|-|
| 4 | 15 → | 4 | 0 | 3 |
| 3 | 16 → | 4 | 0 | 3 |
| 2 | 17 → | 4 | 0 | 3 |
| 1 | 18 → | 0 | 4 | 3 |

The wave stalls there, because a spring of 4 can't beat gate 14's threshold of 5. Now tap gate 1.
The upper row is the same, but this wave comes by a spring of 6, so gates 1 to 9 all snap.

## The rules

SPEC.md leaves most of this open, so these are the page's own choices.

### Snapping

- A gate snaps when its springs and the hand add up to more than its threshold. That's its
  stiffness, plus its preference if it would leave the side that it prefers. A tie isn't enough.
- A spring pushes both of its gates while they're on different sides. A crossed spring pushes while
  they're on the same side.
- Time passes in beats of 70 ms, or 450 ms in slow motion. In each beat, the gate that's furthest
  over its threshold snaps first, and the lower number wins a tie.

### Pushing

There's one hand, so each push ends the one before.

- A tap, or Enter, presses a gate just hard enough to snap it at once, and holds it for two and a
  half beats. In mid-wave, those are timed. From rest, the wave gets exactly two beats before the
  gate is free, on any device and even if Slow motion is switched, so the same tap gives the same
  snaps.
- To hold a gate longer, drag it sideways, or press Shift and ← or →.
- Dragging the frame, or the handle under it, pushes every gate alike. Once it's let go, the frame
  stays until its wave is over. **Sweep** pulls it a notch at a time.
- Keys that bring a gate or the frame back to 0 let go, as Enter does, and Enter then taps that
  gate. A pointer that's still down keeps holding, and the frame reads "Frame held at 0".

### Building

- **Draw** drags out a row. Start on a gate to fork, and end on one to close a ring. **Join** adds a
  spring, and **Move** moves a gate, or selects a spring where that's clear of the gates.
- With every tool, a gate's number and foot are part of it. Where one's foot overlaps another's
  number, the nearer gate gets the press.
- Select a gate to set its stiffness and preference, or a spring to set its strength and cross it. A
  slider that's asked for too much stops at the nearest value that's allowed.
- A finger sets any slider by dragging it sideways, or by a tap, which counts as it lifts. A swipe
  that scrolls the page changes nothing else, and nor does a touch that stops the page's glide.
- A board holds 64 gates at a time, and a gate's springs add up to 24 at most. Its two thresholds
  must add up to at least as much as its springs, or it could chatter forever. An edit stiffens it
  if need be, and says so, apart from one known limit below.
- A spring's number sits as near to its middle as is clear of the gates, the other numbers and the
  other springs. If nowhere is clear, it stays above the middle.
- **Number from here** makes the selected gate number 1. The others follow by how few springs of any
  kind lead to them, and the lower old number wins a tie. Gates that no springs lead to come last,
  in their old order. It doesn't ask, says how many gates changed number, and is one step for Undo
  if any did. A toy's caption goes on using the original's numbers.
- A puzzle can't be edited or renumbered.
- **Keys** lists the keyboard's controls. The keys can't hop one gate over another, as a drag can.

### Which gate is which

A gate's side and snaps belong to the gate, and not to its number.

- A new gate takes the lowest free number, and starts on the left with no snaps.
- Through this tab's edits, renumberings, Undo and Redo, each gate stays the same gate, and one
  that's brought back is the one that went. A wave runs on by the new numbers. The selection, the
  focus and a tap's finger stay with their gate while it's on the board, and the finger lifts if it
  leaves.
- Another tab's edit doesn't say which gate is which, so the page guesses. A gate in exactly the
  same place is the same gate, whatever its number. The rest go by number, and any that's left over
  is new. So a gate that was both moved and renumbered can be taken for another, or for a new one. A
  stroke that's still being drawn is taken back first.
- **Restore the original** brings back the original's numbers, and makes the same guess about edits
  from another tab or from before the board was opened. But it remembers how this tab has moved and
  renumbered gates since then, even if another tab has edited in between, so Undo finds those gates.
- The table and the chart give every snap its gate's number of today. While a gate is off the board,
  its snaps have its last number and are marked ×, and a screen reader is told.

### Looking back and going back

- Drag the timeline, step by a snap or a stop, or pick a row of the table. Each is silent and
  instant, and pauses a replay. Now is one step past the newest snap.
- A stop is snap 0, or a snap after which the board came to rest with the hand off. An edit that
  ends a wave makes one, and no later edit unmakes it.
- The past shows the whole board and the hand as they were just after that snap, with the numbers of
  then. The history keeps all its rows, and says if the gate that had just snapped has another
  number today. Snap 0 has the gates of snap 1, all on the left, and no hand.
- Looking back first lets go. A slider keeps its value, and an unfinished stroke, join or move is
  taken back. A wave, a tap, a sweep and another tab's edits run on, unseen and unheard.
- In the past, a tap with any tool only selects, and pushes, edits, Undo, Redo and Take back do
  nothing. The selection carries over between the past and the present by number.
- **Back to now** or Escape returns, so it takes a second Escape to stop a sweep.
- **Replay** shows one snap a beat, and ends at now. From now, it starts at the last stop before the
  newest snap.
- **Play on from here** drops the snaps after the stop that you're looking at. **Take back** does
  that for the last stop before the newest snap. Neither asks, and a key that's held goes back only
  once.
- Going back ends any tap or sweep, and keeps today's design and Undo's steps. Each gate is where
  its remaining snaps left it, and its springs may snap it again. Take back can't get past such a
  stop, but Play on from an earlier one can.
- Only the present can solve a puzzle, and its tick then stays. In the past, a puzzle counts the
  beads that were in place then.

### What's kept

- The browser keeps each board's edits and the solved puzzles. **Share** copies a link to today's
  design. Neither has the gates' sides or the history.
- A board begins afresh, in the present, with every gate on the left and an empty history, when the
  page loads, when another board is chosen, on **Start over**, and on **Restore the original** or
  **Clear the board**, which both ask first. Nothing else drops a snap, apart from going back.
- Undo's last 200 steps are kept until the page reloads, another board is chosen or another tab
  edits this one.
- A reload opens the board that was chosen last, or a link's board if that's open. If you've gone on
  from a link to another board, the link's stays on the shelf.
- A saved board that can't be read opens as its original, and says so each time. What was saved
  stays until the board is edited. If the whole record of boards is unreadable, every board but the
  puzzles says so, and a puzzle that's solved meanwhile is only ticked until a reload.

## Known limits

- Undo keeps only its last 200 steps, and forgets older ones without saying so.
- A stroke that crosses itself can stiffen one of its own gates without saying so.
- Once Undo has taken away the selected gate, another Undo across a renumbering can select a
  different one.
- A reload can open the board that another tab chose last.
- After another tab's Restore, a new gate in a removed gate's place is taken for that gate, though
  nothing was renumbered.
- A link that's cut short between two springs opens without the rest, and with no warning.
- One edit replaces an unreadable record of boards, after the warning. The page offers no way to get
  the other boards back.

## What's proved

These hold for every board and every sequence of pushes and edits. The claims are mostly in
site/src/rules. Those about the controls are in site/src/app.stet, and assume that a page runs as
Stet's experimental model says. A tap, a press, a beat and working out new numbers are proved never
to panic, and the other claims say nothing about a call that does.

**Snapping**

- A gate is on exactly one side, and its resting shape bulges at least 40% of the way there.
- A gate snaps only when its springs and the hand together exceed its own threshold, and its row has
  the true value of all three. A board is at rest exactly when no gate is pushed past its threshold.
- A tap always snaps its gate, with the least push that will, and at least 1. A press snaps its gate
  at once exactly when it's hard enough. No other gate moves until the next beat, and no tap, press
  or beat changes the design.
- Every wave comes to rest, as long as the hand and the design stay as they are.
- With the frame pulled all the way, to 25, every gate of a board at rest is on that side. A long
  drag gives that pull, and a sweep goes on to it unless it's cut short or every gate has arrived.
- No control pushes or pulls without checking that the open puzzle allows it.

**The history**

- The history lists every snap once, in order. Each takes its gate to the other side, and each gate
  is where its own snaps left it. Until you go back or begin afresh, the history only grows at its
  end.
- The table is given every snap once, newest first. A snap is marked exactly when its gate is off
  the board, and otherwise has that gate's number of today.
- The past has the design, the hand and the sides of that moment, and nothing later alters them.
- The newest snap becomes a stop exactly when a beat, an edit or a move of the hand leaves the board
  at rest with the hand off.
- Going back keeps today's design and every snap, board and stop up to there, and takes the hand
  off. That it goes to a stop is checked on every call.
- Only the controls named above can go back or begin afresh. Restore and Clear need a yes.
- No control pushes, edits, undoes or redoes without checking that the page shows the present, apart
  from Restore and Clear, which also work from the past.

**Building**

- A new gate takes the lowest free number, and starts on the left with no snaps.
- An edit adds, drops and reorders no snap. Once the page has said which gate is which, each keeps
  its own side and snaps, and a finger never passes to another gate.
- Number from here gives the numbers from 1 to the count of gates, in the order above, and working
  that out always ends. Each gate keeps its place, tuning, side and snaps, and each spring joins the
  same two gates with the same strength and crossing.
- The match that's used for another tab's edit finds every gate that's in the very same place. Given
  a record of where the gates came from, Restore gives each original place in it to a gate that came
  from there.
- Every spring has a gate at each end, two gates share one spring at most, and every gate can carry
  its springs. No two gates touch, and boards that look alike are equal.
- Tuning, moving, joining, cutting and removing leave the other gates and springs alone, except that
  a removed gate's springs go with it. A tuned gate gets the preference that was asked for, and is
  no stiffer than was asked unless its springs need that.
- A join is accepted exactly when both gates are on the board and neither's springs would pass 24.

## What's only tested

- **The screen.** No proof covers what's drawn, or whether each button, key and gesture asks for the
  right thing. Touch is Chromium's emulation, and not a real phone.
- **Time.** The proofs count beats. Tests check that the clock keeps them coming, and how long a tap
  or a released frame stays.
- **The order of snaps within a beat.** The machine and the page are both compared with a slow
  model, on random pushes, edits, other tabs' edits and looks back. Other tests watch the screen
  while those overlap. The page's runs use a few fixed seeds, on small boards.
- **Which gate is which.** Only tests show that Undo, Redo, Restore and another tab's edit pick the
  right gates, that Restore's record is kept true, and which number a removed gate's snaps show.
- **The history's controls.** Tests check that going back picks the right stop, ends a tap or sweep
  and keeps Undo's steps, and that looking back and canceling a Restore lose nothing. No proof stops
  state/bench.stet from swapping in an old machine. One test has 6,400 snaps, but isn't timed.
- **Editing.** Tests cover how close counts as touching, that a gate is accepted wherever there's
  room, that a join stiffens no more than it must, and the messages. They also cover saving, links,
  unreadable boards, and that only Restore and Clear throw a board's edits away.
- **The boards.** Tests show that the toys do what their captions say, that the springs' numbers are
  clear, what each puzzle allows, and the fewest moves that solve it.

During every page test, state/motion.stet checks that the strips are drawn on their gates' sides,
and state/session.stet that no edit outlasts its drag uncommitted. A release checks neither. The
sound has no tests, apart from its Mute button.

## Working on it

    stet test           # checks the code and runs its tests, most of them in Chromium
    stet prove          # proves the claims
    stet release        # writes the site to site/dist
    slow/real_time.py   # after `stet build`, taps the site on a slowed processor and in mid-scroll

In site/src, rules/ has the physics and its proofs, scenes/ has the boards, state/ has the page's
vars and what changes them, picture/ draws the board, and panels/ has the rest of the page. Pushes
go through state/hand.stet and edits through state/workshop.stet, to the machine in
state/bench.stet. What's drawn comes from state/viewer.stet, which shows that machine or one of its
past moments.

Tests sit beside the file that they test. Those at the top of site/src span the whole page, and
helpers.tests has the steps that they all share. The slow model in rules/model.tests and the spec in
rules/law.stet are kept apart from the code on purpose, so that one slip can't change both.

The page uses Stet's look, icons, data table, undo, dialog, toasts, tooltips and shortcuts. It
leaves out extra/zoomable and extra/gestures, since a drag here is a push and not a pan, and
extra/panes, since the board has a fixed shape. The shelf isn't widgets/tabs, whose arrow keys would
open each board on the way. The timeline is the browser's own slider, since it has one thumb, and
its buttons have the browser's tooltips, since Stet's would use up the Escape that returns to now.
