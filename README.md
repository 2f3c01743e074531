# A Row of Snapping Gates

A fidget toy made of springy arches. Push one until it snaps through, and the flip travels along
the springs to the rest. A wave can run one way only, stall at a stiff gate, wait for another
branch, or remember which poke came first. There are nine toys, four puzzles and a blank board.

It's a web page written in Stet, whose pages are experimental. It has only been tried in Chromium.

    stet run --watch    # serves it at http://127.0.0.1:8080, with Node 22.15 or later
    stet test           # checks the code and runs its tests, some of them in Chromium
    stet prove          # proves the claims
    stet release        # writes the site to site/dist
    slow/real_time.py   # after `stet build`, taps the site on a slowed processor and in mid-scroll

## How to use it

- **Push:** tap a gate, or drag it sideways until it gives. Drag the frame, or the handle under it,
  to push every gate at once. **Sweep** pulls the frame a notch at a time.
- **Draw:** drag out a row. Start on a gate to fork, and end on any part of one to close a ring.
  **Join** adds one spring, and **Move** moves a gate.
- A gate's number and foot are part of it, with every tool. Where one gate's foot overlaps another's
  number, the nearer gate gets the press. With Move, a spring is tapped where it's clear of the gates.
- Select a gate to set its stiffness and the side that it prefers, or a spring to set its strength
  and cross it. A slider that's asked for too much stops at the nearest value that's allowed.
- A finger sets any slider by dragging it sideways, or by a tap, which counts as the finger lifts. A
  swipe that scrolls the page changes nothing else, even if it starts on a slider, and nor does a
  touch that stops the page as it glides on.
- **Number from here**, in a gate's panel, makes that gate 1 and numbers the rest outward from it.
- **Look back** with the timeline under the board: drag it, step by a snap or a stop, or pick a row
  of the table. **Replay** plays the snaps from there, and **Back to now** or Escape returns.
- **Play on from here** drops the snaps after the stop that you're looking at. **Take back** does
  that in one press, for the last stop before the newest snap. Neither asks.
- **Keys** lists the keyboard's controls. The keys can't hop one gate over another, as a drag can,
  so move the other aside first.
- **Share** copies a link to today's board. If you open a link and choose another board, a reload
  stays on that one, and the link's board is still on the shelf.

Edits to each board and solved puzzles are kept in the browser. The gates' sides and the history
aren't. A board begins afresh, with every gate on the left and an empty history, when:

- the page loads or reloads, as it does for a link;
- another board is chosen, from the shelf or after a solved puzzle, even if it was open before;
- you press **Start over** or its key;
- you go ahead with **Restore the original** or **Clear the board**, which both ask first.

Nothing else does that, and only going back drops any other snap. An edit, Undo, Redo and another
tab's edit keep the sides and the history.
Undo's steps last until the page reloads, another board is chosen or another tab edits this one.

A saved board that can't be read opens as its original, and says so each time. What was saved stays
until the board is edited. If the whole record of boards is unreadable, every board but the puzzles
says so, an edit to any of them replaces it, and a puzzle solved before that is only ticked until
the page reloads.

## The rules

The brief leaves the physics open, so these are the page's own choices.

- A gate's threshold is its stiffness, plus its preference if it would leave the side that it
  prefers. It snaps when its springs and the hand add up to more than that. A tie isn't enough.
- A spring pushes both of its gates while they're on different sides, and is otherwise slack. A
  crossed spring pushes while they're on the same side.
- There's one hand, on one gate or on the frame. On the frame, it pushes every gate alike. A frame
  that's let go stays until the wave that it began is over, unless the hand is needed elsewhere.
- When the keys bring the frame or a pressed gate back to 0, they let go, as Enter does. A pointer
  that's still down keeps holding, and at 0 the frame then reads "Frame held at 0".
- Time passes in beats of 70 ms, or 450 ms in slow motion. In each, the gate that's furthest over
  its threshold snaps first, and the lower number wins a tie.
- A tap, or Enter, presses a gate just hard enough to snap it at once, and holds it for two and a
  half beats, unless the hand is needed elsewhere. From rest, its wave gets exactly two beats before
  the gate is free to spring back, however slow the device is, and even if Slow motion is switched.
  So the same tap on the same board gives the same snaps. To hold a gate longer, drag it, or press it
  with Shift and ← or →. The finger lifts if its gate leaves the board.
- A gate's two thresholds have to add up to at least the strength of its springs, or it could
  chatter forever. An edit stiffens a gate if it has to, and says so.
- A board has up to 64 gates, however many have come and gone. A gate's springs add up to 24 at
  most.
- A new gate takes the lowest free number, and starts on the left with no snaps of its own. A gate
  that Undo or Redo brings back is the one that went, with its own side and snaps.
- Every snap stays in the history, with its gate's number, until you go back past it or begin
  afresh. While that gate is off the board, the snap is marked × in the table and the chart, and a
  screen reader is told that it's a removed gate's.
- Unless the gates are renumbered, a number that's on the board before and after an edit, Undo, Redo
  or another tab's edit is the same gate. One that another tab's edit brings is a new gate. A stroke
  that's still being drawn is taken back first, so its gates are never mistaken for those.
- A spring's number sits beside it, as near to its middle as is clear of the gates, the other
  numbers and the other springs. If a board is too crowded for that, the number stays above the
  middle.

### Number from here

- The selected gate becomes gate 1, and stays selected. The others follow by how few springs lead to
  them from it, crossed or not and however strong, and the lower old number wins a tie. Gates that no
  springs lead to come last, in their old order.
- It doesn't ask, and says how many gates changed number. It's one step for Undo, or none if no
  number changed. It's disabled in a puzzle and in the past, as Remove is.
- A toy's caption stays as it's written, and Restore the original brings its numbers back.
- A renumbered gate is the same gate, with its own side and snaps. A wave runs on, by the new
  numbers, and a tap's finger stays on its gate. The selection and the focus stay with their gate
  through Undo and Redo.
- The table and the chart give every snap, however old, its gate's number of today. A removed gate's
  snaps have the last number that it had. The past shows the numbers of then, and the history says
  when the gate that had just snapped has another today.
- A gate that this tab has moved or renumbered since it opened the board is still the same gate after
  Restore the original, so Undo finds it with its side and its snaps. Another tab's edit in between
  doesn't make the page forget that.
- For edits from before the board was opened, and for another tab's, the page can't know, since a
  saved board and an original don't say which gate was which. There, a gate in exactly the same place
  is the same gate, whatever its number, and the rest go by number. So one that was both moved and
  renumbered in those edits can be taken for another gate, or for a new one.

### Looking back and going back

None of this is saved or shared.

- A stop is snap 0, or a snap after which the board came to rest with the hand off. An edit that
  ends a wave counts, and a later edit doesn't unmake a stop.
- The past shows the gates, places, tuning, springs, sides and hand of just after that snap. Snap 0
  has the gates of snap 1, all on the left, and no hand. The table keeps every row and today's marks.
- Now is one step past the newest snap, since the board may have been edited or let go after it.
  Stepping and dragging are silent and instant, and pause a replay.
- Looking back first lets go. A slider keeps its value, and an unfinished stroke, join or move is
  taken back. A wave, tap or sweep runs on, unseen and unheard, and so does another tab's edit.
- In the past, a tap with any tool only selects. Pushes, edits, Undo, Redo and Take back do nothing.
  The selection goes by number, and carries over between the past and the present.
- Escape in the past only returns to now, so it takes a second one to stop a sweep. Beginning afresh
  returns to now too.
- Replay shows one snap a beat, and ends at now. From now, it starts at the last stop before the
  newest snap.
- Going back is only to a stop. It ends any tap or sweep, and keeps today's design and Undo's steps.
  Each gate is where its own remaining snaps left it, from where its springs may snap it again.
  Holding down a key goes back only once.
- Take back can't get past a stop when today's springs snap a gate straight after it, since that snap
  comes back each time. Play on from an earlier stop does get past.
- Only the present can solve a puzzle, and a tick once earned stays. In the past, a puzzle counts the
  beads that were in place then.

## What's proved

These hold for every board and every sequence of pushes and edits. Most of the claims are in
site/src/rules. Those about the controls are in site/src/app.stet, and assume that a page runs as
Stet's experimental model says. Below, a gate's tuning is its stiffness and the side that it prefers,
and a board's design is its gates, their places and tuning, and its springs.

Four gaps apply throughout:

- **The screen.** That the page draws what the rules work out, and that each button, key and gesture
  asks for the right thing, is only tested.
- **Time.** The proofs count beats. That the clock keeps them coming, and how many a tap lasts, is
  only tested: on a simulated clock, and by slow/real_time.py on a real one.
- **Which gate is which.** A gate's own side and snaps are proved to follow it, once the page has
  said which gate it is. That Undo, Redo and Restore the original say so rightly is only tested. For
  another tab's edits, and those from before the board was opened, the page has to guess, by place and
  then by number, and can mistake one gate for another.
- **Panics.** A tap, a press, a beat and working out new numbers are proved never to panic. The other
  claims say nothing about a call that does.

### Snapping

- **A gate is on exactly one of its two sides.** Its resting shape bulges at least 40% of the way to
  that side, however hard it's pushed.
- **A gate snaps only when its springs and the hand together exceed its own threshold.** Its entry in
  the history has the true value of all three. A board is at rest exactly when no gate is pushed past
  its threshold.
- A tap always snaps its gate, with the least push that will, and at least 1. A press snaps its gate
  at once exactly when it's hard enough. No other gate moves until the next beat, and moving the hand
  moves none. No tap, press or beat changes the design.
- **Every wave comes to rest,** as long as the hand and the design stay as they are.
- **While the frame is pulled all the way, to 25, every gate of a board at rest is on that side.** A
  long enough drag gives that pull. A sweep that isn't cut short goes on to it, unless every gate
  gets there sooner.
- No control pushes a gate or pulls the frame without checking that the open puzzle allows it. What
  each puzzle allows, and that opening one stops a sweep, is only tested.

### The history

- **The history lists every snap once, in order.** Each gate is where its own snaps left it, or on
  the left if it has none. Each snap takes its gate to the other side. Until you go back or begin
  afresh, the history only grows at its end.
- The table is given every snap once, newest first, with its gate's number of today. A snap is marked
  exactly when its gate is off the board. The number shown for a removed gate is only tested.
- **The past is as it was.** The board for a snap has the design and the hand of that moment, with
  each gate where its own snaps had left it. Those give the pushes and the threshold in the snap's
  row, and nothing done later alters them.
- The newest snap becomes a stop exactly when a beat, an edit or a move of the hand leaves the board
  at rest with the hand off.
- **Going back keeps every snap up to its stop, unchanged and in order,** with their boards and the
  earlier stops. It keeps today's design, and takes the hand off. That it goes to a stop is checked on
  every call. That it's the right stop, ends a tap or sweep, and keeps Undo's steps is only tested.
- **Only Play on from here, Take back and their keys can go back. Only loading the page, and the
  controls listed under "How to use it", can begin afresh.** One file, state/bench.stet, could still
  lose snaps by swapping in an old or empty board. That it doesn't is only tested.
- No control pushes, pulls, edits, renumbers, undoes or redoes without checking that the page shows
  the present. The exceptions are Restore the original and Clear the board, which also work from the
  past. A tap or sweep that has begun runs on, and another tab's edit still arrives. That looking back
  and replaying change nothing, apart from letting go, is only tested.

### Building

- **A new gate takes the lowest free number, and starts on the left with no snaps of its own.**
- **An edit adds, drops and reorders no snap.** A gate that stays keeps its side, and one that's
  brought back has its own side and snaps. A finger never passes to another gate.
- **After Number from here, the numbers run from 1 to the count of gates,** with no gap and no repeat.
  The chosen gate is first, and the others are in the order given above. Working that out always ends.
- **Every renumbered gate keeps its place and its tuning, and every spring joins the same two gates,**
  with the same strength and crossing. Each gate keeps its side and its snaps. The count in the
  message is only tested.
- **Restore the original and Clear the board only go ahead after a yes.** That canceling changes
  nothing, and that no other button throws the edits away, is only tested.
- Given a record of where the gates came from, Restore gives each of the original's places that's in
  it to a gate that came from there, wherever that is now and whatever its number. That the page keeps
  this record true and uses it, and how the other gates are matched, is only tested.
- Every spring has a gate at each end, two gates share one spring at most, and every gate can carry
  its springs. Boards that look alike are equal, however they were built.
- No two gates touch. How close counts as touching, and that a new or moved gate is accepted wherever
  there's room, is only tested.
- Tuning, moving, joining, cutting and removing leave the other gates and springs alone, except that
  a removed gate's springs go with it. A tuned gate gets the preference that was asked for, and is no
  stiffer than was asked unless its springs need that.
- A join is accepted exactly when both gates are on the board and neither's springs would add up to
  more than 24. That it stiffens them no more than it has to is only tested.

## What's only tested

- Which gates snap in a beat, and in what order. Beats, pokes and presses are compared with a slow
  model.
- That the toys do what their captions say, and the fewest moves for each puzzle. A move there is a
  tap, a press that outlasts its wave or a pull, made on a board at rest.
- How long a tap holds its gate, and how long a frame stays once it's let go. Taps from rest are
  compared with the slow model while the speed is switched at random.
- That an edit says which gates it stiffened, that it's saved however its drag ends, and that a
  saved or shared board reads back the same.
- That a saved board which can't be read says so, and is left alone until it's edited.
- That the springs' numbers are clear on every toy and puzzle as it opens, on a phone too.
- That a scroll changes nothing, from any slider. Touch is Chromium's emulation, not a real phone.
- That a press lands on the piece that's drawn under it, and that the keys push a gate as a drag
  does, but let go at 0.
- That a stroke can end anywhere on a gate's number or foot. This and presses on them are tried on
  random crowded boards.
- That the page shows what the machine does. Random taps, drags, arrows, sweeps and edits, including
  new gates, renumbering and another tab's edits, are compared with the slow model, each left to play
  out. Most of them are also made on top of each other and of waves, with the brief's rules checked
  against the screen after every step and beat. Both use a few fixed seeds, on small boards.
- That the page shows the past, marks the stops and goes back as the slow model does, and that a tab
  which looks back and replays in mid-wave ends up just like one that doesn't. These use a few fixed
  seeds too. One test looks and drags through 6,400 snaps, but doesn't time the drag.
- Everything else on the screen: the gestures, the timing, the drawings, the history's table and
  chart, the timeline and Replay, Undo, saving, links, and that a puzzle can't be rebuilt.

In every page test, state/motion.stet also checks that the strips are on their gates' sides whenever
they've stopped, and that a gate which has never snapped is always drawn on the left.
state/session.stet checks that no edit is left uncommitted once its drag is over. A release checks
none of these.

The sound has no tests, apart from its Mute button.

## The code

In site/src, rules/ has the physics and its proofs, scenes/ the boards and their text form, state/
the page's vars and what changes them, picture/ the board's drawing and geometry, and panels/ the
rest of the page. Pushes and edits go to the machine in state/bench.stet. What's drawn comes from the
one in state/viewer.stet, which is either that machine or one of its past moments.

It uses Stet's look, icons, data table, undo, dialog, toasts, tooltips and shortcuts. It leaves out
extra/zoomable and extra/gestures, since a drag here is a push and not a pan, and extra/panes, since
the board has a fixed shape. The shelf isn't widgets/tabs, whose arrow keys would open each board on
the way and clear the history. The timeline is the browser's own slider, since it has one thumb, and
its step buttons have the browser's tooltips, since Stet's would use up the Escape that returns to
now.
