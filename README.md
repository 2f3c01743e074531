# A Row of Snapping Gates

A fidget toy made of springy arches. Push one until it snaps through, and the flip travels along
the springs to the rest. A wave can run one way only, stall at a stiff gate, wait for another
branch, or remember which poke came first. There are nine toys, four puzzles and a blank board.

It's a web page written in Stet, whose pages are experimental. It has only been tried in Chromium.

    stet run --watch    # serves it at http://127.0.0.1:8080, with Node 22.15 or later
    stet test           # checks the code and runs its tests, some of them in Chromium
    stet prove          # proves the claims
    stet release        # writes the site to site/dist

## How to use it

- **Push:** tap a gate, or drag it sideways until it gives. Drag the frame, or the handle under it,
  to push every gate at once. **Sweep** pulls the frame a notch at a time.
- **Draw:** drag out a row. Start on a gate to fork, and end on one to close a ring. **Join** adds
  one spring, and **Move** moves a gate.
- Select a gate to set its stiffness and the side that it prefers, or a spring to set its strength
  and cross it. A slider that's asked for too much stops at the nearest value that's allowed.
- **Number from here**, in a gate's panel, makes that gate 1 and numbers the rest outward from it.
- **Look back** with the timeline under the board: drag it, step by a snap or a stop, or pick a row
  of the table. **Replay** plays the snaps from there, and **Back to now** or Escape returns.
- **Play on from here** drops the snaps after the stop that you're looking at. **Take back** does
  that in one press, for the last stop before the newest snap. Neither asks.
- **Keys** lists the keyboard's controls. The keys can't hop one gate over another, as a drag can,
  so move the other aside first.
- **Share** copies a link to today's board. If you open a link and choose another board, a reload
  stays on that one, and the link's board is still on the shelf.

Edits to each board and solved puzzles are kept in the browser. The gates' sides and the history
aren't. A board begins afresh, with every gate on the left and an empty history, when:

- the page loads or reloads, as it does for a link;
- another board is chosen, from the shelf or after a solved puzzle, even if it was open before;
- you press **Start over** or its key;
- you go ahead with **Restore the original** or **Clear the board**, which both ask first.

Nothing else does that, and only going back drops any other snap. An edit, Undo, Redo and another
tab's edit keep the sides and the history.
Undo's steps last until the page reloads, another board is chosen or another tab edits this one.

A saved board that can't be read opens as its original, and says so each time. What was saved stays
until the board is edited. If the whole record of boards is unreadable, every board but the puzzles
says so, an edit to any of them replaces it, and a puzzle solved before that is only ticked until
the page reloads.

## The rules

The brief leaves the physics open, so these are the page's own choices.

- A gate's threshold is its stiffness, plus its preference if it would leave the side that it
  prefers. It snaps when its springs and the hand add up to more than that. A tie isn't enough.
- A spring pushes both of its gates while they're on different sides, and is otherwise slack. A
  crossed spring pushes while they're on the same side.
- There's one hand, on one gate or on the frame. On the frame, it pushes every gate alike. A frame
  that's let go stays until the wave that it began is over, unless the hand is needed elsewhere.
- Time passes in beats of 70 ms, or 450 ms in slow motion. In each, the gate that's furthest over
  its threshold snaps first, and the lower number wins a tie.
- A tap, or Enter, presses a gate just hard enough to snap it at once, and holds it for two and a
  half beats, unless the hand is needed elsewhere. From rest, that gives its wave two beats before
  the gate is free to spring back. To hold it longer, drag it, or press it with Shift and ← or →.
  The finger lifts if its gate leaves the board.
- A gate's two thresholds have to add up to at least the strength of its springs, or it could
  chatter forever. An edit stiffens a gate if it has to, and says so.
- A board has up to 64 gates, however many have come and gone. A gate's springs add up to 24 at
  most.
- A new gate takes the lowest free number, and starts on the left with no snaps of its own. A gate
  that Undo or Redo brings back is the one that went, with its own side and snaps.
- Every snap stays in the history, with its gate's number, until you go back past it or begin
  afresh. While that gate is off the board, the snap is marked × in the table and the chart, and a
  screen reader is told that it's a removed gate's.
- Unless the gates are renumbered, a number that's on the board before and after an edit, Undo, Redo
  or another tab's edit is the same gate. One that another tab's edit brings is a new gate. A stroke
  that's still being drawn is taken back first, so its gates are never mistaken for those.
- A spring's number sits beside it, as near to its middle as is clear of the gates, the other
  numbers and the other springs. If a board is too crowded for that, the number stays above the
  middle.

### Number from here

- The selected gate becomes gate 1, and stays selected. The others follow by how few springs lead to
  them from it, crossed or not and however strong, and the lower old number wins a tie. Gates that no
  springs lead to come last, in their old order.
- It doesn't ask, and says how many gates changed number. It's one step for Undo, or none if no
  number changed. It's disabled in a puzzle and in the past, as Remove is.
- A toy's caption stays as it's written, and Restore the original brings its numbers back.
- A renumbered gate is the same gate, with its own side and snaps. A wave runs on, by the new
  numbers, and a tap's finger stays on its gate. The selection and the focus stay with their gate
  through Undo and Redo.
- The table and the chart give every snap, however old, its gate's number of today. A removed gate's
  snaps have the last number that it had. The past shows the numbers of then, and the history says
  when the gate that had just snapped has another today.
- A saved board and an original don't say which gate was which. So after another tab's edit or
  Restore the original, a gate in exactly the same place is the same gate, whatever its number. The
  rest go by number, so one that has been both moved and renumbered isn't known again.

### Looking back and going back

None of this is saved or shared.

- A stop is snap 0, or a snap after which the board came to rest with the hand off. An edit that
  ends a wave counts, and a later edit doesn't unmake a stop.
- The past shows the gates, places, tuning, springs, sides and hand of just after that snap. Snap 0
  has the gates of snap 1, all on the left, and no hand. The table keeps every row and today's marks.
- Now is one step past the newest snap, since the board may have been edited or let go after it.
  Stepping and dragging are silent and instant, and pause a replay.
- Looking back first lets go. A slider keeps its value, and an unfinished stroke, join or move is
  taken back. A wave, tap or sweep runs on, unseen and unheard, and so does another tab's edit.
- In the past, a tap with any tool only selects. Pushes, edits, Undo, Redo and Take back do nothing.
  The selection goes by number, and carries over between the past and the present.
- Escape in the past only returns to now, so it takes a second one to stop a sweep. Beginning afresh
  returns to now too.
- Replay shows one snap a beat, and ends at now. From now, it starts at the last stop before the
  newest snap.
- Going back is only to a stop. It ends any tap or sweep, and keeps today's design and Undo's steps.
  Each gate is where its own remaining snaps left it, from where its springs may snap it again.
  Holding down a key goes back only once.
- Take back can't get past a stop when today's springs snap a gate straight after it, since that snap
  comes back each time. Play on from an earlier stop does get past.
- Only the present can solve a puzzle, and a tick once earned stays. In the past, a puzzle counts the
  beads that were in place then.

## What's proved

These hold for every board and every sequence of pushes and edits. Most are in site/src/rules. Those
about handlers and tasks also assume that a page runs as Stet's experimental model says.

- **A gate is on exactly one of its two sides.** The shape that it settles into bulges at least 40%
  of the way to that side, however hard it's pushed. That the strip gets to that shape and is drawn
  in it is only tested, with and without reduced motion.
- **The history lists every snap once, in order.** Each gate is on the side where its own snaps left
  it, and on the left if it has none. Each entry takes its gate off the side where the earlier ones
  left it, and unless you go back, the history only grows at its end. The table is given each entry
  once, newest first. It has its own gate's number of today, or is marked exactly when that gate is
  off the board. That it draws them so, and a removed gate's last number, are only tested.
- **The past is as it was.** Each snap keeps the design and the hand of its moment, nothing later
  alters those, and they give the pushes and the threshold in its row. The board that's rebuilt for a
  snap has that design and hand, with each gate where its own snaps had left it by then. That the page
  draws that board, for the snap that was asked for, is only tested.
- **Going back keeps every snap up to its stop, unchanged and in order,** along with the boards that
  they happened on and the earlier stops. It keeps today's design and gates, and takes the hand off.
  That it goes to a stop is checked on every call. Only Play on from here, Take back and their keys
  can do it. That they pick the right stop, end a tap or sweep, and keep Undo's steps is only tested.
- The newest snap becomes a stop exactly when a beat, an edit or a move of the hand leaves the board
  at rest with the hand off.
- No handler pushes a gate, pulls the frame, edits, renumbers, undoes or redoes without first being
  told that the page shows the present. A tap or a sweep that has begun runs on. That looking back and
  replaying change nothing else, apart from letting go, is only tested.
- **A new gate starts on the left, with no snaps of its own.** A change of design adds, drops and
  reorders no snap. A gate that stays is the same gate, on the same side, one that's brought back
  has its own side and snaps, and a finger never passes to another gate. That only Undo and Redo
  bring gates back, and that they ask for the right ones, is only tested.
- **After Number from here, the numbers run from 1 to the count of gates,** with no gap and no repeat.
  The chosen gate is first, and the others are in the order given above. Working that out always
  ends, and never panics.
- **Every renumbered gate keeps its place and its tuning, and every spring joins the same two gates,**
  with the same strength and crossing. Each gate keeps its side and its snaps. That the button does
  this from the selected gate, what it says, and that Undo, Redo, Restore and another tab follow the
  gates to their numbers are only tested.
- **Restore the original and Clear the board only go ahead after a yes.** What the question says,
  that canceling changes nothing, and that no other button throws the edits away are only tested.
- **Only loading the page, and the controls listed above, can begin a board afresh.** Like the rule
  for going back, that's claimed in site/src/app.stet, of every handler and task. Both stop at
  state/bench.stet, the one file that can assign the machine: that it never swaps in an old copy, a
  past one or the empty one is only tested.
- **A gate snaps only when its springs and the hand together exceed its own threshold,** and its
  entry has the true value of all three. No poke, press or beat changes a gate or a spring.
- A board is at rest exactly when no gate is pushed past its threshold.
- A poke always snaps the gate that's poked, with the least push that will, and at least 1. A press
  snaps its gate at once exactly when it's enough. Neither moves another gate until the next beat,
  and moving the hand moves none.
- A poke, a press and a beat never panic, so none of this holds just because the machine gave up.
  The claims about edits, gestures and the table cover only the calls that don't panic.
- **Every wave comes to rest,** as long as the hand and the design stay as they are. That the page's
  clock keeps the beats coming is only tested.
- **With the frame pulled all the way, to 25, every gate of a board at rest is on that side.** A
  sweep that isn't cut short goes on to that pull, unless no gate is left on the other side,
  and a long enough drag is turned into it. That the buttons, the drags and the handle then bring it
  to the board is only tested, on the hardest gates that can be built.
- No handler pushes a gate, or pulls the frame, without first being told that the open puzzle allows
  it. Which gates are under glass and which frames are bolted is only tested, and so is that
  opening a puzzle stops a sweep.
- No spring dangles, two gates share one spring at most, and every gate can carry its springs. The
  springs are kept in one order, so boards that look alike are equal, however they were built.
- No two gates touch. How close counts as touching is only tested.
- A new gate takes the lowest free number. Tuning, moving, joining, cutting and removing leave the
  other gates and springs alone. A tuned gate gets the preference that was asked for, and is no
  stiffer than was asked unless its springs need that.
- A join is accepted exactly when both gates are on the board and neither's springs would add up to
  more than 24. That a new or moved gate is accepted where there's room is only tested, and so is
  that each control makes the right edit.

## What's only tested

- Which gates snap in a beat, and in what order. Beats, pokes and presses are compared with a slow
  model.
- That the toys do what their captions say, and the fewest moves for each puzzle. A move there is a
  tap, a press that outlasts its wave or a pull, made on a board at rest.
- How long a tap holds its gate, and how long a frame stays once it's let go.
- That an edit says which gates it stiffened, that it's saved however its drag ends, and that a
  saved or shared board reads back the same.
- That a saved board which can't be read says so, and is left alone until it's edited.
- That the springs' numbers are clear on every toy and puzzle as it opens, on a phone too.
- That a press lands on the piece that's drawn under it, and that the keys push a gate as a drag
  does.
- That the page shows what the machine does. Random taps, drags, sweeps and edits, including new
  gates, renumbering and another tab's edits, are compared with the slow model, each left to play out.
  Most of them are also made on top of each other and of waves, with the brief's rules checked against
  the screen after every step and beat. Both use a few fixed seeds, on small boards.
- That the page shows the past, marks the stops and goes back as the slow model does, and that a tab
  which looks back and replays in mid-wave ends up just like one that doesn't. These use a few fixed
  seeds too. One test looks and drags through 6,400 snaps, but doesn't time the drag.
- Everything else on the screen: the gestures, the timing, the drawings, the history's table and
  chart, the timeline and Replay, Undo, saving, links, and that a puzzle can't be rebuilt.

In every page test, state/motion.stet also checks that the strips are on their gates' sides whenever
they've stopped, and that a gate which has never snapped is always drawn on the left.
state/session.stet checks that no edit is left uncommitted once its drag is over. A release checks
none of these.

The sound has no tests, apart from its Mute button.

## The code

In site/src, rules/ has the physics and its proofs, scenes/ the boards and their text form, state/
the page's vars and what changes them, picture/ the board's drawing and geometry, and panels/ the
rest of the page. Pushes and edits go to the machine in state/bench.stet. What's drawn comes from the
one in state/viewer.stet, which is either that machine or one of its past moments.

It uses Stet's look, icons, data table, undo, dialog, toasts, tooltips and shortcuts. It leaves out
extra/zoomable and extra/gestures, since a drag here is a push and not a pan, and extra/panes, since
the board has a fixed shape. The shelf isn't widgets/tabs, whose arrow keys would open each board on
the way and clear the history. The timeline is the browser's own slider, since it has one thumb, and
its step buttons have the browser's tooltips, since Stet's would use up the Escape that returns to
now.
