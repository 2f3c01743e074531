import widgets/dialog
import widgets/toasts
import widgets/tooltips
import ./panels/caption { Caption }
import ./panels/frame_controls { FrameControls }
import ./panels/history_panel { HistoryPanel }
import ./panels/inspector { Inspector }
import ./panels/masthead { Masthead }
import ./panels/puzzle_bar { PuzzleBar }
import ./panels/shelf { Shelf }
import ./panels/timeline_bar { TimelineBar }
import ./panels/toolbar { Toolbar }
import ./picture/board { Board }
import ./rules/design { Design }
import ./rules/history { History }
import ./rules/machine { Machine }
import ./state/bench
import ./state/challenge
import ./state/clock  // Only for its task.
import ./state/commands
import ./state/restoring
import ./state/session
import ./state/sound
import ./state/undoing
import ./state/viewer
import ./state/workshop

// Short of going back, losing a history takes a new machine. The page makes one as it loads, and
// after that only for the controls that are meant to begin afresh.
claim never uses History.new except [
  bench.empty_machine,
  session.greet,
  shelf.Choice,
  puzzle_bar.NextButton,
  caption.RestoreButton,
  masthead.StartOverButton,
  commands.start_over,
]

claim before commands.start_over() { commands.shortcut_for returned some(:start_over) }

// Only Play on from here and Take back drop snaps, by their buttons or their keys.
claim never uses Machine.go_back except [
  timeline_bar.PlayOnButton,
  timeline_bar.TakeBackButton,
  commands.play_on,
  commands.take_back,
]

claim before commands.play_on() { commands.shortcut_for returned some(:play_on) }
claim before commands.take_back() { commands.shortcut_for returned some(:take_back) }

// Nothing is pushed or edited from the past.
claim before Machine.poke(_, _) { viewer.is_now returned true }
claim before Machine.press(_, _, _) { viewer.is_now returned true }
claim before Machine.put_hand(_, hand) { hand == :off or viewer.is_now returned true }
claim before workshop.change(_) { viewer.is_now returned true }
claim before Design.renumber(_, _) { viewer.is_now returned true }
claim before undoing.show_and_save() { viewer.is_now returned true }

// A board's edits are only thrown away after a yes.
claim before restoring.restore_original() { dialog.confirm returned true }

// The hand never touches a gate that's under glass.
claim before Machine.poke(_, number) { challenge.can_reach(number) returned true }
claim before Machine.press(_, number, _) { challenge.can_reach(number) returned true }
claim before Machine.put_hand(_, hand) { hand is not :on_gate(_, _) }

// Nor does it pull a frame that's bolted down.
claim before Machine.put_hand(_, hand) { hand == :off or challenge.can_pull() returned true }

view Page() {
  <div
    class="page dark"
    // A finger only unlocks sound as it lifts.
    on.pointerdown={if not event.touch { sound.wake() }}
    on.pointerup={sound.wake()}
    on.keydown={
      commands.press(event)
      sound.wake()
    }
  >
    <Masthead/>
    <Shelf/>
    <main class="stage">
      <Caption/>
      if challenge.puzzle is some(puzzle) { <PuzzleBar puzzle={puzzle}/> } else { <Toolbar/> }
      <Board/>
      <TimelineBar/>
      <FrameControls/>
    </main>
    <aside class="sidebar"><Inspector/><HistoryPanel/></aside>
    <dialog.ConfirmDialog/>
    <toasts.ToastList/>
    <tooltips.Tooltips/>
  </div>
}
