// The keyboard's shortcuts.
import widgets/shortcuts { Command }
import ../picture/keys
import ../rules/parts { Side }
import ./bench
import ./challenge
import ./session
import ./sound
import ./timeline { Step }
import ./tools { Tool }
import ./viewer

pub type Shortcut =
  | sweep(Side)
  | start_over
  | slow_motion
  | mute
  | cancel
  | step(Step)
  | back_to_now
  | replay
  | play_on
  | take_back
  | pick(Tool)
  | remove
  | undo
  | redo

const for_playing: List<Command<Shortcut>> = [
  Command { id: :sweep(:left), label: "Sweep left", keys: "a" },
  Command { id: :sweep(:right), label: "Sweep right", keys: "d" },
  Command { id: :start_over, label: "Start over", keys: "r" },
  Command { id: :slow_motion, label: "Slow motion", keys: "s" },
  Command { id: :mute, label: "Sound", keys: "m" },
  Command { id: :cancel, label: "Leave the past, or let go and select nothing", keys: "escape" },
  Command { id: :step(:back), label: Step.back.label, keys: "," },
  Command { id: :step(:on), label: Step.on.label, keys: "." },
  Command { id: :step(:stop_back), label: Step.stop_back.label, keys: "<" },
  Command { id: :step(:stop_on), label: Step.stop_on.label, keys: ">" },
  Command { id: :back_to_now, label: "Back to now", keys: "n" },
  Command { id: :replay, label: "Replay, or pause", keys: "p" },
  Command { id: :play_on, label: "Play on from here, at a stop", keys: "h" },
  Command { id: :take_back, label: "Take back", keys: "b" },
]

const for_building: List<Command<Shortcut>> = [
  Command { id: :pick(:push), label: "Push", keys: "1" },
  Command { id: :pick(:draw), label: "Draw", keys: "2" },
  Command { id: :pick(:join), label: "Join", keys: "3" },
  Command { id: :pick(:move), label: "Move", keys: "4" },
  Command { id: :remove, label: "Remove what's selected", keys: "backspace" },
  Command { id: :remove, label: "Remove what's selected", keys: "delete" },
  Command { id: :undo, label: "Undo an edit", keys: "mod+z" },
  Command { id: :redo, label: "Redo an edit", keys: "mod+shift+z" },
]

pub live available = if challenge.is_fixed { for_playing } else { for_playing + for_building }

var listener = shortcuts.Listener()

pub fn press(event: KeyEvent) {
  // An Escape that has closed a dialog may still be down.
  if event.repeat and event.key == "Escape" { return }
  shortcut = shortcut_for(event) else return

  // Held down, one of these would flicker or would eat the history.
  if event.repeat and shortcut is :replay | :play_on | :take_back { return }
  run(shortcut)
}

fn shortcut_for(event: KeyEvent) -> Shortcut? { @listener.press(event, @available) }

fn run(shortcut: Shortcut) {
  match shortcut {
    :sweep(side) => session.sweep(side)
    :start_over => start_over()
    :slow_motion => bench.set_slow(not bench.is_slow)
    :mute => sound.toggle()
    :cancel => if viewer.is_past { timeline.back_to_now() } else { session.drop_everything() }
    :step(step) => timeline.move_by(step)
    :back_to_now => timeline.back_to_now()
    :replay => timeline.replay_or_pause()
    :play_on => play_on()
    :take_back => take_back()
    :pick(tool) => session.pick_tool(tool)
    :remove => session.remove_selection()
    :undo => keys.keep_focus(() => session.undo())
    :redo => keys.keep_focus(() => session.redo())
  }
}

// These have their own names so that the claims in app.stet can allow these keys, and no others.
fn start_over() { session.start_over() }
fn play_on() { timeline.play_on() }
fn take_back() { timeline.take_back() }
