// A click and a short note for each snap.
import browser
import storage
import ../rules/history { Snap }
import ../rules/parts { board_width }
import ./bench
import ./viewer

// Any of these notes sound well together. They're in semitones above the lowest.
const scale = [0, 2, 4, 7, 9, 12, 14, 16, 19, 21]

// More snaps than this in one beat would only be louder.
const most_at_once = 6

live muted = storage.slot("muted", false)
pub live is_on = not @muted.value

var audio: AudioContext? = none
var played = 0

pub fn toggle() { @muted.set(@is_on) }

// A browser allows sound only in answer to a click or a key, so their handlers call this.
pub fn wake() {
  if not @is_on or not window.supports("AudioContext") { return }
  if @audio is none { @audio = AudioContext() }
  resume()
}

action resume() {
  overlap if running

  context = @audio else return
  if context.state == :suspended { await context.resume() }
}

live snap_count = bench.machine.history.snaps.size

// A wave that runs on unseen is unheard too.
task play_new_snaps {
  restart on @snap_count

  first = max(min(@played, @snap_count), @snap_count - most_at_once)
  @played = @snap_count
  if not viewer.is_past { play_all(bench.machine.history.snaps[first..]) }
}

pub fn play_all(snaps: [Snap]) {
  context = @audio else return
  if not @is_on or context.state != :running { return }
  for i, snap in snaps { play(context, snap, context.current_time + 0.011 * F64(i)) }
}

// The notes climb along a row, an octave lower for a snap to the left, and come from the gate's
// side of the board.
fn play(context: AudioContext, snap: Snap, at: F64) {
  x = viewer.machine.design.gates.get(snap.gate)?.place.x else return
  speaker = StereoPannerNode(context, pan: 1.4 * F64(x) / board_width - 0.7)
  speaker.connect(context.destination)

  lowest = if snap.to == :right { 392.0 } else { 196.0 }
  note = lowest * (F64(scale[(snap.gate - 1) % scale.size]) / 12.0).exp2()
  strike(context, speaker, at, note, note, 0.16)
  strike(context, speaker, at, 2600.0, 300.0, 0.02)
}

fn strike(
  context: AudioContext,
  speaker: StereoPannerNode,
  at: F64,
  from: F64,
  to: F64,
  seconds: F64,
) {
  tone = OscillatorNode(context, type: :triangle)
  tone.frequency.set_value_at_time(from, at)
  tone.frequency.exponential_ramp_to_value_at_time(to, at + seconds)
  volume = GainNode(context)
  volume.gain.set_value_at_time(0.12, at)
  volume.gain.exponential_ramp_to_value_at_time(0.001, at + seconds)
  tone.connect(volume)
  volume.connect(speaker)
  tone.start(at)
  tone.stop(at + seconds)
}
