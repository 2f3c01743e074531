// Moving through the history. Now is one step past the newest snap.
import ./bench
import ./hand
import ./motion
import ./previews
import ./session
import ./sound
import ./viewer

pub live newest = bench.machine.history.snaps.size
pub live position: Int = viewer.snap else (@newest + 1)
pub live is_at_stop = viewer.snap is some(snap) and bench.machine.stops.has(snap)

// Where Take back goes, and Replay starts from the present. It's none if nothing has snapped.
live last_start = bench.machine.stop_before(@newest)

pub fn go_to(wanted: Int) {
  if wanted > @newest { return back_to_now() }
  if wanted < 0 or @newest == 0 { return }
  session.interrupt()
  previews.commit()
  viewer.show(wanted)
  motion.stop()
}

pub fn back_to_now() {
  if not viewer.is_past { return }
  leave_past()
  motion.stop()
}

fn leave_past() {
  // A press that began in the past mustn't end as a tap in the present.
  session.interrupt()
  viewer.show(none)
}

pub table Step | label: Str {
  stop_back    | "Back a stop"
  back         | "Back a snap"
  on           | "Forward a snap"
  stop_on      | "Forward a stop"
}

pub fn move_by(step: Step) {
  go_to(match step {
    :stop_back => bench.machine.stop_before(@position) else 0
    :back => @position - 1
    :on => @position + 1
    :stop_on => bench.machine.stop_after(@position) else (@newest + 1)
  })
}

pub fn replay_or_pause() {
  start = viewer.snap else @last_start else return
  if not viewer.is_past { go_to(start) }
  viewer.show(start, in_replay: not viewer.is_replaying)
}

task replay {
  run while viewer.is_replaying

  loop {
    await sleep(bench.beat_time)
    if @position >= @newest { return leave_past() }
    viewer.show(@position + 1, in_replay: true)
    snap = viewer.entry else panic("a replay has come to snap 0")
    motion.swing(snap)
    sound.play_all([snap])
  }
}

pub fn play_on() {
  if @is_at_stop and viewer.snap is some(stop) { go_back(stop) }
}

pub fn take_back() {
  if viewer.allows_change() and @last_start is some(stop) { go_back(stop) }
}

fn go_back(stop: Size) {
  leave_past()
  hand.stop()
  bench.go_back(stop)
  motion.stop()
}
