// Moving through the history. Now is one step past the newest snap.
import ./bench
import ./motion
import ./session
import ./viewer
import ./workshop

pub live newest = bench.machine.history.snaps.size
pub live position: Int = viewer.snap else (@newest + 1)
pub live is_at_stop = viewer.snap is some(snap) and bench.machine.stops.has(snap)

pub fn go_to(wanted: Int) {
  if wanted > @newest { return back_to_now() }
  if wanted < 0 or @newest == 0 { return }
  session.interrupt()
  workshop.commit_preview()
  viewer.show(wanted)
  motion.stop()
}

pub fn back_to_now() {
  if not viewer.is_past { return }

  // A press that began in the past mustn't end as a tap in the present.
  session.interrupt()
  viewer.show(none)
  motion.stop()
}

pub table Step | label: Str {
  stop_back    | "Back a stop"
  back         | "Back a snap"
  on           | "On a snap"
  stop_on      | "On a stop"
}

pub fn move_by(step: Step) {
  go_to(match step {
    :stop_back => bench.machine.stop_before(@position) else 0
    :back => @position - 1
    :on => @position + 1
    :stop_on => bench.machine.stop_after(@position) else (@newest + 1)
  })
}
