// The moment that the page shows: now, or just after an earlier snap. Whatever is drawn reads this
// machine, and whatever pushes or edits goes to the one on the bench.
import widgets/toasts
import ../rules/history { Snap }
import ../rules/machine { Machine }
import ./bench

// The snap that's being looked at. It's none in the present.
pub var snap: Size? = none
pub var is_replaying = false

pub live is_past = @snap is not none

pub live machine: Machine = if @snap is some(count) {
  bench.machine.as_of(count)
} else {
  bench.machine
}

// The entry of the snap that's being looked at. Snap 0 has none.
pub live entry: Snap? = if @is_past { @machine.history.snaps.last() } else { none }

pub fn show(moment: Size?, in_replay: Bool = false) {
  @snap = moment
  @is_replaying = in_replay
}

pub fn is_now() -> Bool { @snap is none }

// Every push and edit asks this first. If the answer is no, the page says why.
pub fn allows_change() -> Bool {
  if is_now() { return true }
  explain()
  false
}

const notice_time = 4s

// A key that's held down asks again and again.
action explain() {
  skip if running

  toasts.show("The past can't be changed. Go back to now first.", duration: notice_time)
  await sleep(notice_time)
}
