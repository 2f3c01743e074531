// The machine that's on the bench, and the clock that runs its waves.
import ../rules/design { Design }
import ../rules/forces { Hand, Push }
import ../rules/machine { Machine }
import ../rules/numbering
import ../rules/origins
import ../rules/parts { GateNumber }
import ../rules/roster { Roster }

// Only `start_over` may replace this, and a claim in app.stet says who may call that.
pub var machine = empty_machine()
pub var is_slow = false

// After a tap from rest, how many more beats the finger stays for. They're counted and not timed,
// since a slow device or a change of speed makes them late or early.
var tap_beats: Size? = none

pub live is_resting = @machine.is_resting()
pub live beat_time = if @is_slow { 450ms } else { 70ms }
pub live owes_tap_a_beat = (@tap_beats else 0) > 0 and not @is_resting

task run_waves {
  run while not @is_resting

  loop {
    await sleep(@beat_time)
    if @tap_beats == 0 { put_hand(:off) }
    @machine.beat()
    @tap_beats = @tap_beats.map(beats => beats - 1)
  }
}

// What's on the bench until the first board is opened.
fn empty_machine() -> Machine { Machine(Design()) }

// The roster is kept, since Undo's steps outlast this.
pub fn start_over() {
  @machine = Machine(@machine.design, roster: @machine.history.roster)
}

pub fn go_back(stop: Size) { @machine.go_back(stop) }

pub fn refit(design: Design, known: Roster = Roster()) { @machine.refit(design, known: known) }

pub fn refit_by_place(design: Design) { origins.refit_by_place(edit @machine, design) }

// Returns how many gates changed number.
pub fn number_from(first: GateNumber) -> Int { numbering.number_from(edit @machine, first) }

pub fn set_slow(is_on: Bool) { @is_slow = is_on }

pub fn put_hand(hand: Hand) {
  @tap_beats = none
  @machine.put_hand(hand)
}

pub fn press(number: GateNumber, push: Push) {
  @tap_beats = none
  @machine.press(number, push)
}

pub fn poke(number: GateNumber) {
  @tap_beats = if @is_resting { 2 } else { none }
  @machine.poke(number)
}
