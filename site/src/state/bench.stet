// The machine that's on the bench, and the length of its beats.
import ../rules/design { Design }
import ../rules/forces { Hand, Push }
import ../rules/machine { Machine }
import ../rules/numbering
import ../rules/origins
import ../rules/parts { GateNumber }
import ../rules/roster { Roster }

// Only `start_over` may replace this, and a claim in app.stet says who may call that.
pub var machine = empty_machine()
pub var is_slow = false

pub live is_resting = @machine.is_resting()
pub live beat_time = if @is_slow { 450ms } else { 70ms }

// What's on the bench until the first board is opened.
fn empty_machine() -> Machine { Machine(Design()) }

// The roster is kept, since Undo's steps outlast this.
pub fn start_over() {
  @machine = Machine(@machine.design, roster: @machine.history.roster)
}

pub fn go_back(stop: Size) { @machine.go_back(stop) }

pub fn refit(design: Design, known: Roster = Roster()) { @machine.refit(design, known: known) }

pub fn refit_by_place(design: Design) { origins.refit_by_place(edit @machine, design) }

// Returns how many gates changed number.
pub fn number_from(first: GateNumber) -> Int { numbering.number_from(edit @machine, first) }

pub fn set_slow(is_on: Bool) { @is_slow = is_on }

pub fn beat() { @machine.beat() }

pub fn put_hand(hand: Hand) { @machine.put_hand(hand) }

pub fn press(number: GateNumber, push: Push) { @machine.press(number, push) }

pub fn poke(number: GateNumber) { @machine.poke(number) }
