// What the hand does. There's only one, so each thing that it starts ends the one before.
import ../rules/forces { Push, max_push }
import ../rules/machine { Machine }
import ../rules/parts { GateNumber, Side }
import ./bench
import ./challenge
import ./viewer

type Move = poke(GateNumber) | sweep(Side) | ease_off

// The pull that's drawn, which may be a past one.
pub live frame_push: Push = if viewer.machine.hand is :on_frame(push) { push } else { 0 }

pub fn poke(number: GateNumber) {
  if viewer.allows_change() and challenge.can_reach(number) { perform(:poke(number)) }
}

pub fn sweep(side: Side) {
  if viewer.allows_change() and challenge.can_pull() { perform(:sweep(side)) }
}

pub fn press_gate(number: GateNumber, push: Push) {
  if not viewer.allows_change() or not challenge.can_reach(number) { return }
  perform.stop()
  bench.press(number, push)
}

// How hard a press is holding this gate. A poke doesn't count, since it lets go by itself.
pub fn hold_on(number: GateNumber) -> Push? {
  :on_gate(held, push) = bench.machine.hand else return none
  if held == number and not perform.running { push } else { none }
}

pub fn press_further(number: GateNumber, toward: Side) {
  push = ((hold_on(number) else 0) + toward.sign).clamp(-max_push, max_push)
  press_gate(number, push)
  after_key(push)
}

pub fn pull_frame(push: Push) {
  if not viewer.allows_change() or not challenge.can_pull() { return }
  perform.stop()
  bench.put_hand(:on_frame(push))
}

// Call this once a key has brought a gate or the frame to this push. Coming back to 0 lets go,
// unless a pointer is down on the board, which keeps holding until it lifts.
pub fn after_key(push: Push, is_pointer_down: Bool = false) {
  if push == 0 and not is_pointer_down { let_go() }
}

// This leaves a poke or a sweep to finish by itself, and a frame that's pulled to finish its wave.
pub fn let_go() {
  if perform.running { return }
  if bench.machine.hand is :on_frame(push) and push != 0 {
    perform(:ease_off)
  } else {
    bench.put_hand(:off)
  }
}

pub fn stop() {
  perform.stop()
  bench.put_hand(:off)
}

action perform(move: Move) {
  restart if running

  @beats_left = none
  match move {
    :poke(number) => await tap(number)
    :sweep(side) => await pull_by_notches(side)

    // The frame finishes what it began, so a quick yank does as much as a long one.
    :ease_off => await come_to_rest()
  }

  bench.put_hand(:off)
}

// A tap holds its gate for this many beats and a half, so that its neighbors can answer. That's
// timed by the clock, but a slow device or a change of speed makes beats late or early. So a tap
// from rest counts them too: `tap` waits for a beat that's late, and `before_beat` lifts the finger
// ahead of one too many. Its wave then gets exactly this many.
const tap_beats = 2

// While a tap from rest lasts, how many more beats its wave gets.
var beats_left: Size? = none

fn tap(number: GateNumber) {
  if bench.is_resting { @beats_left = tap_beats }
  bench.poke(number)
  await sleep(bench.beat_time * tap_beats + bench.beat_time / 2)
  while (@beats_left else 0) > 0 and not bench.is_resting { await sleep(bench.beat_time / 2) }
}

// The clock calls this just before each beat.
pub fn before_beat() {
  if not perform.running { return }
  left = @beats_left else return
  if left == 0 { stop() } else { @beats_left = left - 1 }
}

// Pulls the frame a notch at a time, until every gate is on that side.
fn pull_by_notches(side: Side) {
  // It gives up only after the full pull, which is what resets any board.
  claim Machine.count_on(_, side.other()) returned 0
    or bench.put_hand(:on_frame(max_push * side.sign)) called

  for notch in 1..=max_push {
    bench.put_hand(:on_frame(notch * side.sign))
    await sleep(bench.beat_time)
    await come_to_rest()
    if bench.machine.count_on(side.other()) == 0 { return }
  }
}

fn come_to_rest() {
  while not bench.is_resting { await sleep(bench.beat_time) }
}
