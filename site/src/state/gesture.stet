// Turns the pointer's presses and drags on the board into what they mean.
import ../picture/shapes { Point }
import ../picture/targets
import ../rules/forces { Push, max_push }
import ../rules/parts { GateNumber }
import ./bench
import ./hand

// A press that moves less than this is a tap.
const tap_slop = 5.0

// How far the pointer goes for each unit of push.
const gate_travel = 5.0
const frame_travel = 9.0

pub type Grip = push(GateNumber) | frame
pub data Gesture { pointer: Int, grip: Grip, start: Point, has_moved: Bool = false }

pub var current: Gesture? = none

// A second finger is ignored until the first has lifted.
pub fn begin(pointer: Int, point: Point) {
  if @current is some(gesture) and gesture.pointer != pointer { return }
  grip: Grip = if targets.gate_at(bench.machine.design, point) is some(number) {
    :push(number)
  } else {
    :frame
  }

  @current = Gesture { pointer, grip, start: point }
}

pub fn move(pointer: Int, point: Point) {
  gesture = @current else return
  offset = point - gesture.start
  if gesture.pointer != pointer or (not gesture.has_moved and offset.length() < tap_slop) { return }

  @current = Gesture { ..gesture, has_moved: true }
  match gesture.grip {
    :push(number) => hand.press_gate(number, push_for(offset.x / gate_travel))
    :frame => hand.pull_frame(push_for(offset.x / frame_travel))
  }
}

pub fn finish(pointer: Int) {
  gesture = @current else return
  if gesture.pointer != pointer { return }
  cancel()
  if gesture.grip is :push(number) and not gesture.has_moved { hand.poke(number) }
}

pub fn interrupt(pointer: Int) {
  if @current?.pointer == pointer { cancel() }
}

pub fn cancel() {
  @current = none
  hand.let_go()
}

// A button that's let go in another window is never reported.
task cancel_on_leaving {
  loop {
    await Window.wait_for(["blur"])
    cancel()
  }
}

fn push_for(units: F64) -> Push { units.to_int_clamped(-max_push, max_push) }
