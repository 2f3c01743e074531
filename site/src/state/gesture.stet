// Turns the pointer's presses and drags on the board into what they mean.
import ../picture/shapes { Point }
import ../picture/stroke { Stroke }
import ../picture/targets
import ../rules/forces { Push, max_push }
import ../rules/parts { GateNumber }
import ./bench
import ./hand
import ./selection
import ./stiffening
import ./tools
import ./viewer
import ./workshop

// How far the pointer goes for each unit of push.
const gate_travel = 5.0
const frame_travel = 9.0

pub type Grip = frame | push(GateNumber) | draw(Stroke) | join(GateNumber) | move(GateNumber, Point)

// A press that never gets as far as `slop` from its start is a tap. `start` is a point of the
// picture, so that a drag is measured against something still, and `tip` is a point of the board.
pub data Gesture {
  pointer: Int,
  grip: Grip,
  start: Point,
  slop: F64,
  tip: Point,
  has_moved: Bool = false,
}

pub var current: Gesture? = none

// A second finger is ignored until the first has lifted.
pub fn begin(pointer: Int, point: Point, slop: F64) {
  if @current is some(gesture) and gesture.pointer != pointer { return }

  // Canceling lets go of the frame, so this has to come first.
  tip = on_board(point)
  cancel()
  @current = Gesture { pointer, grip: grab(tip), start: point, slop, tip }
}

// The board slides across the picture as its frame is pulled.
fn on_board(point: Point) -> Point { point - Point { x: F64(hand.frame_push), y: 0.0 } }

fn grab(point: Point) -> Grip {
  if not targets.is_on_board(point) { return :frame }
  if tools.tool == :draw and viewer.is_now() {
    return :draw(workshop.change((edit draft) => Stroke.begin(edit draft, point)))
  }

  if tools.tool == :move and targets.spring_at(viewer.machine, point) is not none { return :frame }

  number = targets.gate_at(viewer.machine.design, point) else return :frame
  selection.set(:gate(number))
  match tools.tool {
    :join => :join(number)
    :move => :move(number, tools.middle_of(number))
    else => :push(number)
  }
}

pub fn move(pointer: Int, point: Point) {
  var gesture = copy @current else return
  offset = point - gesture.start
  if gesture.pointer != pointer or (not gesture.has_moved and offset.length() < gesture.slop) {
    return
  }

  if not viewer.allows_change() { return cancel() }

  tip = on_board(point)
  match edit gesture.grip {
    :frame => hand.pull_frame(push_for(offset.x / frame_travel))
    :push(number) => hand.press_gate(number, push_for(offset.x / gate_travel))
    :draw(stroke) => workshop.change((edit draft) => stroke.extend(edit draft, tip))
    :join(number) => tools.set_first_end(number)
    :move(number, from) => tools.move_gate(number, from + offset)
  }

  gesture.tip = tip
  gesture.has_moved = true
  @current = gesture
}

pub fn finish(pointer: Int) {
  gesture = @current else return
  if gesture.pointer != pointer { return }
  @current = none
  hand.let_go()

  match gesture.grip {
    :draw(stroke) => finish_stroke(stroke)
    :frame if not gesture.has_moved => select_spring_at(gesture.tip)
    :push(number) | :join(number) if not gesture.has_moved => tools.use_on(number)
    :join(number) =>
      tools.join(number, targets.gate_at(bench.machine.design, gesture.tip) else number)
    else => workshop.commit()
  }
}

fn finish_stroke(drawn: Stroke) {
  var stroke = drawn
  if viewer.is_now() { workshop.change((edit draft) => stroke.finish(edit draft)) }
  stiffening.report_and_commit()
  if stroke.problem is some(refusal) { workshop.explain(refusal) }
  if stroke.last is some(number) { selection.set(:gate(number)) }
}

fn select_spring_at(point: Point) {
  tools.set_first_end(none)
  selection.set(targets.spring_at(viewer.machine, point).map(ends => :spring(ends)))
}

pub fn interrupt(pointer: Int) {
  if @current?.pointer == pointer { cancel() }
}

// Lets go, and takes back whatever the gesture had drawn or moved.
pub fn cancel() {
  hand.let_go()
  gesture = @current.take() else return
  if gesture.has_moved { tools.set_first_end(none) }
  workshop.discard_changes()
}

// A button that's let go in another window is never reported.
task cancel_on_leaving {
  loop {
    await Window.wait_for(["blur"])
    cancel()
  }
}

fn push_for(units: F64) -> Push {
  // A long enough drag gives the full pull, which is what resets any board.
  claim if units >= F64(max_push) { result == max_push }
  claim if units <= F64(-max_push) { result == -max_push }

  units.to_int_clamped(-max_push, max_push)
}
