// What the keys do while a gate has the focus.
import page
import ../rules/parts { GateNumber }
import ../state/gesture
import ../state/hand
import ../state/selection
import ../state/tools
import ../state/viewer
import ./shapes { Point }

const nudge_distance = 10.0

// The board has one stop for the Tab key, and the arrow keys go on from there.
pub live tab_stop: GateNumber? = match selection.piece {
  some(:gate(number)) => number
  some(:spring(ends)) => ends.low
  none => viewer.machine.design.gates.keys().min()
}

// A click or a tap focuses whichever gate's box is on top, which needn't be the piece that it was
// meant for. So that focus selects nothing, and afterward it follows the selection.
var clicked: GateNumber? = none

pub fn begin_click(number: GateNumber) { @clicked = number }

pub fn end_click() {
  if @clicked.take() is none { return }
  if selection.piece is some(:gate(number)) { Window.focus("gate-{number}") }
}

pub fn take_focus(number: GateNumber) {
  if @clicked != number { selection.set(:gate(number)) }
}

pub fn lose_focus(number: GateNumber) {
  if @clicked == number { @clicked = none }

  // The keys hold a gate only while it has the focus.
  if gesture.current is none and hand.hold_on(number) is not none { hand.let_go() }
}

// Makes a change that may renumber the gate that has the focus, and leaves the focus on that gate.
pub fn keep_focus(change: fn()) {
  numbers = viewer.machine.design.gates.keys()
  focused = numbers.first_where(number => page.exists("#gate-{number}:focus"))
  followed = selection.follow(focused.map(number => :gate(number)), change)
  if followed is some(:gate(number)) and number != focused { Window.focus("gate-{number}") }
}

pub fn press(number: GateNumber, event: KeyEvent) {
  if event.ctrl or event.meta or event.alt or gesture.current is not none { return }
  match event.key {
    "Enter" | " " => if not event.repeat { activate(number) }
    "ArrowLeft" => arrow(number, -1, 0, event.shift)
    "ArrowRight" => arrow(number, 1, 0, event.shift)
    "ArrowUp" => arrow(number, 0, -1, event.shift)
    "ArrowDown" => arrow(number, 0, 1, event.shift)
    else => return
  }

  event.prevent_default()
}

pub fn activate(number: GateNumber) {
  if hand.hold_on(number) is not none { return hand.let_go() }
  tools.use_on(number)
  if not viewer.allows_change() or tools.tool != :draw { return }
  tools.add_gate()
  if selection.piece is some(:gate(added)) { Window.focus("gate-{added}") }
}

fn arrow(from: GateNumber, across: Int, down: Int, has_shift: Bool) {
  if has_shift and tools.tool == :move {
    return tools.nudge(from, Point { x: F64(across), y: F64(down) } * nudge_distance)
  }

  if has_shift and tools.tool == :push and across != 0 {
    selection.set(:gate(from))
    return hand.press_further(from, if across > 0 { :right } else { :left })
  }

  numbers = viewer.machine.design.gates.keys().sorted()
  at = numbers.find(from) else return
  Window.focus("gate-{numbers[(at + across + down).floor_mod(numbers.size)]}")
}
