// Which tool is in the hand, and the edits that the tools and the Remove button make.
import ../picture/shapes { Point }
import ../picture/stroke
import ../picture/targets
import ../rules/design { Refusal }
import ../rules/parts { Ends, Gate, GateNumber, Spring }
import ./bench
import ./hand
import ./selection
import ./stiffening
import ./viewer
import ./workshop

pub table Tool | label: Str | hint: Str {
  push         | "Push"     | "Tap or drag a gate, or drag the frame."
  draw         | "Draw"     | "Drag out a row. Start on a gate to fork."
  join         | "Join"     | "Pick two gates to join with a spring."
  move         | "Move"     | "Drag a gate, or tap a gate or spring to tune it."
}

pub var tool = Tool.push

// The first of the two gates that the Join tool needs.
pub var first_end: GateNumber? = none

pub fn pick(picked: Tool) {
  @tool = picked
  @first_end = none
}

pub fn set_first_end(number: GateNumber?) { @first_end = number }

// In the past, every tool only selects.
pub fn use_on(number: GateNumber) {
  selection.set(:gate(number))
  if not viewer.is_now() { return }
  match @tool {
    :push => hand.poke(number)
    :join => if @first_end is some(first) { join(first, number) } else { @first_end = number }
    :draw | :move => return
  }
}

// If the two are joined already, this just selects their spring.
pub fn join(first: GateNumber, second: GateNumber) {
  @first_end = none
  if not viewer.allows_change() { return }
  ends = Ends.between(first, second) else return
  if bench.machine.design.spring(ends) is none {
    workshop.change((edit draft) => draft.join(Spring { ends })) catch refusal {
      return workshop.explain(refusal)
    }

    stiffening.report_and_commit()
  }

  selection.set(:spring(ends))
}

// Where a gate is added if none is selected.
const row_start = Point { x: 76.0, y: 76.0 }

// Adds a gate beside the selected one, and joins the two. It's how a keyboard draws.
pub fn add_gate() {
  if not viewer.allows_change() { return }
  from = if selection.piece is some(:gate(number)) { some(number) } else { none }
  beside = if from is some(number) { middle_of(number) } else { row_start }
  {
    place = stroke.place_after(bench.machine.design, beside) else fail Refusal.crowded
    added = workshop.change((edit draft) => {
      number = draft.add_gate(Gate { place })
      if Ends.between(from else number, number) is some(ends) { draft.join(Spring { ends }) }
      number
    })

    stiffening.report_and_commit()
    selection.set(:gate(added))
  } catch refusal {
    workshop.explain(refusal)
  }
}

pub fn remove_selection() {
  if not viewer.allows_change() { return }
  piece = selection.piece else return
  workshop.change((edit draft) => match piece {
    :gate(number) => draft.remove_gate(number)
    :spring(ends) => draft.cut(ends)
  })

  selection.set(none)
  workshop.commit()
}

// A gate stays where it is if there's no room at that point.
pub fn move_gate(number: GateNumber, to: Point) {
  if not viewer.allows_change() { return }
  workshop.change((edit draft) => draft.move_gate(number, targets.nearest_place(to))) catch _ {
    return
  }
}

pub fn nudge(number: GateNumber, offset: Point) {
  if viewer.machine.design.gates.has(number) { move_gate(number, middle_of(number) + offset) }
  workshop.commit()
}

// The gate has to be on the board that shows.
pub fn middle_of(number: GateNumber) -> Point {
  Point.at(viewer.machine.design.gates[number].place)
}
