// What's under the pointer.
import ../rules/design { Design }
import ../rules/machine { Machine }
import ../rules/parts { Ends, GateNumber, Place, board_height, board_width, margin }
import ./shapes { Point }

// A gate can be grabbed this far from its place.
pub const reach_x = 30.0
pub const reach_y = 43.0

pub fn is_on_board(point: Point) -> Bool {
  0.0 <= point.x <= board_width and 0.0 <= point.y <= board_height
}

pub fn nearest_place(point: Point) -> Place {
  Place {
    x: point.x.round().to_int_clamped(margin, board_width - margin),
    y: point.y.round().to_int_clamped(margin, board_height - margin),
  }
}

pub fn gate_at(design: Design, point: Point) -> GateNumber? {
  var near = List<(F64, GateNumber)>()
  for number, gate in design.gates {
    offset = point - Point.at(gate.place)
    if offset.x.abs() <= reach_x and offset.y.abs() <= reach_y {
      near.push((offset.length(), number))
    }
  }

  near.min_by(found => found.0)?.1
}

// The ends of a spring don't count, since they're hidden behind its gates.
pub fn spring_at(machine: Machine, point: Point) -> Ends? {
  for number, gate in machine.design.gates {
    is_on_bead = (point - resting_bead(machine, number, gate.place)).length() < 14.0
    if is_on_bead or (point - Point.at(gate.place)).length() < 12.0 { return none }
  }

  var near = List<(F64, Ends)>()
  for spring in machine.design.springs {
    (low, high) = machine.design.places_of(spring.ends) else panic("a spring dangles")
    from = resting_bead(machine, spring.ends.low, low)
    to = resting_bead(machine, spring.ends.high, high)
    distance = distance_to_line(point, from, to)
    if distance < 11.0 { near.push((distance, spring.ends)) }
  }

  near.min_by(found => found.0)?.1
}

fn resting_bead(machine: Machine, number: GateNumber, place: Place) -> Point {
  shapes.bead(place, F64(machine.side(number).sign))
}

pub fn distance_to_line(point: Point, from: Point, to: Point) -> F64 {
  (line, offset) = (to - from, point - from)
  along = (line.x * offset.x + line.y * offset.y) / max(line.length().powi(2), 1.0)
  (offset - line * along.clamp(0.0, 1.0)).length()
}
