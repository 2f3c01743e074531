// What's under the pointer.
import ../rules/design { Design }
import ../rules/machine { Machine }
import ../rules/parts { Ends, GateNumber, Place, board_height, board_width, margin }
import ./outline { is_on_clamp }
import ./shapes { Point, half_height }

// A gate can be grabbed this far from its place.
pub const reach_x = 30.0
pub const reach_y = 43.0

// A spring can be picked from this far away.
const spring_reach = 11.0

// But not from this near to a gate's strip, to the middle of its bead or to its place.
const strip_reach = 8.0
const bead_reach = 14.0
const place_reach = 12.0

pub fn is_on_board(point: Point) -> Bool {
  0.0 <= point.x <= board_width and 0.0 <= point.y <= board_height
}

pub fn nearest_place(point: Point) -> Place {
  Place {
    x: point.x.round().to_int_clamped(margin, board_width - margin),
    y: point.y.round().to_int_clamped(margin, board_height - margin),
  }
}

// The nearest gate that's within reach, unless the point is on another's number or foot.
pub fn gate_at(design: Design, point: Point) -> GateNumber? {
  var near = List<((Bool, F64), GateNumber)>()
  for number, gate in design.gates {
    offset = point - Point.at(gate.place)
    if is_on_clamp(offset) or (offset.x.abs() <= reach_x and offset.y.abs() <= reach_y) {
      near.push(((not is_on_clamp(offset), offset.length()), number))
    }
  }

  near.min_by(found => found.0)?.1
}

// A spring doesn't count where it's behind a gate.
pub fn spring_at(machine: Machine, point: Point) -> Ends? {
  for number, gate in machine.design.gates {
    if is_on_gate(point, gate.place, resting_bead(machine, number, gate.place)) { return none }
  }

  var near = List<(F64, Ends)>()
  for spring in machine.design.springs {
    (low, high) = machine.design.places_of(spring.ends) else panic("a spring dangles")
    from = resting_bead(machine, spring.ends.low, low)
    to = resting_bead(machine, spring.ends.high, high)
    distance = distance_to_line(point, from, to)
    if distance < spring_reach { near.push((distance, spring.ends)) }
  }

  near.min_by(found => found.0)?.1
}

fn is_on_gate(point: Point, place: Place, bead: Point) -> Bool {
  offset = point - Point.at(place)
  strip_end = Point.at(place)
    + Point { x: 0.0, y: if offset.y < 0.0 { -half_height } else { half_height } }
  is_on_clamp(offset)
    or distance_to_line(point, bead, strip_end) < strip_reach
    or (point - bead).length() < bead_reach
    or offset.length() < place_reach
}

fn resting_bead(machine: Machine, number: GateNumber, place: Place) -> Point {
  shapes.bead(place, F64(machine.side(number).sign))
}

pub fn distance_to_line(point: Point, from: Point, to: Point) -> F64 {
  (line, offset) = (to - from, point - from)
  along = (line.x * offset.x + line.y * offset.y) / max(line.length().powi(2), 1.0)
  (offset - line * along.clamp(0.0, 1.0)).length()
}
