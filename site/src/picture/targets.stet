// What's under the pointer.
import ../rules/design { Design }
import ../rules/parts { GateNumber, Place }
import ./shapes { Point }

// A gate can be grabbed this far from its place.
pub const reach_x = 30.0
pub const reach_y = 43.0

pub fn gate_at(design: Design, point: Point) -> GateNumber? {
  var near = List<(F64, GateNumber)>()
  for number, gate in design.gates {
    offset = point - Point.at(gate.place)
    if offset.x.abs() <= reach_x and offset.y.abs() <= reach_y {
      near.push((offset.length(), number))
    }
  }

  near.min_by(found => found.0)?.1
}
