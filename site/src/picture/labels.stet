// Where each spring's number goes, so that it can be read.
import ../rules/machine { Machine }
import ../rules/parts { GateNumber }
import ./outline
import ./shapes { Point }
import ./targets { distance_to_line }

// A number keeps its spot beside its spring as that moves. `along` is a fraction of the spring's
// length, and `aside` is negative for its lower side.
pub data Spot { along: F64 = 0.5, aside: F64 = 17.0 }

pub fn Spot.beside(self, from: Point, to: Point) -> Point {
  shapes.beside(from, to, @along, @aside)
}

// The nearer to the middle the better, and above before below.
const choices = [50, 55, 45, 60, 40, 65, 35, 70, 30, 75, 25, 80, 20].flat_map(percent => {
  above = Spot { along: F64(percent) / 100.0 }
  [above, Spot { ..above, aside: -above.aside }]
})

// Half the size of each thing on a phone, where it's largest.
const digit = Point { x: 7.0, y: 12.0 }
const bead = Point { x: outline.phone_bead_radius, y: outline.phone_bead_radius }

// These have a little room to spare.
const clamps = outline.clamps_extent + Point { x: 0.0, y: 2.0 }
const strip = Point { x: shapes.bulge + 1.0, y: shapes.half_height }

// Two numbers that are any closer than this might be read as one.
const around_number = Point { x: 22.0, y: 14.0 }

// A number stays this far from every spring but its own.
const clearance = 29.0

data Area { middle: Point, half_size: Point }

fn Area.touches_number_at(self, point: Point) -> Bool {
  (point.x - @middle.x).abs() < @half_size.x + digit.x
    and (point.y - @middle.y).abs() < @half_size.y + digit.y
}

// A spot for each spring, in order: the first that's clear while the gates are in their resting
// shapes. Where a board is too crowded for any, the number stays above its spring's middle.
pub fn place(machine: Machine) -> List<Spot> {
  var taken = List<Area>(), beads = Map<GateNumber, Point>()
  for number, gate in machine.design.gates {
    beads[number] = shapes.bead(gate.place, machine.resting_bend(number))
    taken.push(Area { middle: Point.at(gate.place), half_size: clamps })
    taken.push(Area { middle: Point.at(gate.place), half_size: strip })
    taken.push(Area { middle: beads[number], half_size: bead })
  }

  lines = machine.design.springs.map(spring => (beads[spring.ends.low], beads[spring.ends.high]))
  var spots = List<Spot>()
  for own, (from, to) in lines {
    found = choices.first_where(it => is_clear(it.beside(from, to), taken, lines, own))
    spot = found else Spot {}
    spots.push(spot)
    taken.push(Area { middle: spot.beside(from, to), half_size: around_number })
  }

  spots
}

fn is_clear(point: Point, taken: [Area], lines: [(Point, Point)], own: Int) -> Bool {
  // The next springs in the list often share a gate with this one. On a crowded board, starting
  // with them rules out most spots at once.
  for step in 1..lines.size {
    (from, to) = lines[(own + step) % lines.size]
    if distance_to_line(point, from, to) < clearance { return false }
  }

  not taken.any(area => area.touches_number_at(point))
}
