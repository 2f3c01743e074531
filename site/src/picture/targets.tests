import random { Rng }
import ../rules/design { ends_of }
import ../rules/parts { Gate, Spring }
import ../scenes/scene { Scene }

// Every gate is on the left, where its bead is 17 from its place.
fn beads_of(design: Design, ends: Ends) -> (Point, Point) {
  (low, high) = design.places_of(ends) else panic("the spring dangles")
  (Point { x: F64(low.x - 17), y: F64(low.y) }, Point { x: F64(high.x - 17), y: F64(high.y) })
}

test "on every board, a point on a spring finds a spring that runs through that point" {
  design = Scene.all[each(0..Scene.all.size)].original()
  machine = Machine(design)
  for spring in design.springs {
    (from, to) = beads_of(design, spring.ends)
    var is_reachable = false
    for percent in 0..=100 {
      point = from + (to - from) * (F64(percent) / 100.0)
      found = spring_at(machine, point) else continue
      (a, b) = beads_of(design, found)
      detour = (point - a).length() + (point - b).length() - (a - b).length()
      expect detour < 0.001
      if found == spring.ends { is_reachable = true }
    }

    expect is_reachable
  }
}

// Gates that are packed as closely as chance allows, with springs that run behind each other's.
pub fn crowded_board(edit rng: Rng) -> Design {
  var design = Design()
  for _ in 0..100 {
    place = Place { x: 200 + rng.below(250), y: 150 + rng.below(250) }
    if design.has_room(place) { design.add_gate(Gate { place }) }
  }

  for _ in 0..30 {
    (a, b) = (1 + rng.below(design.gates.size), 1 + rng.below(design.gates.size))
    if a == b or design.spare_load(ends_of(a, b)) < 4 { continue }
    design.join(Spring { ends: ends_of(a, b) })
  }

  design
}

// The clamps that a phone draws for the number and the foot: their top left corners and sizes.
const drawn_clamps = [
  (Point { x: -12.0, y: -44.0 }, Point { x: 24.0, y: 19.0 }),
  (Point { x: -11.0, y: 28.0 }, Point { x: 22.0, y: 10.0 }),
]

pub fn point_on_clamp(edit rng: Rng, place: Place) -> Point {
  (corner, size) = drawn_clamps[rng.below(2)]
  Point.at(place) + corner + Point { x: size.x * rng.float(), y: size.y * rng.float() }
}

// There are two if one gate's foot overlaps another's number.
pub fn clamps_under(design: Design, point: Point) -> List<GateNumber> {
  design.gates.keys().filter(number => drawn_clamps.any(((corner, size)) => {
    inside = point - Point.at(design.gates[number].place) - corner
    0.0 <= inside.x <= size.x and 0.0 <= inside.y <= size.y
  }))
}

test "however crowded the board, a point on a number or a foot finds that gate, and no spring" (
  seed: Int,
) {
  var rng = random.new(seed)
  design = crowded_board(edit rng)
  machine = Machine(design)
  for _, gate in design.gates {
    for _ in 0..20 {
      point = point_on_clamp(edit rng, gate.place)
      expect gate_at(design, point) is some(found) and clamps_under(design, point).has(found)
      expect spring_at(machine, point) is none
    }
  }
}

test "nor does a point on a strip find a spring that runs behind it" (seed: Int) {
  var rng = random.new(seed)
  var machine = Machine(crowded_board(edit rng))
  for number in 1..=4 { machine.poke(number) }
  for number, gate in machine.design.gates {
    for _ in 0..20 {
      // This is the curve that's drawn for half of a resting strip.
      (t, end) = (rng.float(), if rng.below(2) == 0 { -1.0 } else { 1.0 })
      x = 17.0 * F64(machine.side(number).sign) * t * t * (3.0 - 2.0 * t)
      y = end * (1.0 - t) * (29.0 * (1.0 - t) * (1.0 - t) + 72.0 * t * (1.0 - t) + 54.0 * t * t)
      expect spring_at(machine, Point.at(gate.place) + Point { x, y }) is none
    }
  }
}
