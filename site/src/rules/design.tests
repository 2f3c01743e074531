import random { Rng }
import ./parts { Side, Strength }

pub fn place_of(number: GateNumber) -> Place {
  Place { x: 50 + (number - 1) % 13 * 56, y: 50 + (number - 1) / 13 * 90 }
}

pub fn ends_of(a: GateNumber, b: GateNumber) -> Ends {
  Ends.between(a, b) else panic("a spring needs two gates")
}

// Gates with thresholds of 3 to the right and 9 to the left, and no springs.
pub fn loose_gates(count: GateNumber) -> Design {
  var design = Design()
  for number in 1..=count { design.add_gate(Gate { place: place_of(number) }) }
  design
}

test "a gate's lean is added only to the push that takes it off the side that it prefers" {
  gate = Gate { place: place_of(1), stiffness: 2, lean: -5 }
  expect gate.threshold_to(Side.left) == 2 and gate.threshold_to(Side.right) == 7
}

test "gates can't be put or moved on top of each other" {
  var design = loose_gates(2)
  expect design.add_gate(Gate { place: Place { x: 60, y: 100 } }) fails Refusal.crowded
  expect design.move_gate(2, Place { x: 97, y: 50 }) fails Refusal.crowded
  design.move_gate(2, Place { x: 98, y: 50 })
  expect design.gates.get(2)?.place == Place { x: 98, y: 50 }
}

test "a board holds 64 gates, and a removed gate's number is used again" {
  var design = loose_gates(64)
  spare = Gate { place: Place { x: 750, y: 470 }, stiffness: 9 }
  expect design.add_gate(spare) fails Refusal.full
  design.remove_gate(17)
  expect design.add_gate(Gate { ..spare, place: place_of(17) }) == 17
}

test "removing a gate takes its springs and no others" {
  var design = loose_gates(4)
  for number in 1..4 { design.join(Spring { ends: ends_of(number, number + 1) }) }
  design.remove_gate(2)
  expect design.springs == [Spring { ends: ends_of(3, 4) }]
}

test "joining two gates again replaces their spring" {
  var design = loose_gates(2)
  design.join(Spring { ends: ends_of(1, 2) })
  design.join(Spring { ends: ends_of(2, 1), strength: 7, is_crossed: true })
  expect design.springs == [Spring { ends: ends_of(1, 2), strength: 7, is_crossed: true }]
}

test "a gate is stiffened just enough to carry its springs, up to a load of 24" {
  var design = loose_gates(5)
  for (other, stiffness) in [(2, 3), (3, 5), (4, 9)] {
    design.join(Spring { ends: ends_of(1, other), strength: 8 })
    expect design.gates.get(1)?.stiffness == stiffness
  }

  expect design.join(Spring { ends: ends_of(1, 5), strength: 1 }) fails Refusal.overloaded
  design.tune_gate(1, 1, -1)
  expect design.gates.get(1) == Gate { place: place_of(1), stiffness: 12, lean: -1 }
}

// With few gates, random edits often meet.
pub type Few = Int where 1 <= it <= 6

pub type Edit =
  | add(Few)
  | remove(Few)
  | move(Few, Place)
  | tune(Few, Stiffness, Lean)
  | join(Few, Few, Strength, Bool)
  | cut(Few, Few)

pub fn apply(edit design: Design, change: Edit) {
  {
    match change {
      :add(number) => design.add_gate(Gate { place: place_of(number) })
      :remove(number) => design.remove_gate(number)
      :move(number, place) => design.move_gate(number, place)
      :tune(number, stiffness, lean) => design.tune_gate(number, stiffness, lean)
      :join(a, b, strength, is_crossed) if a != b =>
        design.join(Spring { ends: ends_of(a, b), strength, is_crossed })
      :cut(a, b) if a != b => design.cut(ends_of(a, b))
      else => return
    }
  } catch Refusal(_) {
    return
  }
}

// Six gates in a ring. They're as soft as their springs allow, so that waves travel.
pub fn random_ring(edit rng: Rng) -> Design {
  var design = loose_gates(6)
  for number in 1..=6 { design.tune_gate(number, 1, rng.below(21) - 8) }

  for number in 1..=6 {
    apply(edit design, :join(number, number % 6 + 1, 2 + rng.below(6), rng.below(5) == 0))
  }

  design
}

test "no edits make two gates touch, or give two gates a second spring" (changes: List<Edit>) {
  var design = loose_gates(5)
  for change in changes { apply(edit design, change) }
  for number, gate in design.gates {
    expect design.gates.all((other, it) => other == number or not it.place.crowds(gate.place))
  }

  expect Set.of(design.springs.map(spring => spring.ends)).size == design.springs.size
}
