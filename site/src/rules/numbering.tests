import random { Rng }
import ./design { ends_of, loose_gates, place_of }
import ./parts { Gate, Place, Spring }

// A slow model, written from README.md's rules. It takes the gates a ring at a time.
pub fn modeled_order(design: Design, first: GateNumber) -> List<GateNumber> {
  var order: List<GateNumber> = [first]
  loop {
    others = design.gates.keys().sorted().filter(number => not order.has(number))
    ring = others.filter(number => order.any(it => design.spring(ends_of(it, number)) is not none))
    if ring.is_empty() { return order + others }
    order.extend(ring)
  }
}

// Up to 64 gates with scattered numbers, and anything from no springs to a thicket.
fn random_design(edit rng: Rng) -> Design {
  var numbers = List<GateNumber>.filled_by(64, i => i + 1)
  rng.shuffle(edit numbers)
  numbers.truncate(1 + rng.below(64))
  var design = Design()
  for i, number in numbers {
    gate = Gate { place: place_of(i + 1), stiffness: 1 + rng.below(12), lean: rng.below(25) - 12 }
    design.add_gate_as(number, gate)
  }

  for _ in 0..rng.below(2 * numbers.size) {
    (a, b) = (numbers[rng.below(numbers.size)], numbers[rng.below(numbers.size)])
    if a == b { continue }
    spring = Spring {
      ends: ends_of(a, b),
      strength: 1 + rng.below(8),
      is_crossed: rng.below(3) == 0,
    }

    _ = design.join(spring) catch _ { continue }
  }

  design
}

test "the gates are numbered in the model's order, and nothing else about the board changes" {
  var rng = random.new(each(1..=60))
  before = random_design(edit rng)
  first = before.gates.key_at(rng.below(before.gates.size))
  order = modeled_order(before, first)
  var after = copy before
  after.renumber(order_from(before, first))
  expect after.gates.size == before.gates.size and after.springs.size == before.springs.size
  for i, was in order { expect after.gates.get(i + 1) == before.gates.get(was) }
  for spring in after.springs {
    ends = ends_of(order[spring.ends.low - 1], order[spring.ends.high - 1])
    expect before.spring(ends) == Spring { ..spring, ends }
  }

  // A second time changes nothing.
  expect order_from(after, 1) == after.gates.keys().sorted()
}

test "a tie goes to the lower old number, and not to the gate whose neighbor came first" {
  var design = loose_gates(7)
  for (a, b) in [(5, 3), (5, 4), (3, 7), (4, 2), (1, 6)] {
    design.join(Spring { ends: ends_of(a, b) })
  }

  expect order_from(design, 5) == [5, 3, 4, 2, 7, 1, 6]
}

test "the far end of the longest row still comes before a loose gate" {
  length = each(63, 64)
  var design = loose_gates(64)
  for number in 65 - length..64 { design.join(Spring { ends: ends_of(number, number + 1) }) }
  expect order_from(design, 64) == List<GateNumber>.filled_by(64, i => 64 - i)
}
