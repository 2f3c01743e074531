// Why every wave comes to rest. While the hand is still, a board has an energy that is never
// negative, and that each snap lowers. None of this runs on the page.
import ./design { Design, load }
import ./forces { Forces, Hand, is_strained, spring_push }
import ./history { Sides }
import ./parts { GateNumber, Spring, max_gates }

pub spec fn energy(design: Design, hand: Hand, sides: Sides) -> Int {
  claim result >= 0

  spring_energy(design.springs, sides) + gate_energy_up_to(max_gates, design, hand, sides)
}

spec fn spring_energy(springs: [Spring], sides: Sides) -> Int {
  springs.sum(spring => if is_strained(spring, sides) { spring.strength } else { 0 })
}

// A gate stores energy on one of its sides, and none on the other.
spec fn gate_energy(number: GateNumber, design: Design, hand: Hand, sides: Sides) -> Int {
  gate = design.gates.get(number) else return 0
  uphill = 2 * (gate.threshold_to(:right) - hand.push_on(number)) - load(design.springs, number)
  max(if sides[number] == :right { uphill } else { -uphill }, 0)
}

spec fn gate_energy_up_to(last: Int, design: Design, hand: Hand, sides: Sides) -> Int {
  require 0 <= last <= max_gates
  claim result >= 0

  if last == 0 { return 0 }
  gate_energy(last, design, hand, sides) + gate_energy_up_to(last - 1, design, hand, sides)
}

spec fn is_flip(number: GateNumber, before: Sides, after: Sides) -> Bool {
  every other: GateNumber { (after[other] != before[other]) == (other == number) }
}

pub proof fn snap_lowers_energy(
  number: GateNumber,
  design: Design,
  hand: Hand,
  before: Sides,
  after: Sides,
) {
  require is_flip(number, before, after)
  require design.gates.get(number) is some(gate)
    and Forces.on(number, gate, design.springs, before, hand).excess() > 0
  claim energy(design, hand, after) < energy(design, hand, before)

  flip_swaps_strained_springs(number, design.springs, before, after)

  // No other gate's own energy changes.
  flip_changes_one_gate(number, max_gates, design, hand, before, after)
}

// The gate's strained springs go slack, and its slack ones become strained.
proof fn flip_swaps_strained_springs(
  number: GateNumber,
  springs: [Spring],
  before: Sides,
  after: Sides,
) {
  require is_flip(number, before, after)
  claim spring_energy(springs, after) - spring_energy(springs, before)
    == load(springs, number) - 2 * spring_push(springs, before, number)
}

proof fn flip_changes_one_gate(
  number: GateNumber,
  last: Int,
  design: Design,
  hand: Hand,
  before: Sides,
  after: Sides,
) {
  require 0 <= last <= max_gates and is_flip(number, before, after)

  spec change = gate_energy(number, design, hand, after) - gate_energy(number, design, hand, before)
  claim gate_energy_up_to(last, design, hand, after) - gate_energy_up_to(last, design, hand, before)
    == (if number <= last { change } else { 0 })
}
