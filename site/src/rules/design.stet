// What someone has built: where the gates are, how they're tuned and which of them are joined.
import ./parts { Ends, Gate, GateNumber, Lean, Place, Spring, Stiffness, max_gates, max_stiffness }

// A gate of the greatest stiffness can carry this much, whatever its lean.
pub const max_load = 2 * max_stiffness

pub table Refusal | reason: Str {
  full            | "A board holds 64 gates at most."
  crowded         | "There's no room for a gate there."
  missing         | "That gate isn't on the board."
  overloaded      | "A gate's springs can't add up to more than 24."
}

pub type Design {
  pub readonly gates: Map<GateNumber, Gate> = Map(),
  pub readonly springs: List<Spring> = [],
}
  // No spring dangles.
  claim every spring in @springs { @gates.has(spring.ends.low) and @gates.has(spring.ends.high) }
  // Every gate can carry its springs, which is why every wave comes to rest.
  claim every number, gate in @gates { load(@springs, number) <= min(gate.capacity(), max_load) }
  // No two gates touch.
  claim every number, gate in @gates {
    every other, it in @gates { other == number or not gate.place.crowds(it.place) }
  }
  // The springs are in order of their ends. So two gates share one spring at most, and boards that
  // look alike are equal, however they were built.
  claim every later in 0..@springs.size {
    every earlier in 0..later { @springs[earlier].ends < @springs[later].ends }
  }

pub fn Design.new() -> Design { Design {} }

// The strengths of all of a gate's springs, added up.
pub fn load(springs: [Spring], number: GateNumber) -> Int {
  springs.sum(spring => spring.load_on(number))
}

// The least stiffness at which a gate with this lean can carry this load.
pub fn least_stiffness(carried: Int, lean: Lean) -> Stiffness {
  require carried <= max_load

  max((carried - lean.abs() + 1) / 2, 1)
}

fn stiffened(gate: Gate, carried: Int) -> Gate {
  require carried <= max_load
  claim carried <= result.capacity()
  claim if carried <= gate.capacity() { result == gate }

  // Otherwise only its stiffness changes, and one less wouldn't have been enough.
  claim result == Gate { ..gate, stiffness: result.stiffness }
  claim result == gate or result.capacity() - 2 < carried

  Gate { ..gate, stiffness: max(gate.stiffness, least_stiffness(carried, gate.lean)) }
}

pub fn Design.spring(self, ends: Ends) -> Spring? {
  @springs.first_where(spring => spring.ends == ends)
}

// How much stronger a spring between these two gates could be.
pub fn Design.spare_load(self, ends: Ends) -> Int {
  max_load - max(load(@springs, ends.low), load(@springs, ends.high))
}

pub fn Design.places_of(self, ends: Ends) -> (Place, Place)? {
  (try @gates.get(ends.low)?.place, try @gates.get(ends.high)?.place)
}

// Returns none unless a gate has exactly that place.
pub fn Design.number_at(self, place: Place) -> GateNumber? {
  claim every number: GateNumber { (result == number) == (@gates.get(number)?.place == place) }

  for number, gate in @gates {
    if gate.place == place { return number }
  }

  none
}

pub fn Design.has_room(self, place: Place, ignoring: GateNumber? = none) -> Bool {
  @gates.all((number, gate) => number == ignoring or not gate.place.crowds(place))
}

spec fn keeps_other_gates(before: Design, after: Design, number: GateNumber) -> Bool {
  every other: GateNumber {
    other == number or after.gates.get(other) == before.gates.get(other)
  }
}

// The gate gets the lowest number that's free.
pub fn Design.add_gate(edit self, gate: Gate) -> ignorable GateNumber {
  claim if succeeds {
    not old @gates.has(result) and every lower in 1..result { old @gates.has(lower) }
  }

  for number in 1..=max_gates {
    if @gates.has(number) { continue }
    @add_gate_as(number, gate)
    return number
  }

  fail Refusal.full
}

pub fn Design.add_gate_as(edit self, number: GateNumber, gate: Gate) {
  claim if fails { identical(self, old self) } else { @gates.get(number) == gate }
  claim @springs == old @springs and keeps_other_gates(old self, self, number)

  if @gates.has(number) or not @has_room(gate.place) { fail Refusal.crowded }
  @gates[number] = gate
}

// The gate's springs go with it.
pub fn Design.remove_gate(edit self, number: GateNumber) {
  claim not @gates.has(number)
  claim keeps_other_gates(old self, self, number)
  claim @springs == old @springs.filter(spring => not spring.ends.has(number))

  @springs.retain(spring => not spring.ends.has(number))
  @gates.retain((other, _) => other != number)
}

pub fn Design.move_gate(edit self, number: GateNumber, place: Place) {
  claim if fails { identical(self, old self) }
  claim @springs == old @springs and keeps_other_gates(old self, self, number)
  claim if succeeds {
    old @gates.get(number) is some(before) and @gates.get(number) == Gate { ..before, place }
  }

  gate = @gates.get(number) else fail Refusal.missing
  if not @has_room(place, ignoring: number) { fail Refusal.crowded }
  @gates[number] = Gate { ..gate, place }
}

// The gate ends up stiffer than this if its springs need that.
pub fn Design.tune_gate(edit self, number: GateNumber, stiffness: Stiffness, lean: Lean) {
  claim succeeds == old @gates.has(number)
  claim @springs == old @springs and keeps_other_gates(old self, self, number)
  claim if old @gates.get(number) is some(before) {
    @gates.get(number) is some(after)
      and (after.place, after.lean) == (before.place, lean)
      and after.stiffness >= stiffness
      and (after.stiffness == stiffness or after.capacity() - 2 < load(@springs, number))
  }

  gate = @gates.get(number) else fail Refusal.missing
  @gates[number] = stiffened(Gate { ..gate, stiffness, lean }, load(@springs, number))
}

// Adds a spring, in place of any between the same two gates, and stiffens them if it has to.
pub fn Design.join(edit self, spring: Spring) {
  spec kept = old @springs.filter(other => other.ends != spring.ends)
  claim succeeds == every number in [spring.ends.low, spring.ends.high] {
    old @gates.has(number) and load(kept, number) + spring.strength <= 24
  }

  claim if fails { identical(self, old self) } else { @springs.has(spring) }
  claim every other in @springs { other == spring or old @springs.has(other) }
  claim every other in old @springs { other.ends == spring.ends or @springs.has(other) }
  claim every number: GateNumber {
    spring.ends.has(number) or @gates.get(number) == old @gates.get(number)
  }

  claim every number, before in old @gates {
    @gates.get(number) is some(after) and (after.place, after.lean) == (before.place, before.lean)
  }

  Ends { low, high } = spring.ends
  low_gate = @gates.get(low) else fail Refusal.missing
  high_gate = @gates.get(high) else fail Refusal.missing
  var springs = @springs.filter(other => other.ends != spring.ends)
  springs.push(spring)
  springs.sort_by(other => other.ends)

  // Only these two gates can have gained any load.
  prove every number: GateNumber {
    spring.ends.has(number) or load(springs, number) <= load(@springs, number)
  }

  if load(springs, low) > max_load or load(springs, high) > max_load { fail Refusal.overloaded }

  @gates[low] = stiffened(low_gate, load(springs, low))
  @gates[high] = stiffened(high_gate, load(springs, high))
  @springs = springs
}

pub fn Design.cut(edit self, ends: Ends) {
  claim @springs == old @springs.filter(spring => spring.ends != ends) and @gates == old @gates

  @springs.retain(spring => spring.ends != ends)
}

// `order` has each gate's old number, from the one that's to be gate 1.
pub fn Design.renumber(edit self, order: [GateNumber]) {
  proved require is_permutation(order, @gates.keys())
  claim never panics

  // The numbers run from 1 to the count of gates, and each gate keeps its place and its tuning.
  claim every number: GateNumber { @gates.has(number) == (number <= old @gates.size) }
  claim every i, was in order { @gates.get(i + 1) == old @gates.get(was) }

  // Every spring is still there, and there are no others.
  claim @springs.size == old @springs.size
  claim every before in old @springs {
    any after in @springs { is_same(before, after, order) }
  }

  proof pigeonhole_in_range(order, number => number, 1, max_gates + 1)
  var gates = Map<GateNumber, Gate>()
  for i, was in order {
    invariant every number: GateNumber {
      gates.get(number) == (if number <= i { @gates.get(order[number - 1]) } else { none })
    }

    gates[i + 1] = @gates[was]
  }

  springs = @springs.map(spring => renumbered(spring, order))
  prove every number, _ in gates { load(springs, number) == load(@springs, order[number - 1]) } by {
    keeps_load(@springs, springs, order[number - 1], number)
  }

  @springs = springs.sorted_by(spring => spring.ends)
  @gates = gates
}

// It joins the same two gates, with the same strength and crossing.
spec fn is_same(before: Spring, after: Spring, order: [GateNumber]) -> Bool {
  (some(a), some(b)) =
    (order.get(after.ends.low - 1), order.get(after.ends.high - 1)) else return false
  (min(a, b), max(a, b)) == (before.ends.low, before.ends.high)
    and (after.strength, after.is_crossed) == (before.strength, before.is_crossed)
}

proof fn keeps_load(before: [Spring], after: [Spring], was: GateNumber, number: GateNumber) {
  require before.size == after.size
  require every i, spring in before { after[i].load_on(number) == spring.load_on(was) }
  claim load(after, number) == load(before, was)

  if before.size > 0 { keeps_load(before[1..], after[1..], was, number) }
}

fn renumbered(spring: Spring, order: [GateNumber]) -> Spring {
  (a, b) = (new_number(spring.ends.low, order), new_number(spring.ends.high, order))
  Spring { ..spring, ends: Ends { low: min(a, b), high: max(a, b) } }
}

fn new_number(was: GateNumber, order: [GateNumber]) -> GateNumber {
  (order.find(was) else panic("a gate isn't in the order")) + 1
}
