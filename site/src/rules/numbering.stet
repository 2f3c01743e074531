// Number from here, and the order that it puts the gates in.
import ./design { Design }
import ./machine { Machine }
import ./parts { GateNumber, Spring, max_gates }

// For each gate that springs lead to, the fewest that do.
type Distances = Map<GateNumber, Int>

// Returns how many gates changed number.
pub fn number_from(edit machine: Machine, first: GateNumber) -> Int {
  require machine.design.gates.has(first)
  claim machine.history.snaps == old machine.history.snaps

  // Each is the same gate under its new number, on the same side, with its place and its tuning.
  claim every i, was in order_from(old machine.design, first) {
    machine.serial_of(i + 1) == old machine.serial_of(was)
      and machine.side(i + 1) == old machine.side(was)
      and machine.design.gates.get(i + 1) == old machine.design.gates.get(was)
  }

  order = order_from(machine.design, first)
  changed = count_changes(order)
  if changed == 0 { return 0 }

  var design = copy machine.design
  design.renumber(order)
  known = machine.history.roster.renumbered(order)
  machine.refit(design, known: known)
  changed
}

fn order_from(design: Design, first: GateNumber) -> List<GateNumber> {
  require design.gates.has(first)
  claim never panics
  claim is_permutation(result, design.gates.keys()) and result[0] == first
  claim every later in 0..result.size {
    every earlier in 0..later {
      goes_before(result[earlier], result[later], distances_from(design.springs, first))
    }
  }

  distances = distances_from(design.springs, first)
  design.gates.keys().sorted_by(number => {
    (not distances.has(number), distances.get(number) else 0, number)
  })
}

// The nearer gate goes first, and the lower number in a tie. Gates that no springs lead to go last.
spec fn goes_before(a: GateNumber, b: GateNumber, distances: Distances) -> Bool {
  match (distances.get(a), distances.get(b)) {
    (some(to_a), some(to_b)) => to_a < to_b or (to_a == to_b and a < b)
    (some(_), none) => true
    (none, some(_)) => false
    (none, none) => a < b
  }
}

// How many gates this order would give another number.
fn count_changes(order: [GateNumber]) -> Int {
  claim (result == 0) == every i, was in order { was == i + 1 }

  var count = 0
  for i, was in order {
    if was != i + 1 { count += 1 }
  }

  count
}

fn distances_from(springs: [Spring], first: GateNumber) -> Distances {
  claim terminates
  claim never panics

  // There's a way that's so short, since each gate but the first is next to one that's a step
  // nearer.
  claim result.get(first) == 0 and are_reached(result, springs, first)

  // There's none shorter, and no gate is left out, since no spring spans more than a step.
  claim every spring in springs {
    leads_on(spring.ends.low, spring.ends.high, result)
      and leads_on(spring.ends.high, spring.ends.low, result)
  }

  var distances = Distances(), farthest = 0
  distances[first] = 0
  loop {
    decreases max_gates - distances.size
    invariant farthest < distances.size <= max_gates
    invariant distances.get(first) == 0 and are_reached(distances, springs, first)
    invariant every _, distance in distances { 0 <= distance <= farthest }
    invariant every spring in springs { is_followed(spring, distances, farthest - 1) }

    spec known = distances.size
    var has_grown = false
    for i, spring in springs {
      invariant distances.size >= known + (if has_grown { 1 } else { 0 })
      invariant distances.get(first) == 0 and are_reached(distances, springs, first)
      invariant every _, distance in distances {
        0 <= distance <= farthest or (has_grown and distance == farthest + 1)
      }

      invariant every j, it in springs {
        is_followed(it, distances, if j < i { farthest } else { farthest - 1 })
      }

      (low, high) = (spring.ends.low, spring.ends.high)
      if distances.has(low) == distances.has(high) { continue }
      (from, to) = if distances.has(low) { (low, high) } else { (high, low) }
      if distances[from] == farthest {
        distances[to] = farthest + 1
        has_grown = true
      }
    }

    if not has_grown { return distances }
    proof pigeonhole_in_range(distances.keys(), number => number, 1, max_gates + 1)
    farthest += 1
  }
}

spec fn are_reached(distances: Distances, springs: [Spring], first: GateNumber) -> Bool {
  every number, distance in distances {
    number == first
      or (distance > 0 and any spring in springs {
        (spring.ends.low == number and distances.get(spring.ends.high) == distance - 1)
          or (spring.ends.high == number and distances.get(spring.ends.low) == distance - 1)
      })
  }
}

// The spring has been followed from each of its ends that's this near.
spec fn is_followed(spring: Spring, distances: Distances, limit: Int) -> Bool {
  (low, high) = (spring.ends.low, spring.ends.high)
  ((distances.get(low) else limit) > limit or leads_on(low, high, distances))
    and ((distances.get(high) else limit) > limit or leads_on(high, low, distances))
}

spec fn leads_on(from: GateNumber, to: GateNumber, distances: Distances) -> Bool {
  near = distances.get(from) else return true
  distances.get(to) is some(far) and far <= near + 1
}
