// The order that Number from here puts the gates in.
import ./design { Design }
import ./parts { GateNumber, max_gates }

// Nearest to `first` first, and the lower number in a tie. Gates that no springs lead to come last.
pub fn order_from(design: Design, first: GateNumber) -> List<GateNumber> {
  require design.gates.has(first)

  distances = distances_from(design, first)
  design.gates.keys().sorted_by(number => (distances.get(number) else max_gates, number))
}

// How many gates this order would give another number.
pub fn count_changes(order: [GateNumber]) -> Int {
  var count = 0
  for i, was in order {
    if was != i + 1 { count += 1 }
  }

  count
}

// The fewest springs that lead from `first` to each gate that any lead to.
fn distances_from(design: Design, first: GateNumber) -> Map<GateNumber, Int> {
  var distances = Map<GateNumber, Int>()
  distances[first] = 0
  for distance in 1..max_gates {
    for spring in design.springs {
      (low, high) = (spring.ends.low, spring.ends.high)
      if distances.get(low) == distance - 1 and not distances.has(high) {
        distances[high] = distance
      }

      if distances.get(high) == distance - 1 and not distances.has(low) {
        distances[low] = distance
      }
    }
  }

  distances
}
