// Shorthand for writing out the boards that come with the page.
import ../rules/design { Design }
import ../rules/parts { Ends, Gate, GateNumber, Lean, Place, Spring, Stiffness, Strength }

pub fn gate(x: Int, y: Int, stiffness: Stiffness = 3, lean: Lean = 6) -> Gate {
  Gate { place: Place { x, y }, stiffness, lean }
}

// Ordinary gates, side by side.
pub fn line(count: Int, x: Int, y: Int, step: Int = 80) -> List<Gate> {
  List<Gate>.filled_by(count, i => gate(x + step * i, y))
}

// Joins each of these gates to the next.
pub fn chain(
  numbers: [GateNumber],
  strength: Strength = 4,
  is_crossed: Bool = false,
) -> List<Spring> {
  var springs = List<Spring>()
  for i in 1..numbers.size {
    ends = Ends.between(numbers[i - 1], numbers[i]) else panic("a gate is joined to itself")
    springs.push(Spring { ends, strength, is_crossed })
  }

  springs
}

// Joins each gate from `first` to `last` to the next.
pub fn row(first: GateNumber, last: GateNumber) -> List<Spring> {
  chain(List<GateNumber>.filled_by(last - first + 1, i => first + i))
}

// The gates are numbered from 1, in the order given.
pub fn build(gates: [Gate], springs: [Spring]) -> Design {
  var design = Design()
  {
    for each_gate in gates { design.add_gate(each_gate) }
    for spring in springs { design.join(spring) }
  } catch refusal {
    panic("{refusal.reason}")
  }

  if design.gates.values() != gates { panic("a gate is too soft for its springs") }
  design
}
