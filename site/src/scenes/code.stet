// A design as a line of text, for saving it and for sharing it in a link.
//
// The gates come first, then "~", and then the springs. Each is a few numbers with dots between
// them, and "_" separates one from the next. A gate is its number, x, y, stiffness and lean, and a
// spring is its two gates, its strength, and 1 if it's crossed.
import ../rules/design { Design }
import ../rules/parts { Ends, Gate, GateNumber, Lean, Place, Spring, Stiffness, Strength }

pub fn write(design: Design) -> Text {
  gates = design.gates.map(
    (number, gate) => "{number}.{gate.place.x}.{gate.place.y}.{gate.stiffness}.{gate.lean}"
  )
  springs = design.springs.map(spring => {
    "{spring.ends.low}.{spring.ends.high}.{spring.strength}.{if spring.is_crossed { 1 } else { 0 }}"
  })

  "{gates.join("_")}~{springs.join("_")}"
}

// The text may come from anyone, so the design is built by the same edits that a person would make.
pub fn read(code: Str) -> Design? {
  (gates, some(springs)) = code.cut('~') else return none
  var design = Design()
  for numbers in try records(gates) {
    [number, x, y, stiffness, lean] = numbers else return none
    gate = Gate {
      place: try Place.at(x, y),
      stiffness: try Stiffness.of(stiffness),
      lean: try Lean.of(lean),
    }

    design.add_gate_as(try GateNumber.of(number), gate) catch _ { return none }
  }

  for numbers in try records(springs) {
    [a, b, strength, crossed] = numbers else return none
    if crossed is not 0 | 1 { return none }
    ends = try Ends.between(try GateNumber.of(a), try GateNumber.of(b))
    design.join(Spring {
      ends,
      strength: try Strength.of(strength),
      is_crossed: crossed == 1,
    }) catch _ {
      return none
    }
  }

  design
}

fn records(text: Str) -> List<List<Int>>? {
  var found = List<List<Int>>()
  if text.is_empty() { return found }
  for record in text.split('_') {
    var numbers = List<Int>()
    for number in record.split('.') { numbers.push(try number.to_int()) }
    found.push(numbers)
  }

  found
}
