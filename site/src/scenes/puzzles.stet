// Boards that can't be changed, on which the hand can only reach some of the gates.
import ../rules/design { Design }
import ../rules/machine { Machine }
import ../rules/parts { Gate, GateNumber, Side, Spring }
import ./builder { build, chain, gate, line, row }

// The gates that aren't `keys` are under glass.
pub data Puzzle {
  design: Design,
  keys: List<GateNumber>,
  is_frame_free: Bool,
  goal: Map<GateNumber, Side>,
}

// A pattern that only lasts while the hand holds it, or while a wave passes, doesn't count.
pub fn Puzzle.is_solved_by(self, machine: Machine) -> Bool {
  machine.hand == :off and machine.is_resting() and @count_placed(machine) == @goal.size
}

pub fn Puzzle.count_placed(self, machine: Machine) -> Int {
  @goal.count((number, side) => machine.side(number) == side)
}

fn wanted(right: [GateNumber], left: [GateNumber] = []) -> Map<GateNumber, Side> {
  var goal = Map<GateNumber, Side>()
  for number in right { goal[number] = :right }
  for number in left { goal[number] = :left }
  goal
}

// A pull of 3 frees the wave, and trips only the loose gate that's easy to bring back.
pub fn light_touch() -> Puzzle {
  var gates =
    line(8, 85, 170, step: 90) + [gate(310, 370, stiffness: 2, lean: 0), gate(490, 370, lean: 12)]
  gates[4].stiffness = 6
  Puzzle {
    design: build(gates, row(1, 8)),
    keys: [1],
    is_frame_free: true,
    goal: wanted([8], left: [9, 10]),
  }
}

// Each pull has to be in the other direction from the last, and weaker.
pub fn brackets() -> Puzzle {
  var gates = List<Gate>()
  for (x, stiffness) in [(130, 6), (210, 12), (360, 2), (440, 4), (590, 10), (670, 8)] {
    gates.push(gate(x, 260, stiffness: stiffness, lean: 0))
  }

  Puzzle {
    design: build(gates, []),
    keys: [],
    is_frame_free: true,
    goal: wanted([2, 4, 6], left: [1, 3, 5]),
  }
}

// Each tumbler snaps while one key is on the right and the next is still on the left.
pub fn lock() -> Puzzle {
  keys = List<Gate>.filled_by(4, i => gate(130 + 180 * i, 75, stiffness: 8, lean: 0))
  tumblers = List<Gate>.filled_by(3, i => gate(170 + 270 * i, 290, stiffness: 7, lean: 0))
  var springs = List<Spring>()
  for (first, tumbler, next) in [(1, 5, 2), (3, 6, 1), (2, 7, 4)] {
    springs += chain([first, tumbler]) + chain([tumbler, next], is_crossed: true)
    springs += chain([tumbler, 8], strength: 2)
  }

  design = build(keys + tumblers + [gate(380, 450, stiffness: 5)], springs)
  Puzzle { design, keys: [1, 2, 3, 4], is_frame_free: false, goal: wanted([1, 2, 3, 4, 8]) }
}

// A search through random boards found this one.
pub fn tangle() -> Puzzle {
  keys = List<Gate>.filled_by(3, i => gate(210 + 190 * i, 80, stiffness: 8, lean: 0))
  inner = [
    gate(115, 260, stiffness: 3, lean: 2),
    gate(305, 260, stiffness: 6, lean: 4),
    gate(495, 260, stiffness: 5, lean: 5),
    gate(685, 260, stiffness: 3, lean: 1),
    gate(400, 440, stiffness: 3, lean: -2),
  ]
  straight = chain([1, 5])
    + chain([2, 6])
    + chain([2, 5, 4], strength: 3)
    + chain([3, 6, 7], strength: 3)
    + chain([5, 8], strength: 3)
  var crossed = List<Spring>()
  for (a, b, strength) in [(1, 4, 3), (3, 7, 2), (5, 6, 2), (6, 8, 3)] {
    crossed += chain([a, b], strength: strength, is_crossed: true)
  }

  Puzzle {
    design: build(keys + inner, straight + crossed),
    keys: [1, 2, 3],
    is_frame_free: false,
    goal: wanted([4, 5, 6, 7, 8]),
  }
}
