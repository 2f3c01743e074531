// The parts that a board is made of: gates, and the springs that join them.

// Every push is a whole number, so that a tie with a threshold is exact.
pub const max_stiffness = 12
pub const max_lean = 12
pub const max_strength = 8
pub const max_gates = 64

pub type GateNumber = Int where 1 <= it <= max_gates
pub type Stiffness = Int where 1 <= it <= max_stiffness
pub type Strength = Int where 1 <= it <= max_strength

// How strongly a gate prefers the right. It's negative if the gate prefers the left.
pub type Lean = Int where -max_lean <= it <= max_lean

pub table Side | sign: Int | arrow: Str {
  left         | -1        | "←"
  right        | 1         | "→"
}

pub fn Side.other(self) -> Side {
  claim result != self

  if self == :left { :right } else { :left }
}

pub const board_width = 800
pub const board_height = 520

// A gate's middle stays this far from the board's edge.
pub const margin = 44

pub data Place { x: Int, y: Int }
  where margin <= x <= board_width - margin and margin <= y <= board_height - margin

// Returns none if that's off the board.
pub fn Place.at(x: Int, y: Int) -> Place? {
  if margin <= x <= board_width - margin and margin <= y <= board_height - margin {
    Place { x, y }
  } else {
    none
  }
}

// Whether gates at these two places would touch.
pub fn Place.crowds(self, other: Place) -> Bool {
  (@x - other.x).abs() < 48 and (@y - other.y).abs() < 76
}

pub data Gate { place: Place, stiffness: Stiffness = 3, lean: Lean = 6 }

// The push that the gate withstands before it snaps to `side`. Leaving the side that it prefers
// costs its lean on top of its stiffness.
pub fn Gate.threshold_to(self, side: Side) -> Int {
  claim side != :right or result == @stiffness + max(-@lean, 0)
  claim side != :left or result == @stiffness + max(@lean, 0)

  is_preferred = @lean * side.sign >= 0
  if is_preferred { @stiffness } else { @stiffness + @lean.abs() }
}

// The most that a gate's springs may add up to. With any more, it could be pulled straight back
// after each snap, and chatter forever.
pub fn Gate.capacity(self) -> Int {
  claim result == 2 * @stiffness + @lean.abs()

  @threshold_to(:left) + @threshold_to(:right)
}

// The two gates that a spring joins.
pub data Ends { low: GateNumber, high: GateNumber } where low < high
pub Ends is Ordered

// Returns none if the two are the same gate.
pub fn Ends.between(a: GateNumber, b: GateNumber) -> Ends? {
  if a == b { return none }
  Ends { low: min(a, b), high: max(a, b) }
}

pub fn Ends.has(self, number: GateNumber) -> Bool { @low == number or @high == number }

// A straight spring wants its two gates on the same side, and a crossed one wants them apart.
pub data Spring { ends: Ends, strength: Strength = 4, is_crossed: Bool = false }

// What this spring adds to a gate's load.
pub fn Spring.load_on(self, number: GateNumber) -> Int {
  if @ends.has(number) { @strength } else { 0 }
}
