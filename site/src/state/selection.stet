// The gate or spring that's selected.
import ../rules/parts { Ends, GateNumber }
import ./bench
import ./viewer

pub type Piece = gate(GateNumber) | spring(Ends)

var chosen: Piece? = none

// A piece that's not on the board that shows doesn't count as selected.
pub live piece: Piece? = match @chosen {
  some(:gate(number)) if viewer.machine.design.gates.has(number) => @chosen
  some(:spring(ends)) if viewer.machine.design.spring(ends) is not none => @chosen
  else => none
}

pub fn set(picked: Piece?) { @chosen = picked }

// Makes a change that may renumber the gates, and leaves the same gate or spring selected.
pub fn keep_through(change: fn()) { @chosen = follow(copy @chosen, change) }

// Makes a change that may renumber the gates, and returns what this piece is called afterward. A
// piece that isn't on the board both before and after keeps its numbers.
pub fn follow(followed: Piece?, change: fn()) -> Piece? {
  before = copy bench.machine.history.roster
  change()
  after = bench.machine.history.roster
  match try followed {
    :gate(was) => :gate(before.number_in(after, was) else return followed)
    :spring(ends) => {
      low = before.number_in(after, ends.low) else return followed
      high = before.number_in(after, ends.high) else return followed
      :spring(Ends.between(low, high) else panic("two gates have one number"))
    }
  }
}
