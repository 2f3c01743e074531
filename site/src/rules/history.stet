// Which side each gate is on, and the snaps that put it there. The two are kept in one value, so
// that no gate can change sides without its snap being listed.
import ./parts { GateNumber, Side, max_gates }

// `springs` and `hand` are the pushes toward `to` at the moment of the snap. A poke is a snap of
// the gate that was under the finger.
pub data Snap { gate: GateNumber, to: Side, springs: Int, hand: Int, threshold: Int, is_poke: Bool }

// A side for each gate's number. The first is unused.
pub type Sides = List<Side> where it.size == max_gates + 1

pub type History { pub readonly sides: Sides, pub readonly snaps: List<Snap> }
  // No snap is missing: replaying the list gives the side that each gate is on.
  claim every gate: GateNumber { @sides[gate] == side_after(@snaps, gate) }
  // None is listed twice: each took its gate off the side that the earlier ones had left it on.
  claim every i, snap in @snaps { snap.to != side_after(@snaps[..i], snap.gate) }

// Where these snaps leave a gate. Every gate starts on the left.
pub spec fn side_after(snaps: [Snap], gate: GateNumber) -> Side {
  last = snaps.last() else return :left
  if last.gate == gate { last.to } else { side_after(snaps[..snaps.size - 1], gate) }
}

pub fn History.new() -> History {
  History { sides: List.filled(max_gates + 1, Side.left), snaps: [] }
}

pub fn History.record(edit self, snap: Snap) {
  proved require snap.to != @sides[snap.gate]
  claim @snaps == old @snaps + [snap]
  claim @sides == (old @sides).with_item_at(snap.gate, snap.to)

  @sides[snap.gate] = snap.to
  @snaps.push(snap)
}
