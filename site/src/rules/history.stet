// Which side each gate is on, and the snaps that put it there. The two are kept in one value, so
// that no gate can change sides without its snap being listed.
import ./design { Design }
import ./forces { Hand }
import ./parts { GateNumber, Side, max_gates }
import ./roster { Roster, Serial }

// `gate` is the gate's number at the moment of the snap, and `springs` and `hand` are the pushes
// toward `to`. A poke is a snap of the gate that was under the finger.
pub data Snap {
  gate: GateNumber,
  serial: Serial,
  to: Side,
  springs: Int,
  hand: Int,
  threshold: Int,
  is_poke: Bool,
}

// The board that a snap happened on. Its sides aren't kept, since the snaps give those.
pub data Setting { design: Design, roster: Roster, hand: Hand }

// The side of the gate that has each number. The first is unused.
pub type Sides = List<Side> where it.size == max_gates + 1

// What a gate's snaps are listed under: its number, or the last that it had if it's been removed.
pub data Label { number: GateNumber, is_removed: Bool }
pub type Labels = Map<Serial, Label>

pub type History {
  pub readonly roster: Roster,
  pub readonly sides: Sides,
  pub readonly snaps: List<Snap>,
  pub readonly settings: List<Setting>,
  pub readonly labels: Labels,
}
  // Each snap has its setting, at the same place.
  claim @settings.size == @snaps.size
  // No snap is missing: replaying a gate's own snaps gives the side that it's on.
  claim every gate: GateNumber { @sides[gate] == side_after(@snaps, @roster.serial_of(gate)) }
  // None is listed twice: each took its gate off the side that the earlier ones had left it on.
  claim every i, snap in @snaps { snap.to != side_after(@snaps[..i], snap.serial) }
  // So a gate with a higher serial has no snaps.
  claim every snap in @snaps { snap.serial <= @roster.latest }
  // Every snap has a label, which tells the truth about the snap's own gate.
  claim every snap in @snaps { @labels.has(snap.serial) }
  claim are_true(@labels, @roster)

// Each gate on the board is labeled with its number, and every other is labeled as removed.
spec fn are_true(labels: Labels, roster: Roster) -> Bool {
  (every number, serial in roster.serials {
    labels.get(serial) == Label { number, is_removed: false }
  })
    and every serial, label in labels {
      label.is_removed or roster.serial_of(label.number) == serial
    }
}

fn relabeled(take labels: Labels, before: Roster, after: Roster) -> Labels {
  proved require are_true(labels, before)
  claim are_true(result, after) and every serial, _ in old labels { result.has(serial) }

  label_all(edit labels, before, is_removed: true)
  label_all(edit labels, after, is_removed: false)
  labels
}

fn label_all(edit labels: Labels, roster: Roster, is_removed: Bool) {
  claim every number, serial in roster.serials {
    labels.get(serial) == Label { number, is_removed }
  }

  claim every serial: Serial {
    labels.get(serial) == old labels.get(serial) or any _, it in roster.serials { it == serial }
  }

  for number, serial in roster.serials { labels[serial] = Label { number, is_removed } }
}

// Where its own snaps leave a gate. Every gate starts on the left.
pub spec fn side_after(snaps: [Snap], serial: Serial?) -> Side {
  claim result == :left or any snap in snaps { snap.serial == serial }

  last = snaps.last() else return :left
  if last.serial == serial { last.to } else { side_after(snaps[..snaps.size - 1], serial) }
}

pub fn History.new(take roster: Roster) -> History {
  labels = relabeled(Map(), Roster(), roster)
  History { roster, sides: List.filled(max_gates + 1, Side.left), snaps: [], settings: [], labels }
}

pub fn History.record(edit self, snap: Snap, design: Design, hand: Hand) {
  proved require snap.serial == @roster.serial_of(snap.gate) and snap.to != @sides[snap.gate]
  claim @snaps == old @snaps + [snap] and identical(@roster, old @roster)
  claim @sides == (old @sides).with_item_at(snap.gate, snap.to)
  claim identical(@settings, old @settings + [Setting { design, roster: @roster, hand }])

  @sides[snap.gate] = snap.to
  @snaps.push(snap)
  @settings.push(Setting { design, roster: @roster, hand })
}

pub fn History.change_roster(edit self, take roster: Roster) {
  proved require roster.latest >= @roster.latest
  claim identical(self, History { ..old self, roster, sides: @sides, labels: @labels })

  for number in 1..=max_gates {
    serial = roster.serial_of(number)
    if serial != @roster.serial_of(number) { @sides[number] = last_side(@snaps, serial) }
  }

  @labels = relabeled(@labels, @roster, roster)
  @roster = roster
}

// The first `count` snaps, and where they leave the gates of this roster.
pub fn History.up_to(self, count: Size, take roster: Roster) -> History {
  require count <= @snaps.size
  proved require roster.latest >= @roster.latest
  claim result.snaps == @snaps[..count] and identical(result.settings, @settings[..count])
  claim identical(result.roster, roster)

  var sides: Sides = List.filled(max_gates + 1, Side.left)
  for number in 1..=max_gates {
    if roster.serial_of(number) is some(serial) {
      sides[number] = last_side(@snaps[..count], serial)
    }
  }

  labels = relabeled(copy @labels, @roster, roster)
  History { roster, sides, snaps: @snaps[..count], settings: @settings[..count], labels }
}

fn last_side(snaps: [Snap], serial: Serial?) -> Side {
  claim result == side_after(snaps, serial)

  for snap in reverse snaps {
    if snap.serial == serial { return snap.to }
  }

  :left
}
