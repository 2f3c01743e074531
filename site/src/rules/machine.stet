// A board in play. Time passes in beats, and at each one the gates that are pushed too hard snap.
import ./design { Design }
import ./energy { energy, snap_lowers_energy }
import ./forces { Forces, Hand, Push, max_push }
import ./history { History, Setting, Snap, side_after }
import ./law
import ./parts { GateNumber, Side }
import ./roster { Roster, Serial }

pub type Machine {
  pub readonly design: Design,
  pub readonly history: History,
  pub readonly hand: Hand,
  // Snap 0, and each snap after which the board came to rest with the hand off.
  pub readonly stops: List<Size> = [0],
}
  claim @stops.has(0) and every stop in @stops { stop <= @history.snaps.size }
  // The roster has the gates that are on the board, and no others.
  claim every number: GateNumber {
    @history.roster.serials.has(number) == @design.gates.has(number)
  }
  // So did the roster at each snap, and the board that's kept with a snap is one that earned it.
  claim every setting in @history.settings {
    every number: GateNumber {
      setting.roster.serials.has(number) == setting.design.gates.has(number)
    }
  }
  claim law.all_earned(@history.snaps, @history.settings)
  // Unless a machine goes back, its history only grows at the end, and only by earned snaps.
  claim every method except [go_back] {
    law.follows(old @history.snaps, @history.snaps, @design, @history.roster, @hand)
  }
  // A snap keeps the board as it is at that moment, and nothing that's done later alters it.
  claim every method except [go_back] {
    every i, setting in @history.settings {
      current = Setting { design: @design, roster: @history.roster, hand: @hand }
      identical(setting, (old @history.settings).get(i) else current)
    }
  }
  // The newest snap becomes a stop exactly when the board is left at rest with the hand off. A poke
  // makes none, and settling is only beats.
  claim every pub method except [go_back, poke, settle] {
    every snap: Size {
      @stops.has(snap)
        == (old @stops.has(snap)
          or (snap == @history.snaps.size and @hand == :off and @is_resting()))
    }
  }
  // So a snap can't be earned by softening its gate. A refit snaps nothing.
  claim every method except [refit] {
    @design == old @design and identical(@history.roster, old @history.roster)
  }

// The gates that are in `roster` are still the same gates.
pub fn Machine.new(take design: Design, roster: Roster = Roster()) -> Machine {
  claim result.history.snaps.is_empty() and result.hand == :off and result.design == design
  claim result.history.roster.latest >= roster.latest
  claim every number, serial in roster.serials {
    not design.gates.has(number) or result.serial_of(number) == serial
  }

  history = History(roster.changed_to(design, known: Roster()))
  Machine { design, history, hand: :off }
}

pub fn Machine.serial_of(self, number: GateNumber) -> Serial? { @history.roster.serial_of(number) }

pub fn Machine.side(self, number: GateNumber) -> Side {
  claim result == side_after(@history.snaps, @serial_of(number))

  @history.sides[number]
}

pub fn Machine.count_on(self, side: Side) -> Int {
  // A sweep stops when this is zero.
  claim (result == 0) == every number, _ in @design.gates { @side(number) != side }

  @design.gates.count((number, _) => @side(number) == side)
}

// Returns none if there's no such gate on the board.
pub fn Machine.forces(self, number: GateNumber) -> Forces? {
  gate = try @design.gates.get(number)
  Forces.on(number, gate, @design.springs, @history.sides, @hand)
}

// The shape that a gate's strip settles into, from -1 on the left to 1 on the right.
pub fn Machine.resting_bend(self, number: GateNumber) -> F64 {
  claim never panics
  claim if @side(number) == :right { 0.4 <= result <= 1.15 } else { -1.15 <= result <= -0.4 }

  F64(@forces(number)?.bulge_percent() else (100 * @side(number).sign)) / 100.0
}

fn Machine.excess(self, number: GateNumber) -> Int { @forces(number)?.excess() else 0 }

pub fn Machine.is_resting(self) -> Bool {
  claim never panics
  claim result == law.all_hold(@history.snaps, @design, @history.roster, @hand)

  @design.gates.all((number, _) => @excess(number) <= 0)
}

// The machine as it stood just after this many snaps. Before the first, it has that snap's gates
// and no hand.
pub fn Machine.as_of(self, count: Size) -> Machine {
  require max(count, 1) <= @history.snaps.size
  claim result.history.snaps == @history.snaps[..count]

  spec then = @history.settings[max(count, 1) - 1]
  claim result.design == then.design
    and result.hand == (if count == 0 { Hand.off } else { then.hand })
  claim every number: GateNumber {
    result.side(number) == side_after(@history.snaps[..count], then.roster.serial_of(number))
  }

  // So the gate that had just snapped is there, on the side that its row gives.
  claim if count > 0 {
    snap = @history.snaps[count - 1]
    result.design.gates.has(snap.gate) and result.side(snap.gate) == snap.to
  }

  setting = @history.settings[max(count, 1) - 1]
  Machine {
    design: setting.design,
    history: @history.up_to(count, setting.roster.seen_from(@history.roster)),
    hand: if count == 0 { :off } else { setting.hand },
    stops: @stops.filter(stop => stop <= count),
  }
}

// Returns none at snap 0.
pub fn Machine.stop_before(self, snap: Int) -> Size? {
  claim (result is none) == (snap <= 0)
  claim if result is some(found) {
    @stops.has(found) and found < snap and every stop in @stops { stop <= found or stop >= snap }
  }

  @stops.filter(stop => stop < snap).max()
}

pub fn Machine.stop_after(self, snap: Int) -> Size? { @stops.filter(stop => stop > snap).min() }

// Drops the snaps after this stop, and takes the hand off. The gates stay the ones that they are.
pub fn Machine.go_back(edit self, stop: Size) {
  require @stops.has(stop)
  claim @history.snaps == (old @history.snaps)[..stop] and @hand == :off
  claim identical(@history.settings, (old @history.settings)[..stop])
  claim every snap: Size { @stops.has(snap) == (old @stops.has(snap) and snap <= stop) }

  @stops.retain(other => other <= stop)
  @history = @history.up_to(stop, copy @history.roster)
  @hand = :off
}

fn Machine.note_stop(edit self) {
  count = @history.snaps.size
  if @hand == :off and not @stops.has(count) and @is_resting() { @stops.push(count) }
}

pub fn Machine.put_hand(edit self, hand: Hand) {
  claim identical(self, Machine { ..old self, hand, stops: @stops })

  @hand = hand
  @note_stop()
}

// A gate answers a finger at once, without waiting for a beat.
pub fn Machine.press(edit self, number: GateNumber, push: Push) {
  claim never panics
  claim identical(self, Machine { ..old self, hand: :on_gate(number, push), history: @history })
  claim @history.snaps.size
    == old @history.snaps.size
      + (if law.gives_way(number, old @history.snaps, @design, @history.roster, @hand) {
        1
      } else {
        0
      })

  claim every other: GateNumber { other == number or @side(other) == old @side(other) }

  @hand = :on_gate(number, push)
  @snap_if_overloaded(number)
}

// Presses a gate just hard enough to snap it, and leaves the finger there.
pub fn Machine.poke(edit self, number: GateNumber) {
  claim never panics
  claim (@side(number) != old @side(number)) == @design.gates.has(number)
  claim every snap: Size { @stops.has(snap) == old @stops.has(snap) }
  claim every other: GateNumber { other == number or @side(other) == old @side(other) }
  claim if @design.gates.has(number) {
    @hand.is_on(number)
      and @history.snaps.last() is some(snap)
      and snap.gate == number
      and snap.hand >= 1
      and (snap.hand == 1 or snap.springs + snap.hand == snap.threshold + 1)
  }

  forces = @forces(number) else return
  @press(number, max(forces.threshold - forces.springs + 1, 1) * forces.to.sign)
}

// The gates in `known` get the numbers that it gives them, whether they're returning or are being
// renumbered. Any other number stays with its gate, or else is a new gate's.
pub fn Machine.refit(edit self, take design: Design, known: Roster = Roster()) {
  spec before = old @history.roster
  claim @design == design and @history.snaps == old @history.snaps

  // A finger stays only with the gate that it was put on, whatever its number is now.
  claim match old @hand {
    :on_gate(held, push) => match before.number_in(@history.roster, held) {
      some(number) => @hand == :on_gate(number, push)
      none => @hand == :off
    }
    else => @hand == old @hand
  }

  claim @history.roster.latest >= before.latest
  claim every number, _ in design.gates {
    if known.serials.has(number) {
      // One that returns is the gate that went.
      @serial_of(number) == known.serial_of(number)
    } else if old @design.gates.has(number) and before.number_in(known, number) is none {
      // A gate that stays is the same gate.
      @serial_of(number) == old @serial_of(number)
    } else {
      // A new one is on the left, has no snaps, and isn't any gate that was here before.
      @side(number) == :left
        and @serial_of(number) is some(serial)
        and serial > before.latest
        and every snap in @history.snaps { snap.serial != serial }
    }
  }

  // No gate that stays on the board changes sides.
  claim every was: GateNumber {
    if before.number_in(@history.roster, was) is some(number) { @side(number) == old @side(was) }
  }

  roster = @history.roster.changed_to(design, known)
  if @hand is :on_gate(held, push) {
    @hand = match @history.roster.number_in(roster, held) {
      some(number) => :on_gate(number, push)
      none => :off
    }
  }

  @history.change_roster(roster)
  @design = design
  @note_stop()
}

// Snaps the gates that are over their thresholds, starting with the one that's furthest over. A
// gate that an earlier snap relieves stays where it is, and one that it overloads waits for the
// next beat.
pub fn Machine.beat(edit self) {
  claim never panics
  claim @hand == old @hand
  claim old @is_resting() or @stored_energy() < old @stored_energy()

  var due = @design.gates.keys().filter(number => @excess(number) > 0)
  due.sort_by(number => (-@excess(number), number))
  prove @is_resting() or (due.size > 0 and @excess(due[0]) > 0)
  for i, number in due {
    invariant identical(self, Machine { ..old self, history: @history })
    invariant if i == 0 {
      identical(self, old self)
    } else {
      @stored_energy() < old @stored_energy()
    }

    @snap_if_overloaded(number)
  }

  @note_stop()
}

fn Machine.snap_if_overloaded(edit self, number: GateNumber) {
  claim identical(self, Machine { ..old self, history: @history })
  claim (@side(number) != old @side(number)) == (old @excess(number) > 0)
  claim if old @excess(number) > 0 {
    @stored_energy() < old @stored_energy()
  } else {
    identical(self, old self)
  }

  forces = @forces(number) else return
  if forces.excess() <= 0 { return }

  Forces { to, springs, hand, threshold } = forces
  serial = @serial_of(number) else panic("a gate isn't on the roster")
  is_poke = @hand.is_on(number)
  spec before = @history.sides
  snap = Snap { gate: number, serial, to, springs, hand, threshold, is_poke }
  spec setting = Setting { design: @design, roster: @history.roster, hand: @hand }
  proof law.stays_earned(@history.snaps, @history.settings, snap, setting)
  @history.record(snap, @design, @hand)
  proof snap_lowers_energy(number, @design, @hand, before, @history.sides)
}

// Runs beats until the machine is at rest. The page runs the same beats, with a pause after each.
pub fn Machine.settle(edit self) {
  claim terminates
  claim @is_resting()

  while not @is_resting() {
    decreases @stored_energy()

    @beat()
  }
}

spec fn Machine.stored_energy(self) -> Int { energy(@design, @hand, @history.sides) }

// No board can get stuck: once it's at rest with the frame pulled all the way, every gate has gone
// that way.
pub proof fn frame_resets_any_board(machine: Machine, side: Side) {
  require machine.is_resting() and machine.hand == :on_frame(max_push * side.sign)
  claim every number, _ in machine.design.gates { machine.side(number) == side }
}
