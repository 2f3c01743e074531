// The brief's rule for a snap, worked out afresh from the list of earlier snaps. It never runs, and
// it's kept apart from forces.stet on purpose, so that a slip in one can't hide in the other.
import ./design { Design }
import ./forces { Hand }
import ./history { Setting, Snap, side_after }
import ./parts { GateNumber, Side }
import ./roster { Roster }

// The history has only grown at its end, and only by snaps that were earned.
pub spec fn follows(
  before: [Snap],
  after: [Snap],
  design: Design,
  roster: Roster,
  hand: Hand,
) -> Bool {
  before.size <= after.size
    and after[..before.size] == before
    and every i in before.size..after.size { is_earned(after[i], after[..i], design, roster, hand) }
}

// Each snap was earned on the board that's kept with it.
pub spec fn all_earned(snaps: [Snap], settings: [Setting]) -> Bool {
  snaps.size == settings.size and every i, it in settings {
    is_earned(snaps[i], snaps[..i], it.design, it.roster, it.hand)
  }
}

// One more snap leaves each earlier one with the snaps that came before it.
pub proof fn stays_earned(snaps: [Snap], settings: [Setting], snap: Snap, setting: Setting) {
  require all_earned(snaps, settings)
  require is_earned(snap, snaps, setting.design, setting.roster, setting.hand)
  claim all_earned(snaps + [snap], settings + [setting])
}

// The springs and the hand together exceeded the gate's own threshold, and the snap lists the true
// value of each, which gate it was, and whether the finger was on that.
spec fn is_earned(snap: Snap, earlier: [Snap], design: Design, roster: Roster, hand: Hand) -> Bool {
  gate = design.gates.get(snap.gate) else return false
  snap.serial == roster.serial_of(snap.gate)
    and snap.springs == from_springs(snap.gate, earlier, design, roster)
    and snap.hand == from_hand(snap.gate, snap.to, hand)
    and snap.threshold == gate.threshold_to(snap.to)
    and snap.springs + snap.hand > snap.threshold
    and snap.is_poke == (hand is :on_gate(held, _) and held == snap.gate)
}

// No gate is being pushed past its threshold.
pub spec fn all_hold(snaps: [Snap], design: Design, roster: Roster, hand: Hand) -> Bool {
  every number, _ in design.gates { not gives_way(number, snaps, design, roster, hand) }
}

// This gate is on the board, and is being pushed past its threshold.
pub spec fn gives_way(
  number: GateNumber,
  snaps: [Snap],
  design: Design,
  roster: Roster,
  hand: Hand,
) -> Bool {
  gate = design.gates.get(number) else return false
  to = side_after(snaps, roster.serial_of(number)).other()
  from_springs(number, snaps, design, roster) + from_hand(number, to, hand) > gate.threshold_to(to)
}

spec fn from_springs(gate: GateNumber, earlier: [Snap], design: Design, roster: Roster) -> Int {
  design.springs.sum(spring => {
    (low, high) = (spring.ends.low, spring.ends.high)
    are_apart =
      side_after(earlier, roster.serial_of(low)) != side_after(earlier, roster.serial_of(high))
    is_attached = low == gate or high == gate
    if is_attached and are_apart != spring.is_crossed { spring.strength } else { 0 }
  })
}

spec fn from_hand(gate: GateNumber, to: Side, hand: Hand) -> Int {
  rightward = match hand {
    :off => 0
    :on_gate(held, push) => if held == gate { push } else { 0 }
    :on_frame(push) => push
  }

  if to == :right { rightward } else { -rightward }
}
