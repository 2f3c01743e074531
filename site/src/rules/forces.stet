// What pushes on a gate, and how much it can withstand.
import ./history { Sides }
import ./parts { Gate, GateNumber, Side, Spring, max_lean, max_stiffness }

// The hand can beat any threshold.
pub const max_push = max_stiffness + max_lean + 1

// A push is positive toward the right.
pub type Push = Int where -max_push <= it <= max_push

pub type Hand = off | on_gate(GateNumber, Push) | on_frame(Push)

// A hand on the frame pushes every gate alike.
pub fn Hand.push_on(self, gate: GateNumber) -> Push {
  match self {
    :on_gate(held, push) if held == gate => push
    :on_frame(push) => push
    else => 0
  }
}

pub fn Hand.is_on(self, gate: GateNumber) -> Bool { self is :on_gate(held, _) and held == gate }

// A strained spring pushes each of its gates toward that gate's other side. A slack one does
// nothing.
pub fn is_strained(spring: Spring, sides: Sides) -> Bool {
  (sides[spring.ends.low] == sides[spring.ends.high]) == spring.is_crossed
}

pub fn spring_push(springs: [Spring], sides: Sides, gate: GateNumber) -> Int {
  springs.sum(spring => if is_strained(spring, sides) { spring.load_on(gate) } else { 0 })
}

// The pushes on one gate toward `to`, which is the side that it isn't on.
pub data Forces { to: Side, springs: Int, hand: Int, threshold: Int }

pub fn Forces.on(
  number: GateNumber,
  gate: Gate,
  springs: [Spring],
  sides: Sides,
  hand: Hand,
) -> Forces {
  to = sides[number].other()
  Forces {
    to,
    springs: spring_push(springs, sides, number),
    hand: hand.push_on(number) * to.sign,
    threshold: gate.threshold_to(to),
  }
}

pub fn Forces.total(self) -> Int { @springs + @hand }

// The gate snaps if this is above zero. A tie isn't enough.
pub fn Forces.excess(self) -> Int { @total() - @threshold }

// How far the gate bulges to the right, as a percentage of its unpushed shape. It flattens as the
// push nears its threshold, but never gets close enough to the middle to leave its side in doubt.
pub fn Forces.bulge_percent(self) -> Int {
  claim if @to == :left { 40 <= result <= 115 } else { -115 <= result <= -40 }

  give = (60 * @total() / max(@threshold, 1)).clamp(-15, 60)
  (give - 100) * @to.sign
}
