import ./design { Edit, Few, apply, ends_of, loose_gates }
import ./forces { Push }
import ./parts { Spring }

fn row(count: GateNumber) -> Design {
  var design = loose_gates(count)
  for number in 1..count { design.join(Spring { ends: ends_of(number, number + 1) }) }
  design
}

fn push_and_let_go(edit machine: Machine, hand: Hand) {
  machine.put_hand(hand)
  machine.settle()
  machine.put_hand(:off)
  machine.settle()
}

fn order(machine: Machine) -> Text {
  machine.history.snaps.map(snap => "{snap.gate}{snap.to.arrow}").join(" ")
}

test "a push that only equals the threshold isn't enough" {
  var machine = Machine(loose_gates(1))
  push_and_let_go(edit machine, :on_gate(1, 3))
  expect order(machine) == ""
  push_and_let_go(edit machine, :on_gate(1, 4))
  push_and_let_go(edit machine, :on_gate(1, -9))
  expect order(machine) == "1→"
  push_and_let_go(edit machine, :on_gate(1, -10))
  expect order(machine) == "1→ 1←"
}

test "a wave moves one gate each way at each beat" {
  var machine = Machine(row(5))
  machine.put_hand(:on_gate(3, 4))
  for expected in ["3→", "3→ 2→ 4→", "3→ 2→ 4→ 1→ 5→"] {
    expect not machine.is_resting()
    machine.beat()
    expect order(machine) == expected
  }

  expect machine.is_resting()
}

test "a gate that's pushed against its neighbors springs back" {
  var machine = Machine(row(3))
  push_and_let_go(edit machine, :on_gate(1, 4))
  push_and_let_go(edit machine, :on_gate(2, -10))
  expect order(machine) == "1→ 2→ 3→ 2← 2→"
  expect machine.history.snaps.last()
    == Snap { gate: 2, to: :right, springs: 8, hand: 0, threshold: 3, is_poke: false }
}

test "the frame snaps the gate that's furthest over its threshold first" {
  var design = loose_gates(3)
  design.tune_gate(1, 7, 0)
  design.tune_gate(2, 5, 0)
  var machine = Machine(design)
  push_and_let_go(edit machine, :on_frame(8))
  expect order(machine) == "3→ 2→ 1→"
}

test "of two gates that share a crossed spring, the first to snap relieves the other" {
  var design = loose_gates(2)
  design.join(Spring { ends: ends_of(1, 2), is_crossed: true })
  var machine = Machine(design)
  machine.settle()
  expect order(machine) == "1→"
}

// A slow model, which keeps a set of the gates that are on the right.
type Model { on_right: Set<Int> = Set(), order: List<Text> = [] }

fn Model.excess(self, design: Design, hand: Hand, number: GateNumber) -> Int {
  gate = design.gates.get(number) else return 0
  is_right = @on_right.has(number)
  var push = match hand {
    :on_frame(amount) => Int(amount)
    :on_gate(held, amount) if held == number => Int(amount)
    else => 0
  }

  for spring in design.springs {
    if spring.ends.low != number and spring.ends.high != number { continue }
    wants_right = @on_right.has(spring.ends.low + spring.ends.high - number) != spring.is_crossed
    if wants_right and not is_right { push += spring.strength }
    if is_right and not wants_right { push -= spring.strength }
  }

  if is_right {
    -push - gate.stiffness - max(gate.lean, 0)
  } else {
    push - gate.stiffness + min(gate.lean, 0)
  }
}

fn Model.beat(edit self, design: Design, hand: Hand) {
  var due = List<(Int, GateNumber)>()
  for number, _ in design.gates { due.push((-@excess(design, hand, number), number)) }
  for (shortfall, number) in due.sorted() {
    if shortfall >= 0 or @excess(design, hand, number) <= 0 { continue }
    if @on_right.has(number) { @on_right.swap_remove(number) } else { @on_right.add(number) }
    @order.push("{number}{if @on_right.has(number) { "→" } else { "←" }}")
  }
}

type Step = rebuild(Edit) | press(Few, Push) | drag(Push) | let_go | wait

test "a machine agrees with the model, even if it's rebuilt in the middle of a wave" (
  edits: List<Edit>,
  steps: List<Step>,
) {
  var design = row(6), hand = Hand.off, model = Model {}
  for change in edits { apply(edit design, change) }
  var machine = Machine(design)
  for step in steps {
    match step {
      :rebuild(change) => apply(edit design, change)
      :press(number, push) => hand = :on_gate(number, push)
      :drag(push) => hand = :on_frame(push)
      :let_go => hand = :off
      :wait => {}
    }

    machine.refit(design)
    machine.put_hand(hand)
    machine.beat()
    model.beat(design, hand)
    expect order(machine) == model.order.join(" ")
    expect design.gates.all(
      (number, _) => (machine.side(number) == :right) == model.on_right.has(number)
    )
  }
}
