import ./design { Edit, Few, apply, ends_of, loose_gates, place_of }
import ./forces { Push }
import ./model { Model, Photo }
import ./numbering { number_from }
import ./origins { refit_by_place }
import ./parts { Gate, Spring }

fn row(count: GateNumber) -> Design {
  var design = loose_gates(count)
  for number in 1..count { design.join(Spring { ends: ends_of(number, number + 1) }) }
  design
}

pub fn push_and_let_go(edit machine: Machine, hand: Hand) {
  machine.put_hand(hand)
  machine.settle()
  machine.put_hand(:off)
  machine.settle()
}

// A tap on a board at rest, as the page makes it: the finger stays for two beats.
pub fn tap(edit machine: Machine, number: GateNumber) {
  machine.poke(number)
  for _ in 0..2 { machine.beat() }
  machine.put_hand(:off)
  machine.settle()
}

// A finger that stays until the wave is over, as it can in a drag.
pub fn poke_and_hold(edit machine: Machine, number: GateNumber) {
  machine.poke(number)
  machine.settle()
  machine.put_hand(:off)
  machine.settle()
}

fn order(machine: Machine) -> Text {
  machine.history.snaps.map(snap => "{snap.gate}{snap.to.arrow}").join(" ")
}

fn photo_of(machine: Machine) -> Photo {
  right = machine.design.gates.keys().filter(number => machine.side(number) == :right)
  Photo { design: machine.design, hand: machine.hand, right: right.sorted() }
}

test "a push that only equals the threshold isn't enough" {
  var machine = Machine(loose_gates(1))
  push_and_let_go(edit machine, :on_gate(1, 3))
  expect order(machine) == ""
  push_and_let_go(edit machine, :on_gate(1, 4))
  push_and_let_go(edit machine, :on_gate(1, -9))
  expect order(machine) == "1→"
  push_and_let_go(edit machine, :on_gate(1, -10))
  expect order(machine) == "1→ 1←"
}

test "a wave moves one gate each way at each beat" {
  var machine = Machine(row(5))
  machine.put_hand(:on_gate(3, 4))
  for expected in ["3→", "3→ 2→ 4→", "3→ 2→ 4→ 1→ 5→"] {
    expect not machine.is_resting()
    machine.beat()
    expect order(machine) == expected
  }

  expect machine.is_resting()
}

test "a gate that's pushed against its neighbors springs back" {
  var machine = Machine(row(3))
  push_and_let_go(edit machine, :on_gate(1, 4))
  push_and_let_go(edit machine, :on_gate(2, -10))
  expect order(machine) == "1→ 2→ 3→ 2← 2→"
  expect machine.history.snaps.last()
    == Snap { gate: 2, serial: 2, to: :right, springs: 8, hand: 0, threshold: 3, is_poke: false }
}

test "the frame snaps the gate that's furthest over its threshold first" {
  var design = loose_gates(3)
  design.tune_gate(1, 7, 0)
  design.tune_gate(2, 5, 0)
  var machine = Machine(design)
  push_and_let_go(edit machine, :on_frame(8))
  expect order(machine) == "3→ 2→ 1→"
}

test "of two gates that share a crossed spring, the first to snap relieves the other" {
  var design = loose_gates(2)
  design.join(Spring { ends: ends_of(1, 2), is_crossed: true })
  var machine = Machine(design)
  machine.settle()
  expect order(machine) == "1→"
}

test "the past has the gate that had each number then, and splits a beat into its snaps" {
  var machine = Machine(loose_gates(2))
  push_and_let_go(edit machine, :on_frame(4))
  machine.refit(loose_gates(1))
  machine.refit(row(2))
  expect photo_of(machine) == Photo { design: row(2), hand: :off, right: [1] }

  design = loose_gates(2)
  expect photo_of(machine.as_of(0)) == Photo { design, hand: :off, right: [] }
  expect photo_of(machine.as_of(1)) == Photo { design, hand: :on_frame(4), right: [1] }
  expect photo_of(machine.as_of(2)) == Photo { design, hand: :on_frame(4), right: [1, 2] }
}

test "a stop needs both rest and a hand that's off, and an edit that ends a wave makes one" {
  var machine = Machine(row(4))
  machine.poke(1)
  machine.put_hand(:off)
  machine.beat()
  expect order(machine) == "1→ 2→" and machine.stops == [0]
  machine.refit(loose_gates(4))
  machine.put_hand(:on_frame(4))
  machine.settle()
  expect machine.history.snaps.size == 4 and machine.stops == [0, 2]
  machine.put_hand(:off)
  expect machine.stops == [0, 2, 4]
  expect [0, 2, 3, 5].map(snap => machine.stop_before(snap) else -1) == [-1, 0, 2, 4]
  expect [0, 2, 3, 4].map(snap => machine.stop_after(snap) else -1) == [2, 4, 4, -1]
}

test "going back keeps today's design, whose springs may then snap a gate again" {
  var machine = Machine(loose_gates(2))
  tap(edit machine, 1)
  machine.refit(row(2))
  machine.settle()
  machine.put_hand(:on_frame(-2))
  machine.go_back(1)
  expect order(machine) == "1→" and machine.stops == [0, 1]
  expect photo_of(machine) == Photo { design: row(2), hand: :off, right: [1] }
  machine.settle()
  expect order(machine) == "1→ 2→" and machine.stops == [0, 1, 2]
}

// Loose gates with these numbers, from left to right.
fn numbered(numbers: [GateNumber]) -> Design {
  var design = Design()
  for i, number in numbers { design.add_gate_as(number, Gate { place: place_of(i + 1) }) }
  design
}

test "a gate keeps its side and the finger under a new number, and the past keeps the old one" {
  var machine = Machine(numbered([1, 2, 3]))
  roster = copy machine.history.roster
  machine.poke(1)
  refit_by_place(edit machine, numbered([3, 1, 2]))
  expect photo_of(machine)
    == Photo { design: numbered([3, 1, 2]), hand: :on_gate(3, 4), right: [3] }
  machine.poke(1)
  expect photo_of(machine.as_of(1))
    == Photo { design: numbered([1, 2, 3]), hand: :on_gate(1, 4), right: [1] }
  expect photo_of(machine.as_of(2)).right == [1, 3]

  machine.refit(numbered([1, 2, 3]), known: roster)
  expect machine.hand == :on_gate(2, 4) and photo_of(machine).right == [1, 2]
  refit_by_place(edit machine, numbered([3, 1, 2]))
  machine.go_back(0)
  expect photo_of(machine) == Photo { design: numbered([3, 1, 2]), hand: :off, right: [] }
}

test "a number that a renumbered gate has left is a new gate's" {
  var machine = Machine(numbered([1]))
  tap(edit machine, 1)
  refit_by_place(edit machine, numbered([2, 1]))
  expect photo_of(machine).right == [2]
}

fn labels_of(machine: Machine) -> Text {
  labels = machine.history.snaps.map(snap => machine.history.labels[snap.serial])
  labels.map(label => "{label.number}{if label.is_removed { "×" } else { "" }}").join(" ")
}

test "a snap is listed under its gate's number of today, or the last one that it had" {
  var machine = Machine(numbered([7, 2, 9]))
  for number in [7, 9] { tap(edit machine, number) }
  refit_by_place(edit machine, numbered([1, 7, 3]))
  expect labels_of(machine) == "1 3" and order(machine) == "7→ 9→"
  roster = copy machine.history.roster
  machine.refit(numbered([1, 7]))
  refit_by_place(edit machine, numbered([3, 1]))
  expect labels_of(machine) == "3 3×"
  machine.refit(numbered([1, 7, 3]), known: roster)
  expect labels_of(machine) == "1 3"
}

type Action =
  | rebuild(Edit)
  | number_from(Few)
  | hold(Few, Push)
  | press(Few, Push)
  | poke(Few)
  | drag(Push)
  | let_go
  | go_back(Few)
  | wait

// Several actions may come between two beats.
data Step { action: Action, is_hurried: Bool }

test "a machine agrees with the model, even if it's poked or rebuilt in the middle of a wave" (
  edits: List<Edit>,
  steps: List<Step>,
) {
  var model = Model { design: row(6) }
  for change in edits { apply(edit model.design, change) }
  var machine = Machine(model.design)
  for step in steps {
    match step.action {
      :rebuild(change) => {
        var design = copy model.design
        apply(edit design, change)
        model.rebuild(design)
        machine.refit(design)
      }
      :number_from(first) => if model.design.gates.has(first) {
        // Another tab is only given the new design, and has to come to the same by place.
        var asked = copy machine
        changed = number_from(edit asked, first)
        refit_by_place(edit machine, copy asked.design)
        expect changed == 0 or photo_of(asked) == photo_of(machine)
        expect asked.history.labels == machine.history.labels
        model.renumber(model.numbers_from(first))
      }
      :hold(number, push) => put_both_hands(edit machine, edit model, :on_gate(number, push))
      :press(number, push) => {
        machine.press(number, push)
        model.press(number, push)
      }
      :poke(number) => {
        machine.poke(number)
        model.poke(number)
      }
      :drag(push) => put_both_hands(edit machine, edit model, :on_frame(push))
      :let_go => put_both_hands(edit machine, edit model, :off)
      :go_back(steps_back) => {
        stop = model.stops[max(model.stops.size - steps_back, 0)]
        machine.go_back(stop)
        model.go_back(stop)
      }
      :wait => {}
    }

    model.watch_for_stop()
    if not step.is_hurried {
      machine.beat()
      model.beat()
      model.watch_for_stop()
    }

    expect machine.stops.map(stop => Int(stop)) == model.stops
    expect machine.history.snaps.map(snap => Snap { ..snap, serial: 0 }) == model.snaps
    expect machine.hand == model.hand and machine.design == model.design
    for i, snap in machine.history.snaps {
      label = machine.history.labels[snap.serial]
      expect (label.number, label.is_removed) == (model.listed[i], model.is_removed(i))
    }

    expect model.design.gates.all(
      (number, _) => (machine.side(number) == :right) == model.is_right(number)
    )
  }

  if model.snaps.is_empty() { return }
  for count in 0..=model.snaps.size {
    expect photo_of(machine.as_of(count)) == model.photo_at(count)
  }
}

fn put_both_hands(edit machine: Machine, edit model: Model, hand: Hand) {
  machine.put_hand(hand)
  model.hand = hand
}
