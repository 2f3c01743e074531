// Each board has to do what its blurb says.
import ../rules/machine { Machine, poke_and_hold, tap }
import ../rules/parts { GateNumber }

fn poked(scene: Scene, numbers: [GateNumber]) -> Machine {
  var tapped = Machine(scene.original()), held = Machine(scene.original())
  for number in numbers {
    tap(edit tapped, number)
    poke_and_hold(edit held, number)
  }

  // No blurb depends on how long the finger stays.
  expect tapped.history.snaps == held.history.snaps
  tapped
}

fn order(machine: Machine) -> Text { machine.history.snaps.map(snap => "{snap.gate}").join(" ") }

fn pull(edit machine: Machine, push: Int) {
  machine.put_hand(:on_frame(push))
  machine.settle()
}

expect Scene.all.all(scene => Machine(scene.original()).is_resting())
expect poked(:fifty, [each(1..=50)]).count_on(:right) == 50
expect order(poked(:one_way, [1, 18])) == "1 2 3 4 5 6 7 8 9 18 17 16 15"
expect poked(:forks, [each(1, 25)]).count_on(:right) == 25
expect order(poked(:junctions, [1, 4])) == "1 2 3 4 5 6 7 8"
expect order(poked(:junctions, [9, 4])) == "9 10 11 12 13 4 5 6"
expect poked(:junctions, [9, 4, 1]).count_on(:right) == 17
expect order(poked(:rings, [1])) == "1 2 16 3 15 4 14 5 13 6 12 7 11 8 10 9"
expect order(poked(:rings, [17])) == "17 18 19 20 21 22 23 24"
expect order(poked(:race, [1, 10])) == "1 2 3 4 5 6 7 8 9 10 11 12 13"
expect order(poked(:race, [10, 1])) == "10 11 12 13 14 15 16 17 18 1 2 3 4"

test "the counter's row goes on by one gate for each poke" {
  pokes = each(0..=8)
  machine = poked(:counter, List<GateNumber>.filled(pokes, 1))
  for number in 2..=9 {
    expect (machine.side(number) == :right) == (number - 1 <= pokes)
  }
}

test "the frame resets the fifty in an order that's neither the wave's nor its reverse" {
  var machine = poked(:fifty, [1])
  for notch in 1..=16 { pull(edit machine, -notch) }
  reset = machine.history.snaps[50..].map(snap => snap.gate)
  expect reset.sorted() == machine.design.gates.keys()
  expect not reset.is_sorted() and not reset.reversed().is_sorted()
}

test "a stalled wave goes on with a little help from the frame" {
  var machine = poked(:stiff_gates, [1])
  for (push, on_right) in [(1, 4), (2, 12), (3, 20)] {
    pull(edit machine, push)
    expect machine.count_on(:right) == on_right
  }
}

test "each turn of the frame leaves a step in the staircase" {
  var machine = Machine(Scene.staircase.original())
  for push in [12, -9, 9, -5, 5] { pull(edit machine, push) }
  rows = machine.design.gates.keys()
    .chunks(10)
    .map(row => row.count(number => machine.side(number) == :right))
  expect rows == [3, 3, 7, 7, 10]
}
