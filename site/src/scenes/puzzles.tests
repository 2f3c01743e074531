import ../rules/forces { Push }
import ../rules/machine { poke_and_hold, push_and_let_go, tap }

type Move = tap(GateNumber) | hold(GateNumber) | pull(Push)

fn play(edit machine: Machine, move: Move) {
  match move {
    :tap(number) => tap(edit machine, number)
    :hold(number) => poke_and_hold(edit machine, number)
    :pull(push) => push_and_let_go(edit machine, :on_frame(push))
  }
}

// Searches every position that taps, longer presses and pulls can reach, nearest first.
fn fewest_moves(puzzle: Puzzle) -> Int? {
  var moves =
    puzzle.keys.map(number => Move.tap(number)) + puzzle.keys.map(number => Move.hold(number))
  if puzzle.is_frame_free { moves += List<Move>.filled_by(51, i => :pull(i - 25)) }
  var seen = Set<List<Side>>(), waiting = Deque<(Machine, Int)>()
  waiting.push_back((Machine(puzzle.design), 0))
  while waiting.pop_front() is some((machine, count)) {
    if puzzle.is_solved_by(machine) { return count }
    for move in moves {
      var next = copy machine
      play(edit next, move)
      if seen.has(next.history.sides) { continue }
      seen.add(next.history.sides)
      waiting.push_back((next, count + 1))
    }
  }

  none
}

expect fewest_moves(light_touch()) == 3
expect fewest_moves(brackets()) == 6
expect fewest_moves(lock()) == 4
expect fewest_moves(tangle()) == 10

test "only one order of the four keys opens the lock" {
  order: List<GateNumber> = [each(1..=4), each(1..=4), each(1..=4), each(1..=4)]
  var machine = Machine(lock().design)
  is_held = each(false, true)
  for number in order {
    play(edit machine, if is_held { :hold(number) } else { :tap(number) })
  }

  expect lock().is_solved_by(machine) == (order == [3, 1, 2, 4])
}
