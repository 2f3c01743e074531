import random
import ./targets { clamps_under, crowded_board, point_on_clamp }

fn drawn(edit design: Design, points: [(F64, F64)]) -> Stroke {
  var stroke = Stroke.begin(edit design, Point { x: points[0].0, y: points[0].1 })
  for (x, y) in points[1..] { stroke.extend(edit design, Point { x, y }) }
  stroke.finish(edit design)
  stroke
}

fn joints(design: Design) -> Text {
  design.springs.map(spring => "{spring.ends.low}-{spring.ends.high}").join(" ")
}

test "one quick stroke makes an evenly spaced row" {
  var design = Design()
  _ = drawn(edit design, [(100.0, 100.0), (340.0, 100.0)])
  expect design.gates.values().map(gate => gate.place.x) == [100, 172, 244, 316]
  expect joints(design) == "1-2 2-3 3-4"
}

test "a stroke from a gate forks, and one that ends on a gate closes a ring" {
  var design = Design()
  _ = drawn(edit design, [(100.0, 100.0), (250.0, 100.0)])
  _ = drawn(edit design, [(172.0, 100.0), (172.0, 192.0), (244.0, 192.0), (244.0, 100.0)])
  expect joints(design) == "1-2 2-3 2-4 3-5 4-5"
}

test "going back over a row leaves its tuned springs alone" {
  var design = Design()
  _ = drawn(edit design, [(100.0, 100.0), (250.0, 100.0)])
  design.join(Spring { ends: Ends { low: 1, high: 2 }, strength: 7 })
  before = copy design
  _ = drawn(edit design, [(244.0, 100.0), (100.0, 100.0), (244.0, 100.0)])
  expect design == before
}

test "a stroke stays on the board, and says when the board is full" {
  var design = Design()
  _ = drawn(edit design, [(700.0, 10.0), (5000.0, -300.0)])
  expect design.gates.values().map(gate => gate.place) == [Place { x: 700, y: 44 }]

  design = Design()
  for i in 0..64 {
    design.add_gate(Gate { place: Place { x: 50 + i % 14 * 50, y: 50 + i / 14 * 76 } })
  }

  expect drawn(edit design, [(700.0, 470.0)]).problem == Refusal.full
}

test "a stroke that ends on any gate's number or foot is the same as one that goes on to its middle" (
  seed: Int,
) {
  var rng = random.new(seed)
  board = crowded_board(edit rng)
  for number, gate in board.gates {
    start = (F64(rng.below(800)), F64(rng.below(520)))
    end = point_on_clamp(edit rng, gate.place)
    var short = copy board, full = copy board
    stopped = drawn(edit short, [start, (end.x, end.y)])

    // That point may be on another gate's too.
    if clamps_under(short, end) != [number] { continue }
    finished = drawn(edit full, [start, (end.x, end.y), (F64(gate.place.x), F64(gate.place.y))])
    expect stopped.last == number
    expect short == full and stopped.problem == finished.problem
  }
}

test "a stroke that only passes over a gate's number, or ends clear of it, doesn't join it" {
  var design = Design()
  design.add_gate(Gate { place: Place { x: 300, y: 300 } })
  _ = drawn(edit design, [(228.0, 262.0), (each(265.0, 340.0), 262.0)])
  expect not design.springs.any(spring => spring.ends.has(1))
}
