// Boards that each show one thing that linked gates can do.
import random
import ../rules/design { Design }
import ../rules/parts { Gate }
import ./builder { build, gate, row }

// The row winds down the board. Its leans are uneven, so the frame resets it in scattered bursts.
pub fn fifty() -> Design {
  var rng = random.new(7)
  gates = List<Gate>.filled_by(50, i => {
    (line, column) = (i / 10, i % 10)
    x = if line % 2 == 0 { 56 + 70 * column } else { 744 - 70 * column }
    gate(x, 58 + 101 * line, lean: 3 + rng.below(10))
  })

  build(gates, row(1, 50))
}
