// Boards that each show one thing that linked gates can do.
import math { tau }
import random
import ../rules/design { Design }
import ../rules/parts { Gate }
import ./builder { build, chain, gate, line, row }

// The row winds down the board. Its leans are uneven, so the frame resets it in scattered bursts.
pub fn fifty() -> Design {
  var rng = random.new(7)
  gates = List<Gate>.filled_by(50, i => {
    (down, across) = (i / 10, i % 10)
    x = if down % 2 == 0 { 56 + 70 * across } else { 744 - 70 * across }
    gate(x, 58 + 101 * down, lean: 3 + rng.below(10))
  })

  build(gates, row(1, 50))
}

// The stiff gate in the middle of each row has a strong spring on its left, and a weak one on its
// right.
pub fn one_way() -> Design {
  var gates = line(9, 80, 170) + line(9, 80, 350)
  gates[4].stiffness = 5
  gates[13].stiffness = 5
  build(gates, row(1, 9) + row(10, 18) + chain([4, 5], strength: 6) + chain([13, 14], strength: 6))
}

pub fn stiff_gates() -> Design {
  var gates = line(8, 80, 110) + line(8, 720, 260, step: -80) + line(8, 80, 410)
  for (number, stiffness) in [(5, 5), (13, 6), (21, 10)] { gates[number - 1].stiffness = stiffness }
  build(gates, row(1, 24))
}

pub fn forks() -> Design {
  trunk = line(3, 60, 260, step: 72)
  boughs = line(3, 280, 150, step: 72) + line(3, 280, 370, step: 72)
  var twigs = List<Gate>(), springs = row(1, 3) + chain([3, 4, 5, 6]) + chain([3, 7, 8, 9])
  for y in [75, 200, 320, 445] { twigs += line(4, 510, y, step: 72) }
  for (bough, twig) in [(6, 10), (6, 14), (9, 18), (9, 22)] {
    springs += chain([bough, twig]) + row(twig, twig + 3)
  }

  build(trunk + boughs + twigs, springs)
}

// Each junction is too stiff for one spring, but not for two.
pub fn junctions() -> Design {
  upper = line(3, 70, 80) + line(3, 70, 260) + [gate(320, 170, stiffness: 6), gate(410, 190)]
  lower = line(5, 70, 440) + [gate(500, 310, stiffness: 6)] + line(3, 580, 310)
  build(upper + lower, chain([1, 2, 3, 7, 8, 14]) + row(4, 7) + row(9, 17))
}

fn ring(count: Int, across: F64, down: F64) -> List<Gate> {
  List<Gate>.filled_by(count, i => {
    angle = tau * F64(i) / F64(count)
    gate(
      (400.0 - across * angle.cos()).round().to_int_clamped(),
      (260.0 - down * angle.sin()).round().to_int_clamped(),
    )
  })
}

// The outer ring has a gate that needs both halves of a wave, and the inner one has a one-way gate.
pub fn rings() -> Design {
  var gates = ring(16, 335.0, 202.0) + ring(8, 185.0, 88.0)
  gates[8].stiffness = 7
  gates[23].stiffness = 5
  build(
    gates,
    row(1, 16) + chain([16, 1]) + row(17, 24) + chain([24, 17]) + chain([23, 24], strength: 6),
  )
}

// Either stiff gate needs the crossed spring's help, and the first to snap uses that up.
pub fn race() -> Design {
  var gates = line(9, 80, 160) + line(9, 80, 360)
  gates[4].stiffness = 6
  gates[13].stiffness = 6
  build(gates, row(1, 9) + row(10, 18) + chain([5, 14], is_crossed: true))
}

// The threshold to the right grows with the column, and the threshold to the left with the row.
pub fn staircase() -> Design {
  gates = List<Gate>.filled_by(50, i => {
    (down, across) = (i / 10, i % 10)
    (to_right, to_left) = (2 + across, 2 + 2 * down)
    gate(
      76 + 72 * across,
      58 + 101 * down,
      stiffness: min(to_right, to_left),
      lean: to_left - to_right,
    )
  })

  build(gates, [])
}

// Gate 1 helps every other gate of the row while it's on the right, and the rest while it's on the
// left.
pub fn counter() -> Design {
  var gates = [gate(400, 420, stiffness: 12, lean: 0)] + line(8, 85, 130, step: 90)
  var springs = row(1, 9)
  for number in 3..=9 {
    gates[number - 1].stiffness = 5
    springs += chain([1, number], strength: 2, is_crossed: number % 2 == 1)
  }

  build(gates, springs)
}
