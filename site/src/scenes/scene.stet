// The boards that someone can choose from, and what the page says about each.
import ../rules/design { Design }
import ./puzzles { Puzzle }
import ./toys

pub table Scene | title: Str {
  fifty         | "Fifty in a row"
  one_way       | "One way only"
  stiff_gates   | "Stiff gates"
  forks         | "Forks"
  junctions     | "Waiting for help"
  rings         | "Two rings"
  race          | "Who came first?"
  counter       | "Counting pokes"
  staircase     | "Frame memory"
  light_touch   | "A light touch"
  brackets      | "Brackets"
  lock          | "Combination lock"
  tangle        | "The tangle"
  own           | "Your own"
  shared        | "From a link"
}

pub table blurb(scene: Scene) -> Str {
  :fifty       => "Tap any gate, or push it slowly until it gives. Then drag the wooden frame to the left, and they come back in a different order."
  :one_way     => "The two rows are the same. Poke gate 1, and the wave gets through. Poke gate 18, and it stops: a spring of 6 beats a threshold of 5, but a spring of 4 doesn't."
  :stiff_gates => "Poke gate 1, and the wave stalls at gate 5. Ease the frame to the right, and a push of 2 sets it going again. Each stiff gate needs more help than the last."
  :forks       => "Poke gate 1, and one wave becomes four. Then sweep left, and try again from the tip of a twig."
  :junctions   => "Gates 7 and 14 are too stiff for one spring, so a wave waits there for another. It takes pokes at 1, 4 and 9 to reach the end."
  :rings       => "Poke gate 1, and the two halves of the wave meet to snap gate 9 together. Poke gate 17, and the wave can only go clockwise."
  :race        => "Poke gate 1 and then gate 10. Sweep left, and poke them the other way round. The crossed spring helps only the first to arrive, so the board remembers which it was."
  :counter     => "Poke gate 1 again and again. Its springs take turns to help, so each poke lets the wave through one more gate."
  :staircase   => "There are no springs here. Drag the frame to and fro, a little less far each time, and every turn leaves a step in the pattern."
  :light_touch => "Get the wave to gate 8, and leave the two loose gates on the left. You can reach gate 1 and the frame."
  :brackets    => "Make three pairs of brackets, using only the frame. A hard pull undoes every softer one that came before it."
  :lock        => "Snap all four keys and the bolt to the right. Poke each key once, in the only order that opens it."
  :tangle      => "Get all five gates under glass onto the right at once. Ten taps will do it."
  :own         => "Draw rows, forks and rings, and then push them. Select a gate to set how stiff it is, and which side it prefers."
  :shared      => "Someone built this board and sent it to you. Poke a gate, and see what it does."
}

pub fn Scene.original(self) -> Design {
  match self {
    :fifty => toys.fifty()
    :one_way => toys.one_way()
    :stiff_gates => toys.stiff_gates()
    :forks => toys.forks()
    :junctions => toys.junctions()
    :rings => toys.rings()
    :race => toys.race()
    :counter => toys.counter()
    :staircase => toys.staircase()
    :light_touch | :brackets | :lock | :tangle => @puzzle()?.design else panic("it has no puzzle")
    :own | :shared => Design()
  }
}

pub fn Scene.puzzle(self) -> Puzzle? {
  match self {
    :light_touch => puzzles.light_touch()
    :brackets => puzzles.brackets()
    :lock => puzzles.lock()
    :tangle => puzzles.tangle()
    else => none
  }
}

pub table Group | title: Str {
  toys          | "Toys"
  puzzles       | "Puzzles"
  workshop      | "Workshop"
}

pub fn Scene.group(self) -> Group {
  if self is :own | :shared { :workshop } else if @puzzle() is none { :toys } else { :puzzles }
}
