// How a puzzle is going. It takes the place of the tools, since a puzzle can't be rebuilt.
import ../scenes/puzzles { Puzzle }
import ../scenes/scene { Scene }
import ../state/bench
import ../state/challenge
import ../state/library
import ../state/session
import ../state/viewer

pub view PuzzleBar(puzzle: Puzzle) {
  live shows_solved = challenge.is_solved and not viewer.is_past

  <div class="puzzle-bar" class.solved={@shows_solved}>
    <p role="status">
      if @shows_solved {
        <b>"Solved in {bench.machine.history.snaps.size.with_noun("snap", "snaps")}!"</b>
      } else {
        "Leave a bead in each green ring. {puzzle.count_placed(viewer.machine)} of {puzzle.goal.size} in place."
      }
    </p>
    if @shows_solved { <NextButton/> }
  </div>
}

view NextButton() {
  live unsolved = Scene.all.first_where(it => it.group() == :puzzles and not library.has_solved(it))

  <button class="primary small" on.click={session.choose(@unsolved else :own)}>
    if @unsolved is none { "Build your own" } else { "Next puzzle" }
  </button>
}
