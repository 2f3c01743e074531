// Restore the original, and Clear the board.
import ../rules/origins
import ./bench
import ./library
import ./selection
import ./versions
import ./workshop

// The gates stay the same ones, so that Undo finds each with its own side and snaps.
pub fn restore_original() {
  original = library.original(workshop.scene)
  known = origins.recognize(original, versions.current.origins, origins.of(bench.machine))
  selection.keep_through(() => bench.refit(original, known: known))

  // From here on, every gate comes from where the original has it.
  workshop.commit_with(origins.of(bench.machine))
}
