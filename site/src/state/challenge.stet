// What the open puzzle allows, and whether it has been solved. Other boards allow everything.
import ../rules/parts { GateNumber }
import ./bench
import ./library
import ./workshop

pub live puzzle = workshop.scene.puzzle()
pub live is_fixed = @puzzle is not none
pub live is_frame_free = @puzzle?.is_frame_free else true
pub live is_solved = @puzzle?.is_solved_by(bench.machine) else false

pub fn can_reach(number: GateNumber) -> Bool { @puzzle?.keys.has(number) else true }
pub fn can_pull() -> Bool { @is_frame_free }

task remember_solution {
  run while @is_solved

  library.mark_solved(workshop.scene)
}
