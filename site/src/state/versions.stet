// The design as it was last committed, and the earlier and later ones that Undo and Redo go to.
import extra/undo
import ../rules/design { Design }
import ../rules/origins { Origins }
import ../rules/roster { Roster }
import ./bench
import ./library

// A design and the gates that it had, so that Undo and Redo bring back the very gates that went.
// Its origins let Restore find those gates in the original.
pub data Version { design: Design, roster: Roster = Roster(), origins: Origins = Origins() }

pub var current = Version { design: library.design_of(library.first_scene()) }
pub var steps = undo.History<Version>.new(max_steps: 200)

// Makes what's on the bench the only version.
pub fn begin(came_from: Origins) {
  @current = on_bench(came_from)
  @steps.clear()
}

// Makes what's on the bench the current version. That's only a step for Undo if the design has
// changed, and this returns whether it has.
pub fn add(came_from: Origins) -> Bool {
  is_step = bench.machine.design != @current.design
  if is_step { @steps.record(@current) }
  @current = on_bench(came_from)
  is_step
}

fn on_bench(came_from: Origins) -> Version {
  Version { design: bench.machine.design, roster: bench.machine.history.roster, origins: came_from }
}

// These return false if there's no step to take.
pub fn step_back() -> Bool { @steps.undo(edit @current) }
pub fn step_forward() -> Bool { @steps.redo(edit @current) }

pub fn show_current() { bench.refit(@current.design, known: @current.roster) }
