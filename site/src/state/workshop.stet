// Changes to the board's design. A change shows at once, but only becomes a step that can be undone
// when it's committed, so that a whole drag is one step.
import extra/undo
import widgets/toasts
import ../rules/design { Design, Refusal }
import ../rules/origins { Origins }
import ../rules/roster { Roster }
import ../scenes/scene { Scene }
import ./bench
import ./library
import ./selection
import ./viewer

// A slider's change that's yet to be committed. Every slider but the one for stiffness may stiffen
// a gate as a side effect.
pub data Preview { may_stiffen: Bool }

// A design and the gates that it had, so that Undo and Redo bring back the very gates that went.
// Its origins let Restore find those gates in the original.
pub data Version { design: Design, roster: Roster, origins: Origins = Origins() }

pub var scene = library.first_scene()
var version = Version { design: library.design_of(@scene), roster: Roster() }
pub var steps = undo.History<Version>.new(max_steps: 200)
pub var preview: Preview? = none

pub live committed = @version.design

pub fn load(opened: Scene) {
  @scene = opened
  @preview = none
  bench.refit_by_place(library.design_of(opened))
  @version = shown_version()
  @steps.clear()
}

// Loads what another tab has saved, without forgetting which gates this one has moved or
// renumbered.
pub fn load_again() {
  (known, before) = (copy @version.origins, origins.of(bench.machine))
  load(@scene)
  @version.origins = origins.after_other_tab(known, before, origins.of(bench.machine))
}

// A gate that isn't `known` comes from where it stands.
fn shown_version(known: Origins = Origins()) -> Version {
  Version {
    design: bench.machine.design,
    roster: bench.machine.history.roster,
    origins: origins.kept_for(known, origins.of(bench.machine)),
  }
}

// Shows a change on top of any that haven't been committed. If it fails, none of it is kept.
pub fn change<R: Owned, E>(make_change: fn(edit Design) -> R fails E) -> R fails E {
  var draft = copy bench.machine.design
  answer = make_change(edit draft)
  bench.refit(draft)
  answer
}

// Shows a slider's change in place of any that haven't been committed.
pub fn show_preview(draft: Design, pending: Preview) {
  bench.refit(draft)
  @preview = pending
}

pub fn revert() {
  @preview = none
  bench.refit(@version.design, known: @version.roster)
}

pub fn explain(refusal: Refusal) { toasts.show(refusal.reason, kind: :warning) }

pub fn commit() {
  @preview = none
  if bench.machine.design == @committed { return }
  @steps.record(@version)
  @version = shown_version(known: @version.origins)
  library.keep(@scene, @committed)
}

pub fn restore_original() {
  original = library.original(@scene)
  known = origins.recognize(original, @version.origins, origins.of(bench.machine))
  selection.keep_through(() => bench.refit(original, known: known))
  commit()
  @version = shown_version()
}

pub fn undo_step() {
  if not viewer.allows_change() { return }
  commit()
  if @steps.undo(edit @version) { show_and_keep() }
}

pub fn redo_step() {
  if not viewer.allows_change() { return }
  commit()
  if @steps.redo(edit @version) { show_and_keep() }
}

fn show_and_keep() {
  selection.keep_through(() => revert())
  library.keep(@scene, @committed)
}
