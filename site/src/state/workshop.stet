// The open board, and changes to its design. A change shows at once, but is only saved and made a
// step for Undo when it's committed, so that a whole drag is one step.
import widgets/toasts
import ../rules/design { Design, Refusal }
import ../rules/origins { Origins }
import ../scenes/scene { Scene }
import ./bench
import ./library
import ./versions

// A slider's change that's yet to be committed. Every slider but the one for stiffness may stiffen
// a gate as a side effect.
pub data Preview { may_stiffen: Bool }

pub var scene = library.first_scene()
pub var preview: Preview? = none

pub live committed = versions.current.design

pub fn load(opened: Scene) {
  @scene = opened
  show_saved()
  versions.begin(origins.of(bench.machine))
}

// Loads what another tab has saved, without forgetting which gates this one has moved or
// renumbered.
pub fn load_again() {
  before = origins.of(bench.machine)
  show_saved()
  after = origins.of(bench.machine)
  versions.begin(origins.after_other_tab(versions.current.origins, before, after))
}

fn show_saved() {
  @preview = none
  bench.refit_by_place(library.design_of(@scene))
}

// Shows a change on top of any that haven't been committed. If it fails, none of it is kept.
pub fn change<R: Owned, E>(make_change: fn(edit Design) -> R fails E) -> R fails E {
  var draft = copy bench.machine.design
  answer = make_change(edit draft)
  bench.refit(draft)
  answer
}

// Shows a slider's change in place of any that haven't been committed.
pub fn show_preview(draft: Design, pending: Preview) {
  bench.refit(draft)
  @preview = pending
}

pub fn explain(refusal: Refusal) { toasts.show(refusal.reason, kind: :warning) }

pub fn discard_changes() {
  @preview = none
  versions.show_current()
}

pub fn commit() {
  commit_with(origins.kept_for(versions.current.origins, origins.of(bench.machine)))
}

// Commits with this record of where the gates came from.
pub fn commit_with(came_from: Origins) {
  @preview = none
  if versions.add(came_from) { save() }
}

pub fn save() { library.save(@scene, @committed) }
