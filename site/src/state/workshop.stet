// Changes to the board's design. A change shows at once, but only becomes a step that can be undone
// when it's committed, so that a whole drag is one step.
import extra/undo
import widgets/toasts
import ../rules/design { Design, Refusal }
import ../rules/origins { Origins }
import ../rules/parts { GateNumber, Lean, Spring, Stiffness }
import ../rules/roster { Roster }
import ../scenes/scene { Scene }
import ./bench
import ./library
import ./selection
import ./viewer

// A slider's value shows at once, and is committed when the slider is let go. Every slider but the
// one for stiffness may stiffen a gate as a side effect.
data Preview { may_brace: Bool }

// A design and the gates that it had, so that Undo and Redo bring back the very gates that went.
// Its origins let Restore find those gates in the original.
pub data Version { design: Design, roster: Roster, origins: Origins = Origins() }

pub var scene = library.first_scene()
var version = Version { design: library.design_of(@scene), roster: Roster() }
pub var steps = undo.History<Version>.new(max_steps: 200)
var previewed: Preview? = none

pub live committed = @version.design
pub live is_previewing = @previewed is not none

pub fn load(opened: Scene) {
  @scene = opened
  @previewed = none
  bench.refit_by_place(library.design_of(opened))
  @version = shown_version()
  @steps.clear()
}

// Loads what another tab has saved, without forgetting which gates this one has moved or
// renumbered.
pub fn load_again() {
  (known, before) = (copy @version.origins, origins.of(bench.machine))
  load(@scene)
  @version.origins = origins.after_other_tab(known, before, origins.of(bench.machine))
}

// A gate that isn't `known` comes from where it stands.
fn shown_version(known: Origins = Origins()) -> Version {
  Version {
    design: bench.machine.design,
    roster: bench.machine.history.roster,
    origins: origins.kept_for(known, origins.of(bench.machine)),
  }
}

// Shows a change on top of any that haven't been committed. If it fails, none of it is kept.
pub fn change<R: Owned, E>(make_change: fn(edit Design) -> R fails E) -> R fails E {
  var draft = copy bench.machine.design
  answer = make_change(edit draft)
  bench.refit(draft)
  answer
}

pub fn revert() {
  @previewed = none
  bench.refit(@version.design, known: @version.roster)
}

pub fn explain(refusal: Refusal) { toasts.show(refusal.reason, kind: :warning) }

pub fn commit() {
  @previewed = none
  if bench.machine.design == @committed { return }
  @steps.record(@version)
  @version = shown_version(known: @version.origins)
  library.keep(@scene, @committed)
}

pub fn restore_original() {
  original = library.original(@scene)
  known = origins.recognize(original, @version.origins, origins.of(bench.machine))
  selection.keep_through(() => bench.refit(original, known: known))
  commit()
  @version = shown_version()
}

// Commits a change that may have stiffened gates as a side effect, and says so if it did.
pub fn commit_bracing() {
  var stiffened = List<Text>()
  for number, gate in bench.machine.design.gates {
    if gate.stiffness > (@committed.gates.get(number)?.stiffness else gate.stiffness) {
      stiffened.push("{number}")
    }
  }

  if stiffened.size == 1 {
    toasts.show("Gate {stiffened[0]} was stiffened to carry its springs.")
  }

  if stiffened.size > 1 {
    toasts.show("Gates {stiffened.join(" and ")} were stiffened to carry their springs.")
  }

  commit()
}

pub fn undo_step() {
  if not viewer.allows_change() { return }
  commit()
  if @steps.undo(edit @version) { show_and_keep() }
}

pub fn redo_step() {
  if not viewer.allows_change() { return }
  commit()
  if @steps.redo(edit @version) { show_and_keep() }
}

fn show_and_keep() {
  selection.keep_through(() => revert())
  library.keep(@scene, @committed)
}

// Each preview starts from the committed design, so a slider that passes through a value which
// stiffens a gate leaves no trace of that.
fn preview(may_brace: Bool, change: fn(edit Design) fails Refusal) {
  claim before bench.refit(_, _) { viewer.is_now returned true }

  if not viewer.allows_change() { return }
  var draft = copy @committed
  change(edit draft)
  bench.refit(draft)
  @previewed = Preview { may_brace }
}

pub fn commit_preview() {
  pending = @previewed else return
  if pending.may_brace { commit_bracing() } else { commit() }
}

// A slider goes when its piece is no longer selected, and then never says that it was let go.
task commit_abandoned_preview {
  restart on selection.piece

  commit_preview()
}

pub fn preview_tuning(number: GateNumber, stiffness: Stiffness? = none, lean: Lean? = none) {
  gate = @committed.gates.get(number) else return
  preview(
    may_brace: stiffness is none,
    (edit draft) => draft.tune_gate(number, stiffness else gate.stiffness, lean else gate.lean),
  ) catch refusal {
    explain(refusal)
  }
}

// The spring ends up weaker than this if one of its gates can't carry so much.
pub fn preview_spring(spring: Spring) {
  before = @committed.spring(spring.ends) else return
  strength = min(spring.strength, before.strength + @committed.spare_load(spring.ends))
  bearable = Spring { ..spring, strength }
  preview(may_brace: true, (edit draft) => draft.join(bearable)) catch refusal { explain(refusal) }
}

pub fn remove_selection() {
  if not viewer.allows_change() { return }
  piece = selection.piece else return
  change((edit draft) => match piece {
    :gate(number) => draft.remove_gate(number)
    :spring(ends) => draft.cut(ends)
  })

  selection.set(none)
  commit()
}

pub fn number_from_selection() {
  if not viewer.allows_change() { return }
  some(:gate(first)) = selection.piece else return
  commit_preview()
  changed = bench.number_from(first)
  if changed == 0 { return toasts.show("No number changed.") }

  selection.set(:gate(1))
  commit()
  toasts.show("{changed.with_noun("gate was", "gates were")} renumbered.")
}
