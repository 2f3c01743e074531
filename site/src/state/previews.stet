// The settings of a gate or a spring. A slider's value shows at once, and is committed when the
// slider is let go.
import ../rules/design { Design, Refusal }
import ../rules/parts { GateNumber, Lean, Spring, Stiffness }
import ./bench
import ./selection
import ./stiffening
import ./viewer
import ./workshop { Preview }

pub fn tune_gate(number: GateNumber, stiffness: Stiffness? = none, lean: Lean? = none) {
  gate = workshop.committed.gates.get(number) else return
  show(
    may_stiffen: stiffness is none,
    (edit draft) => draft.tune_gate(number, stiffness else gate.stiffness, lean else gate.lean),
  )
}

// The spring ends up weaker than this if one of its gates can't carry so much.
pub fn tune_spring(spring: Spring) {
  before = workshop.committed.spring(spring.ends) else return
  strength = min(spring.strength, before.strength + workshop.committed.spare_load(spring.ends))
  show(may_stiffen: true, (edit draft) => draft.join(Spring { ..spring, strength }))
}

// Each preview starts from the committed design, so a slider that passes through a value which
// stiffens a gate leaves no trace of that.
fn show(may_stiffen: Bool, change: fn(edit Design) fails Refusal) {
  claim before bench.refit(_, _) { viewer.is_now returned true }

  if not viewer.allows_change() { return }
  var draft = copy workshop.committed
  change(edit draft) catch refusal { return workshop.explain(refusal) }
  workshop.show_preview(draft, Preview { may_stiffen })
}

pub fn commit() {
  pending = workshop.preview else return
  if pending.may_stiffen { stiffening.report_and_commit() } else { workshop.commit() }
}

// A slider goes when its piece is no longer selected, and then never says that it was let go.
task commit_abandoned_preview {
  restart on selection.piece

  commit()
}
