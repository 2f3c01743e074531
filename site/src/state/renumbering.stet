// Number from here, on the selected gate.
import widgets/toasts
import ./bench
import ./previews
import ./selection
import ./viewer
import ./workshop

pub fn number_from_selection() {
  if not viewer.allows_change() { return }
  some(:gate(first)) = selection.piece else return
  previews.commit()
  changed = bench.number_from(first)
  if changed == 0 { return toasts.show("No number changed.") }

  selection.set(:gate(1))
  workshop.commit()
  toasts.show("{changed.with_noun("gate was", "gates were")} renumbered.")
}
