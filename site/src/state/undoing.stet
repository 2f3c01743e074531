// Undo and Redo.
import ./selection
import ./versions
import ./viewer
import ./workshop

pub fn undo() {
  if not viewer.allows_change() { return }
  workshop.commit()
  if versions.step_back() { show_and_save() }
}

pub fn redo() {
  if not viewer.allows_change() { return }
  workshop.commit()
  if versions.step_forward() { show_and_save() }
}

fn show_and_save() {
  selection.keep_through(() => versions.show_current())
  workshop.save()
}
