// The commands that affect the whole page. Each first ends any gesture that it would cut across.
import widgets/toasts
import ../rules/parts { Side }
import ../scenes/scene { Scene }
import ./bench
import ./gesture
import ./hand
import ./library
import ./motion
import ./renumbering
import ./restoring
import ./selection
import ./tools { Tool }
import ./undoing
import ./viewer
import ./workshop

task greet {
  open(workshop.scene)
  if library.is_link_broken {
    toasts.show("The board in that link couldn't be read.", kind: :error)
  }
}

live damage = library.damage_to(workshop.scene)

task report_damage {
  restart on workshop.scene, @damage

  problem = @damage else return
  toasts.show("{problem} Editing will replace what was saved.", kind: :error, duration: 10s)
}

// What shows is what's saved, unless a gesture or a slider is in the middle of changing it.
tested claim bench.machine.design == workshop.committed
  or gesture.current is not none
  or workshop.preview is not none

live saved_design = library.design_of(workshop.scene)

// Undo's steps are dropped too, since they would erase the other tab's work.
task follow_other_tabs {
  restart on @saved_design

  if @saved_design == workshop.committed { return }
  interrupt()
  workshop.load_again()
  if viewer.is_now() { selection.set(none) }
}

pub fn interrupt() {
  gesture.cancel()
  tools.set_first_end(none)
}

fn open(scene: Scene) {
  interrupt()
  workshop.load(scene)
  selection.set(none)
  tools.pick(if bench.machine.design.gates.is_empty() { :draw } else { :push })
  start_over()
}

pub fn choose(scene: Scene) {
  if scene != workshop.scene { open(scene) }
  library.remember(scene)
}

// Puts every gate back on the left, with an empty history.
pub fn start_over() {
  interrupt()
  hand.stop()
  viewer.show(none)
  bench.start_over()
  motion.stop()
}

pub fn drop_everything() {
  interrupt()
  hand.stop()
  selection.set(none)
}

pub fn sweep(side: Side) {
  interrupt()
  hand.sweep(side)
}

pub fn remove_selection() {
  interrupt()
  tools.remove_selection()
}

pub fn number_from_selection() {
  interrupt()
  renumbering.number_from_selection()
}

pub fn pick_tool(tool: Tool) {
  interrupt()
  tools.pick(tool)
}

pub fn undo() {
  interrupt()
  undoing.undo()
}

pub fn redo() {
  interrupt()
  undoing.redo()
}

pub fn restore() {
  interrupt()
  restoring.restore_original()
  start_over()
}

pub action share() {
  skip if running

  if await Clipboard.write(library.link_to(workshop.committed)) {
    toasts.show("A link to this board has been copied.", kind: :success)
  } else {
    toasts.show("This browser wouldn't copy the link.", kind: :error)
  }
}
