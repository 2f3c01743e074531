// Which board is open.
import ../scenes/scene { Scene }
import ./bench
import ./gesture
import ./hand
import ./motion
import ./tools
import ./workshop

pub var scene = Scene.fifty

pub fn open(chosen: Scene) {
  gesture.cancel()
  @scene = chosen
  workshop.load(chosen.original())
  tools.pick(if bench.machine.design.gates.is_empty() { :draw } else { :push })
  start_over()
}

// Puts every gate back on the left, with an empty history.
pub fn start_over() {
  gesture.cancel()
  hand.stop()
  bench.start_over()
  motion.stop()
}

pub fn pick_tool(tool: tools.Tool) {
  gesture.cancel()
  tools.pick(tool)
}

pub fn undo() {
  gesture.cancel()
  workshop.undo_step()
}

pub fn redo() {
  gesture.cancel()
  workshop.redo_step()
}
