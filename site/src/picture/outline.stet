// The sizes of a gate's parts, measured from its place. Its drawing, what the pointer finds and
// where the springs' numbers go all follow these. Its strip is in shapes.stet.
import ./shapes { Point, half_height }

// A clamp is centered on its gate.
pub data Clamp { top: F64, width: F64, height: F64 }

pub fn Clamp.left(self) -> F64 { -@width / 2.0 }
pub fn Clamp.middle(self) -> F64 { @top + @height / 2.0 }
pub fn Clamp.bottom(self) -> F64 { @top + @height }

pub fn Clamp.has(self, offset: Point) -> Bool {
  offset.x.abs() <= @width / 2.0 and @top <= offset.y <= @bottom()
}

// The head has the gate's number, and the foot points to the side that it prefers.
pub const head = Clamp { top: -half_height - 13.0, width: 22.0, height: 14.0 }
pub const foot = Clamp { top: half_height - 1.0, width: 22.0, height: 10.0 }
pub const bead_radius = 8.5

// A phone's numbers are larger, and so are the parts that hold them.
pub const phone_head = Clamp { top: -half_height - 15.0, width: 24.0, height: 19.0 }
pub const phone_bead_radius = 12.0

// Presses and the springs' numbers go by the largest sizes, so that they're alike on any screen.
pub fn is_on_clamp(offset: Point) -> Bool { phone_head.has(offset) or foot.has(offset) }

// How far the clamps go from the gate's place, across and up or down.
pub const clamps_extent = Point {
  x: max(phone_head.width, foot.width) / 2.0,
  y: max(-phone_head.top, foot.bottom()),
}
