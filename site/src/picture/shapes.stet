// The outlines of strips and springs, as SVG paths.
import ../rules/parts { Place }

pub data Point { x: F64, y: F64 }
pub Point is vector

pub fn Point.at(place: Place) -> Point { Point { x: F64(place.x), y: F64(place.y) } }
pub fn Point.length(self) -> F64 { @x.hypot(@y) }

// A strip is clamped this far above and below its place, and bulges this far to each side.
pub const half_height = 29.0
pub const bulge = 17.0

// The bead is at the middle of a strip. `bend` runs from -1 on the left to 1 on the right.
pub fn bead(place: Place, bend: F64) -> Point {
  Point.at(place) + Point { x: bend * bulge, y: 0.0 }
}

// A real strip can't get shorter, so on its way through the middle it twists into an S.
pub fn strip(bend: F64) -> Text {
  middle = bend * bulge
  twist = 11.0 * max(1.0 - bend * bend, 0.0).sqrt()
  (end, near, far) = (half_height, 18.0, 24.0)
  "M 0 {-end} C 0 {-far} {round(middle + twist)} {-near} {round(middle)} 0"
    + " C {round(middle - twist)} {near} 0 {far} 0 {end}"
}

// A spring has the same number of turns however far it's stretched.
pub fn turns_between(a: Place, b: Place) -> Int {
  ((Point.at(a) - Point.at(b)).length() / 9.0).to_int_clamped(4, 60)
}

// A zigzag with a straight lead at each end.
pub fn coil(from: Point, to: Point, turns: Int) -> Text {
  (dx, dy) = (to.x - from.x, to.y - from.y)
  length = max(dx.hypot(dy), 1.0)
  lead = min(12.0 / length, 0.3)
  var path = "M {round(from.x)} {round(from.y)}"
  for turn in 0..=turns + 1 {
    along = lead + (1.0 - 2.0 * lead) * ((F64(turn) - 0.5) / F64(turns)).clamp(0.0, 1.0)
    sway = if turn == 0 or turn > turns { 0.0 } else if turn % 2 == 0 { 5.0 } else { -5.0 }
    x = from.x + dx * along - dy / length * sway
    y = from.y + dy * along + dx / length * sway
    path.add(" L {round(x)} {round(y)}")
  }

  path + " L {round(to.x)} {round(to.y)}"
}

// The point that's a fraction of the way along a line, and this far from it on its upper side.
pub fn beside(from: Point, to: Point, along: F64, distance: F64) -> Point {
  way = if from.x <= to.x { to - from } else { from - to }
  from + (to - from) * along + Point { x: way.y, y: -way.x } * (distance / max(way.length(), 1.0))
}

fn round(value: F64) -> F64 { value.round_to(1) }
