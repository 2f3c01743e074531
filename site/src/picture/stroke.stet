// Drawing a row. A stroke drops gates along its way, and joins each gate that it makes or passes
// over to the one before. So it forks if it starts on a gate, and closes a ring if it comes back to
// one.
import ../rules/design { Design, Refusal }
import ../rules/parts { Ends, Gate, GateNumber, Place, Spring }
import ./shapes { Point }
import ./targets { nearest_place }

// Gates are taller than they're wide, so they're dropped further apart going down.
const gap_x = 72.0
const gap_y = 92.0

// A stroke has to pass this close to a gate to join it on its way.
const catch_radius = 26.0

// A quick stroke is followed in steps this long, so that it skips nothing.
const step = 2.0

pub type Stroke {
  tip: Point,
  pub readonly last: GateNumber? = none,
  pub readonly problem: Refusal? = none,
}

pub fn Stroke.begin(edit design: Design, point: Point) -> Stroke {
  var stroke = Stroke { tip: point, last: targets.gate_at(design, point) }
  if stroke.last is none { stroke.drop_gate(edit design, nearest_place(point)) }
  stroke
}

pub fn Stroke.extend(edit self, edit design: Design, to: Point) {
  way = to - @tip
  steps = (way.length() / step).ceil().to_int_clamped(1, 1000)
  for i in 1..=steps {
    @visit(edit design, nearest_place(@tip + way * (F64(i) / F64(steps))))
  }

  @tip = to
}

// Like its start, a stroke's end can be on any part of a gate.
pub fn Stroke.finish(edit self, edit design: Design) {
  if targets.gate_at(design, @tip) is some(number) { @reach(edit design, number) }
}

fn Stroke.visit(edit self, edit design: Design, place: Place) {
  for number, gate in copy design.gates {
    if (Point.at(gate.place) - Point.at(place)).length() < catch_radius {
      return @reach(edit design, number)
    }
  }

  if @is_far_enough(design, place) and design.has_room(place) { @drop_gate(edit design, place) }
}

fn Stroke.is_far_enough(self, design: Design, place: Place) -> Bool {
  last = @last else return true
  from = design.gates.get(last)?.place else return true
  (F64(place.x - from.x) / gap_x).hypot(F64(place.y - from.y) / gap_y) >= 1.0
}

fn Stroke.drop_gate(edit self, edit design: Design, place: Place) {
  number = design.add_gate(Gate { place }) catch refusal {
    @problem = refusal
    return
  }

  @reach(edit design, number)
}

fn Stroke.reach(edit self, edit design: Design, number: GateNumber) {
  previous = replace(edit @last, number) else return
  ends = Ends.between(previous, number) else return
  if design.spring(ends) is none {
    design.join(Spring { ends }) catch refusal { @problem = refusal }
  }
}

// The free place that's nearest to where a row would go on from `from`.
pub fn place_after(design: Design, from: Point) -> Place? {
  var places = List<Place>()
  for down in -5..=5 {
    for across in -10..=10 {
      places.push(nearest_place(from + Point { x: gap_x * F64(across), y: gap_y * F64(down) }))
    }
  }

  wanted = from + Point { x: gap_x / 2.0, y: 1.0 }
  places
    .filter(place => design.has_room(place))
    .min_by(place => (Point.at(place) - wanted).length())
}
