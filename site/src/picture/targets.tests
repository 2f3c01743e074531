import ../scenes/scene { Scene }

// Every gate is on the left, where its bead is 17 from its place.
fn beads_of(design: Design, ends: Ends) -> (Point, Point) {
  (low, high) = design.places_of(ends) else panic("the spring dangles")
  (Point { x: F64(low.x - 17), y: F64(low.y) }, Point { x: F64(high.x - 17), y: F64(high.y) })
}

test "on every board, a point on a spring finds a spring that runs through that point" {
  design = Scene.all[each(0..Scene.all.size)].original()
  machine = Machine(design)
  for spring in design.springs {
    (from, to) = beads_of(design, spring.ends)
    var is_reachable = false
    for percent in 0..=100 {
      point = from + (to - from) * (F64(percent) / 100.0)
      found = spring_at(machine, point) else continue
      (a, b) = beads_of(design, found)
      detour = (point - a).length() + (point - b).length() - (a - b).length()
      expect detour < 0.001
      if found == spring.ends { is_reachable = true }
    }

    expect is_reachable
  }
}
