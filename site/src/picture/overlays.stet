// What's drawn over the board while a gesture lasts.
import ../state/gesture
import ../state/motion
import ../state/viewer
import ./shapes

// An arrow behind the bead, which grows with the finger's push.
pub view Finger() {
  :on_gate(number, push) = viewer.machine.hand else return
  place = viewer.machine.design.gates.get(number)?.place else return

  if push == 0 { return }

  bead = shapes.bead(place, motion.bend_of(number))
  (way, tail) = (if push > 0 { 1 } else { -1 }, 34 + push.abs())

  <g class="finger" transform="translate({bead.x} {bead.y})">
    <path transform="scale({way} 1)" d="M -10 0 L -21 -12 V -8 H {-tail} V 8 H -21 V 12 Z"/>
    <text x={-way * (tail + 19) / 2}>"{push.abs()}"</text>
  </g>
}

// The spring that the Join tool is dragging from a gate to the pointer.
pub view LooseSpring() {
  drag = gesture.current else return
  :join(number) = drag.grip else return

  if not drag.has_moved { return }

  place = viewer.machine.design.gates.get(number)?.place else return

  <path
    class="loose-spring"
    d={shapes.coil(shapes.bead(place, motion.bend_of(number)), drag.tip, 14)}
  />
}
