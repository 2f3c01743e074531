// The board in its frame.
import ../rules/forces
import ../rules/parts { Gate, GateNumber, Spring, board_height, board_width }
import ../state/challenge
import ../state/gesture
import ../state/hand
import ../state/motion
import ../state/selection
import ../state/tools
import ../state/viewer
import ../state/workshop
import ./keys
import ./labels { Spot }
import ./overlays { Finger, LooseSpring }
import ./pieces { GatePicture, Glass, SpringPicture }
import ./shapes { Point }
import ./targets { reach_x, reach_y }

// The picture is wider than the board, to leave the frame room to slide.
const inset_x = 44
const inset_y = 20
const picture_width = board_width + 2 * inset_x
const picture_height = board_height + 2 * inset_y

// Slack springs only need their numbers where they aren't all alike.
live has_mixed_springs =
  Set.of(viewer.machine.design.springs.map(spring => spring.strength)).size > 1

live spots = labels.place(viewer.machine)

live invites_first_poke =
  workshop.scene == :fifty and not viewer.is_past and viewer.machine.history.snaps.is_empty()

// The event gives pixels on the screen, and the picture may be drawn at any size.
fn position_of(event: PointerEvent) -> Point {
  scale = picture_width / event.width
  Point { x: event.x * scale - inset_x, y: event.y * scale - inset_y }
}

// A tap may wander by a few pixels of the screen, however small the board is drawn.
fn slop_of(event: PointerEvent) -> F64 {
  (if event.touch { 9.0 } else { 5.0 }) * picture_width / event.width
}

pub view Board() {
  <svg
    class="board tool-{tools.tool.name}"
    class.past={viewer.is_past}
    class.bolted={not challenge.is_frame_free}
    viewBox="{-inset_x} {-inset_y} {picture_width} {picture_height}"
    role="group"
    aria-label={if viewer.is_past { "The board, in the past" } else { "The board" }}
    on.pointerdown={
      if event.button == 0 { gesture.begin(event.id, position_of(event), slop_of(event)) }
    }
    on.pointermove={gesture.move(event.id, position_of(event))}
    on.pointerup={gesture.finish(event.id)}
    on.pointercancel={gesture.interrupt(event.id)}
    on.mouseup={keys.end_click()}
  >
    <g class="sliding" style.translate="{hand.frame_push}px">
      <Frame/>
      <Spotlight/>
      for i, spring in viewer.machine.design.springs key spring.ends {
        <BoardSpring spring={spring} spot={@spots[i]}/>
      }
      for number, gate in viewer.machine.design.gates { <BoardGate number={number} gate={gate}/> }
      <Finger/>
      <LooseSpring/>
      if viewer.machine.design.gates.is_empty() and tools.tool == :draw {
        <text class="invitation" x={board_width / 2} y={board_height / 2}>
          "Drag here to draw a row of gates"
        </text>
      }
    </g>
  </svg>
}

view Frame() {
  <defs>
    <linearGradient id="wood" x1="0" y1="0" x2="1" y2="1">
      <stop offset="0" stop-color="#b98550"/>
      <stop offset="0.5" stop-color="#8c5c33"/>
      <stop offset="1" stop-color="#a5713f"/>
    </linearGradient>
  </defs>
  <rect class="felt" width={board_width} height={board_height}/>
  <rect class="wood" x="-8" y="-8" width={board_width + 16} height={board_height + 16} rx="10"/>
  for x in [-8, board_width + 8] {
    for y in [-8, board_height + 8] { <circle class="screw" cx={x} cy={y} r="3.5"/> }
  }
}

// It marks the snap that's being looked at, from behind the springs and their numbers.
view Spotlight() {
  snap = viewer.entry else return
  place = viewer.machine.design.gates.get(snap.gate)?.place else return

  <rect
    class="spotlight"
    transform="translate({place.x} {place.y})"
    x="-32"
    y="-48"
    width="64"
    height="93"
    rx="12"
  />
}

view BoardGate(number: GateNumber, gate: Gate) {
  live side = viewer.machine.side(number)
  live is_covered = not challenge.can_reach(number)
  live goal = challenge.puzzle?.goal.get(number)
  live remarks = (if viewer.entry?.gate == number { ", just snapped" } else { "" })
    + (if @is_covered { ", under glass" } else { "" })
    + (if @goal is some(wanted) { ", wanted on the {wanted.name}" } else { "" })

  <g
    id="gate-{number}"
    class="gate"
    class.covered={@is_covered}
    class.first-end={tools.first_end == number}
    class.selected={selection.piece == :gate(number)}
    transform="translate({gate.place.x} {gate.place.y})"
    role="button"
    aria-label="Gate {number}, on the {@side.name}{@remarks}"
    tabindex={if number == keys.tab_stop { 0 } else { -1 }}
    on.mousedown={if event.button == 0 { keys.begin_click(number) }}
    on.focus={keys.take_focus(number)}
    on.blur={keys.lose_focus(number)}
    on.keydown={keys.press(number, event)}
    // A click that no pointer made comes from a screen reader.
    on.click={if event.click_count == 0 { keys.activate(number) }}
  >
    <rect
      class="reach"
      x={-reach_x}
      y={-reach_y}
      width={2.0 * reach_x}
      height={2.0 * reach_y}
      rx="12"
    />
    <GatePicture
      number={number}
      gate={gate}
      side={@side}
      bend={motion.bend_of(number)}
      glow={motion.glow_of(number)}
    />
    if @is_covered { <Glass/> }
    if number == 1 and @invites_first_poke { <circle class="beckon" cx={-shapes.bulge} r="13"/> }
    if @goal is some(wanted) {
      <circle
        class="goal"
        class.placed={wanted == @side}
        cx={
          (if wanted == @side { motion.bend_of(number) } else { F64(wanted.sign) }) * shapes.bulge
        }
        r="12.5"
      />
    }
  </g>
}

view BoardSpring(spring: Spring, spot: Spot) {
  (low, high) = viewer.machine.design.places_of(spring.ends) else return

  <g
    id="spring-{spring.ends.low}-{spring.ends.high}"
    class="spring"
    class.selected={selection.piece == :spring(spring.ends)}
  >
    <SpringPicture
      spring={spring}
      from={shapes.bead(low, motion.bend_of(spring.ends.low))}
      to={shapes.bead(high, motion.bend_of(spring.ends.high))}
      turns={shapes.turns_between(low, high)}
      is_strained={forces.is_strained(spring, viewer.machine.history.sides)}
      is_labeled={@has_mixed_springs}
      spot={spot}
    />
  </g>
}
