// The drawings of one gate and one spring.
import ../rules/parts { Gate, GateNumber, Side, Spring }
import ./labels { Spot }
import ./outline { foot, head, phone_head }
import ./shapes { Point, bulge }

// The bead has the threshold that stands between the gate and its other side. On a phone,
// pieces.css gives the head and the bead their larger sizes.
pub view GatePicture(number: GateNumber, gate: Gate, side: Side, bend: F64, glow: F64) {
  live chevron = if gate.lean > 0 { "›" } else { "‹" }

  <g class="gate-picture side-{side.name}">
    if glow > 0.0 {
      <circle
        class="glow"
        cx={12 * side.sign}
        r={42.0 - 26.0 * glow * glow}
        fill-opacity={0.2 * glow}
        stroke-opacity={0.8 * glow}
      />
    }
    <path class="ghost" d={shapes.strip(F64(-side.sign))}/>
    <path class="strip" d={shapes.strip(bend)} stroke-width={2.4 + F64(gate.stiffness) * 0.55}/>
    <rect
      class="clamp head"
      x={head.left()}
      y={head.top}
      width={head.width}
      height={head.height}
      rx="3"
      style.--phone-x="{phone_head.left()}px"
      style.--phone-y="{phone_head.top}px"
      style.--phone-width="{phone_head.width}px"
      style.--phone-height="{phone_head.height}px"
    />
    <rect
      class="clamp"
      x={foot.left()}
      y={foot.top}
      width={foot.width}
      height={foot.height}
      rx="3"
    />
    <text class="gate-number" y={head.middle() + 0.5}>"{number}"</text>
    <text class="lean" y={foot.middle() - 1.0}>{@chevron.repeat((gate.lean.abs() + 3) / 4)}</text>
    <g class="bead" transform="translate({(bend * bulge).round_to(1)} 0)">
      <circle r={outline.bead_radius} style.--phone-r="{outline.phone_bead_radius}px"/>
      <text>"{gate.threshold_to(side.other())}"</text>
    </g>
  </g>
}

// A strained spring lights up, and always shows its strength.
pub view SpringPicture(
  spring: Spring,
  from: Point,
  to: Point,
  turns: Int,
  is_strained: Bool,
  is_labeled: Bool = false,
  spot: Spot = Spot {},
) {
  live middle = "translate({(from.x + to.x) / 2.0} {(from.y + to.y) / 2.0})"
  live label = spot.beside(from, to)

  <g class="spring-picture" class.crossed={spring.is_crossed} class.strained={is_strained}>
    <path
      class="coil"
      d={shapes.coil(from, to, turns)}
      stroke-width={0.8 + F64(spring.strength) * 0.22}
    />
    if spring.is_crossed {
      <g class="cross" transform={@middle}>
        <circle r="8"/>
        <path d="M -3.5 -3.5 L 3.5 3.5 M -3.5 3.5 L 3.5 -3.5"/>
      </g>
    }
    if is_strained or is_labeled {
      <text class="pull" x={@label.x} y={@label.y}>"{spring.strength}"</text>
    }
  </g>
}

pub view Glass() {
  <rect class="glass" x="-35" y="-48" width="70" height="93" rx="10"/>
  <path class="glint" d="M -29 -26 L -16 -42 M -29 -35 L -23 -42"/>
}
