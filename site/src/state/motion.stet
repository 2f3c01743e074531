// The strips' springy motion. It only follows the machine, and has no say in what snaps.
import ../rules/history { Snap }
import ../rules/parts { GateNumber, max_gates }
import ../rules/roster { Serial }
import ./bench
import ./viewer

// A bend runs from -1 on the left to 1 on the right. The glow is 1 as a strip goes through its
// middle, and then fades.
data Wobble { serial: Serial? = none, bend: F64 = -1.0, speed: F64 = 0.0, glow: F64 = 0.0 }

const pull = 1500.0
const drag = 24.0
const glow_ms = 450.0

// The simulation is only steady in steps this short.
const step_ms = 4.0

var wobbles = List.filled(max_gates + 1, Wobble {})

live targets = List.filled_by(max_gates + 1, i => target_of(i))
live is_still = @wobbles == @targets

// A gate that has just come onto the board is in its resting shape, whatever had its number before.
live shown = List.filled_by(max_gates + 1, i => {
  if @wobbles[i].serial == @targets[i].serial { @wobbles[i] } else { @targets[i] }
})

// Once the strips have stopped moving, each is plainly on its gate's side.
tested claim wobble.running or every number in 1..=max_gates {
  bend_of(number) * F64(viewer.machine.side(number).sign) >= 0.4
}

// Even while they move, a gate that has never snapped is drawn on the left, and doesn't glow.
tested claim every number, _ in viewer.machine.design.gates {
  (bend_of(number) < 0.0 and glow_of(number) == 0.0)
    or viewer.machine.history.snaps.any(snap => snap.serial == viewer.machine.serial_of(number))
}

pub fn bend_of(number: GateNumber) -> F64 { @shown[number].bend }
pub fn glow_of(number: GateNumber) -> F64 { @shown[number].glow }

// Puts each strip straight into its resting shape.
pub fn stop() { @wobbles = @targets }

// A replay may bring a gate onto the board with the very snap that it makes, which should be seen.
pub fn swing(snap: Snap) {
  if @wobbles[snap.gate].serial == snap.serial { return }
  @wobbles[snap.gate] = Wobble { serial: snap.serial, bend: F64(-snap.to.sign) }
}

fn target_of(index: Int) -> Wobble {
  number = GateNumber.of(index) else return Wobble {}
  Wobble { serial: viewer.machine.serial_of(number), bend: viewer.machine.resting_bend(number) }
}

fn Wobble.toward(self, target: F64, ms: F64) -> Wobble {
  var bend = @bend, speed = @speed
  steps = (ms / step_ms).ceil().to_int_clamped(1, 50)
  seconds = ms / 1000.0 / F64(steps)
  for _ in 0..steps {
    speed += (pull * (target - bend) - drag * speed) * seconds
    bend += speed * seconds
  }

  glow = if bend * @bend < 0.0 { 1.0 } else { max(@glow - ms / glow_ms, 0.0) }
  has_arrived = (target - bend).abs() < 0.01 and speed.abs() < 0.3
  if has_arrived { (bend, speed) = (target, 0.0) }
  Wobble { ..self, bend, speed, glow }
}

task wobble {
  run while not @is_still

  is_calm = Window.matches_media("(prefers-reduced-motion: reduce)")
  var last_frame = await Window.next_frame()
  loop {
    now = await Window.next_frame()
    ms = min(now - last_frame, 100.0) * (if bench.is_slow { 0.3 } else { 1.0 })
    last_frame = now
    @wobbles = List.filled_by(max_gates + 1, i => {
      if is_calm { @targets[i] } else { @shown[i].toward(@targets[i].bend, ms) }
    })
  }
}
