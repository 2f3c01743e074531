// The browser's slider, made to wait for what a finger means. By itself it jumps to a finger as
// that lands, and may go on following it while the page scrolls.

// A finger is undecided until it has gone sideways, or has lifted, or the browser has taken it for
// a scroll. `asked` is the value that's been held back meanwhile.
type Press = undecided(x: F64, y: F64, asked: Int?) | sliding | scrolling

// A browser has made up its mind whether to scroll by the time a finger has gone this many pixels.
const slop = 16.0

// `on.release` hears that a pointer has let go, unless it was only scrolling.
pub view Slider(setting: Int, on.slide: Int, on.release, ...input) {
  var press: Press? = none

  fn begin(event: PointerEvent) {
    if event.button != 0 { return }
    if @press == :sliding { on.release() }
    @press = if event.touch or event.pen {
      :undecided(event.client_x, event.client_y, none)
    } else {
      :sliding
    }
  }

  fn follow(event: PointerEvent) {
    some(:undecided(x, y, _)) = @press else return
    (across, down) = ((event.client_x - x).abs(), (event.client_y - y).abs())
    if across >= slop and across > down { @press = :sliding }
  }

  fn ask(wanted: Int) {
    match @press {
      some(:undecided(x, y, _)) => @press = :undecided(x, y, wanted)
      some(:scrolling) => return
      some(:sliding) | none => on.slide(wanted)
    }
  }

  fn lift() {
    if @press.take() is some(:undecided(_, _, some(tapped))) { on.slide(tapped) }
    on.release()
  }

  fn interrupt() {
    if @press == :sliding { lift() } else { @press = :scrolling }
  }

  <input
    ...
    type="range"
    value={setting}
    on.input={ask(value)}
    on.pointerdown={begin(event)}
    on.pointermove={follow(event)}
    on.pointerup={lift()}
    on.pointercancel={interrupt()}
    // Only these tell when a finger that's scrolling has lifted.
    on.touchend={@press = none}
    on.touchcancel={@press = none}
  />
}
