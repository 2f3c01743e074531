// The browser's slider, made to wait for what a finger means. By itself it jumps to a finger as
// that lands, and may go on following it while the page scrolls.

// Where a finger landed, and the value that's been held back since.
data Touch { x: F64, y: F64, stops_glide: Bool, asked: Int? = none }

// A finger is undecided until it goes sideways or lifts, or the browser takes it for a scroll.
type Press = undecided(Touch) | sliding | scrolling

// A browser has made up its mind whether to scroll by the time a finger has gone this many pixels.
const slop = 16.0

// After a swipe the page may glide on, and a finger that lands to stop it isn't a tap.
var is_gliding = false

task watch_for_glides {
  loop {
    await Window.wait_for(["pointercancel"])
    await Window.wait_for(["scroll"])
    @is_gliding = true

    // Not every browser says when a scroll has ended.
    await Window.wait_for(["scrollend", "pointerup"])
    @is_gliding = false
  }
}

// `on.slide` hears each new value, and then `on.step` does too if no pointer is down. `on.release`
// hears that a pointer has let go, unless it was only scrolling.
pub view Slider(setting: Int, on.slide: Int, on.step: Int, on.release, ...input) {
  var press: Press? = none

  fn begin(event: PointerEvent) {
    if event.button != 0 { return }
    if @press == :sliding { on.release() }
    @press = if event.touch or event.pen {
      :undecided(Touch { x: event.client_x, y: event.client_y, stops_glide: @is_gliding })
    } else {
      :sliding
    }
  }

  fn follow(event: PointerEvent) {
    some(:undecided(touch)) = @press else return
    (across, down) = ((event.client_x - touch.x).abs(), (event.client_y - touch.y).abs())
    if across >= slop and across > down { @press = :sliding }
  }

  fn ask(wanted: Int) {
    match @press {
      some(:undecided(touch)) => @press = :undecided(Touch { ..touch, asked: wanted })
      some(:scrolling) => return
      some(:sliding) => on.slide(wanted)
      none => {
        on.slide(wanted)
        on.step(wanted)
      }
    }
  }

  fn lift() {
    if @press.take() is some(:undecided(touch)) {
      if touch.stops_glide { return }
      if touch.asked is some(tapped) { on.slide(tapped) }
    }

    on.release()
  }

  fn interrupt() {
    if @press is some(:undecided(_)) { @press = :scrolling }
    if @press == :sliding { lift() }
  }

  <input
    ...
    type="range"
    value={setting}
    on.input={ask(value)}
    on.pointerdown={begin(event)}
    on.pointermove={follow(event)}
    on.pointerup={lift()}
    on.pointercancel={interrupt()}
    // Only these tell when a finger that's scrolling has lifted.
    on.touchend={@press = none}
    on.touchcancel={@press = none}
  />
}
