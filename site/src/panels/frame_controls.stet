// A handle that pulls the frame by an exact amount, and buttons that sweep it slowly.
import icons { Icon }
import ../rules/forces { max_push }
import ../rules/parts { Side }
import ../state/challenge
import ../state/gesture
import ../state/hand
import ../state/session
import ../state/viewer
import ./slider { Slider }

pub view FrameControls() {
  live is_locked = not challenge.is_frame_free or viewer.is_past
  live toward: Side = if hand.frame_push < 0 { :left } else { :right }
  live reading = if not challenge.is_frame_free {
    "Frame bolted down"
  } else if viewer.machine.hand is not :on_frame(_) {
    "Frame let go"
  } else if hand.frame_push == 0 {
    "Frame held at 0"
  } else {
    "Frame pulled {@toward.name} by {hand.frame_push.abs()}"
  }

  <div class="frame-controls">
    <button disabled={@is_locked} on.click={session.sweep(:left)}>
      <Icon name={icons.chevrons_left}/>"Sweep left"
    </button>
    <div class="handle">
      <Slider
        class="slider"
        aria-label="Pull the frame"
        aria-valuetext={@reading}
        disabled={@is_locked}
        min={-max_push}
        max={max_push}
        setting={hand.frame_push}
        on.slide={hand.pull_frame(value)}
        on.step={hand.after_key(value, is_pointer_down: gesture.current is not none)}
        on.release={hand.let_go()}
        on.keydown.enter={hand.let_go()}
        on.blur={hand.let_go()}
      />
      <div class="readings">
        <span class="on-left">"{viewer.machine.count_on(:left)} left"</span>
        <span class="reading">{@reading}</span>
        <span class="on-right">"{viewer.machine.count_on(:right)} right"</span>
      </div>
    </div>
    <button disabled={@is_locked} on.click={session.sweep(:right)}>
      "Sweep right"<Icon name={icons.chevrons_right}/>
    </button>
  </div>
}
