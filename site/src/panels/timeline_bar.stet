// The timeline under the board, from snap 0 to now.
import icons { Icon }
import ../state/bench
import ../state/timeline { Step }
import ../state/viewer
import ./slider { Slider }

pub view TimelineBar() {
  live reading = match viewer.snap {
    some(snap) => "Snap {snap.with_commas()} of {timeline.newest.with_commas()}"
    none => "Now"
  }

  // It takes the focus from a button that goes.
  <section class="timeline" class.past={viewer.is_past} aria-label="Looking back" tabindex="-1">
    <div class="track">
      <Stops/>
      <Slider
        class="slider"
        aria-label="Timeline"
        aria-valuetext={if timeline.is_at_stop { "{@reading}, a stop" } else { @reading }}
        disabled={timeline.newest == 0}
        min="0"
        max={timeline.newest + 1}
        setting={timeline.position}
        on.slide={timeline.go_to(value)}
      />
    </div>
    <div class="steps">
      for step in Step.all { <StepButton step={step}/> }
    </div>
    <div class="actions"><ReplayButton/><TakeBackButton/></div>
    <p class="where" role="status">
      <b>{@reading}</b>
      if viewer.is_past { <span class="sr-only">" (the past)"</span> }
    </p>
    if viewer.is_past {
      <p class="note">"The past can't be pushed or edited."</p>
      if timeline.is_at_stop { <PlayOnButton/> }
      <button class="primary small now" on.click={timeline.back_to_now()}>"Back to now"</button>
    } else {
      <p class="note">"Drag the timeline to look back."</p>
    }
  </section>
}

// There may be thousands, so they're all one path.
view Stops() {
  live marks = bench.machine.stops.map(stop => "M {stop} 0 v 1").join(" ")

  <svg viewBox="0 0 {timeline.newest + 1} 1" preserveAspectRatio="none" aria-hidden="true">
    <path class="stops" d={@marks}/>
  </svg>
}

view ReplayButton() {
  <button
    class="small replay"
    disabled={timeline.newest == 0}
    on.click={timeline.replay_or_pause()}
  >
    if viewer.is_replaying {
      <Icon name={icons.pause}/>"Pause"
    } else {
      <Icon name={icons.play}/>"Replay"
    }
  </button>
}

view TakeBackButton() {
  <button
    class="small"
    disabled={timeline.newest == 0 or viewer.is_past}
    on.click={timeline.take_back()}
  >
    "Take back"
  </button>
}

view PlayOnButton() {
  <button class="small play-on" on.click={timeline.play_on()}>
    "Play on from here "
    <small>"drops {(timeline.newest - timeline.position).with_noun("snap")}"</small>
  </button>
}

view StepButton(step: Step) {
  live can_go = if step is :stop_back | :back {
    timeline.newest > 0 and timeline.position > 0
  } else {
    viewer.is_past
  }

  <button
    class="ghost small icon"
    aria-label={step.label}
    // One of the page's own tooltips would use up the Escape that's meant to return to now.
    title={step.label}
    disabled={not @can_go}
    on.click={timeline.move_by(step)}
  >
    match step {
      :stop_back => <Icon name={icons.chevron_first}/>
      :back => <Icon name={icons.chevron_left}/>
      :on => <Icon name={icons.chevron_right}/>
      :stop_on => <Icon name={icons.chevron_last}/>
    }
  </button>
}
