// What's pushing on the selected gate, and the settings of that gate or spring.
import icons { Icon }
import ../rules/design { least_stiffness, load }
import ../rules/forces { Forces, is_strained }
import ../rules/parts { Gate, GateNumber, Lean, Spring, max_lean, max_stiffness, max_strength }
import ../state/challenge
import ../state/previews
import ../state/selection
import ../state/session
import ../state/viewer
import ./legend { Legend }
import ./slider { Slider }

live is_locked = challenge.is_fixed or viewer.is_past

pub view Inspector() {
  <section
    class="panel inspector"
    aria-label="The selected piece"
    // This comes from any of its controls. A touch may end with none, so the sliders commit too.
    on.change={previews.commit()}
  >
    match selection.piece {
      some(:gate(number)) => {
        gate = viewer.machine.design.gates.get(number) else return

        // The panel outlasts a change of number, so its button keeps the focus.
        <GateDetails key={viewer.machine.serial_of(number)} number={number} gate={gate}/>
      }
      some(:spring(ends)) => {
        spring = viewer.machine.design.spring(ends) else return
        <SpringDetails key={ends} spring={spring}/>
      }
      none => <Legend/>
    }
  </section>
}

view Heading(title: Str) {
  <header>
    <h2>{title}</h2>
    <button class="ghost small" disabled={@is_locked} on.click={session.remove_selection()}>
      <Icon name={icons.trash_2}/>"Remove"
    </button>
    <button
      class="ghost small icon"
      aria-label="How it works"
      data-tip="How it works"
      on.click={selection.set(none)}
    >
      <Icon name={icons.info}/>
    </button>
  </header>
}

// A slider between its label and its value, which is a number unless it has a `wording`.
view Setting(label: Str, min: Int, max: Int, setting: Int, wording: Text? = none, on.slide: Int) {
  <div class="setting">
    <span>{label}</span>
    <Slider
      class="slider"
      disabled={@is_locked}
      aria-label={label}
      aria-valuetext={wording}
      min={min}
      max={max}
      setting={setting}
      on.slide={on.slide(value)}
      on.release={previews.commit()}
    />
    <output>{wording else "{setting}"}</output>
  </div>
}

fn preference(lean: Lean) -> Text {
  if lean == 0 { "neither" } else if lean > 0 { "right by {lean}" } else { "left by {-lean}" }
}

view GateDetails(number: GateNumber, gate: Gate) {
  live least = least_stiffness(load(viewer.machine.design.springs, number), gate.lean)

  <Heading title="Gate {number}"/>
  if viewer.machine.forces(number) is some(forces) { <Balance forces={forces}/> }
  <Setting
    label="Stiffness"
    min={1}
    max={max_stiffness}
    setting={gate.stiffness}
    on.slide={previews.tune_gate(number, stiffness: value)}
  />
  <Setting
    label="Prefers"
    min={-max_lean}
    max={max_lean}
    setting={gate.lean}
    wording={preference(gate.lean)}
    on.slide={previews.tune_gate(number, lean: value)}
  />
  <p class="note">
    "Its thresholds are {gate.threshold_to(:left)} to the left and {gate.threshold_to(:right)} to the right."
    if @least > 1 and gate.stiffness == @least {
      " It can't be softer and still carry its springs."
    }
  </p>
  <div class="buttons">
    <button class="small" disabled={@is_locked} on.click={session.number_from_selection()}>
      <Icon name={icons.list_ordered}/>"Number from here"
    </button>
    <SpringButtons number={number}/>
  </div>
}

// The bar's mark stands at the threshold, three quarters of the way along.
view Balance(forces: Forces) {
  live percent = (75 * forces.total() / forces.threshold).clamp(0, 100)

  <div class="balance to-{forces.to.name}">
    <div class="bar"><div class="filled" style.width="{@percent}%"></div></div>
    <p>
      "Springs {forces.springs} + hand {forces.hand} = " <b>"{forces.total()}"</b>
      ". Snaps {forces.to.name} above " <b>"{forces.threshold}"</b> "."
    </p>
  </div>
}

view SpringButtons(number: GateNumber) {
  <div class="joined">
    for spring in viewer.machine.design.springs key spring.ends {
      if not spring.ends.has(number) { continue }
      <button class="small" on.click={selection.set(:spring(spring.ends))}>
        "Spring to {spring.ends.low + spring.ends.high - number}"
      </button>
    }
  </div>
}

view SpringDetails(spring: Spring) {
  live (low, high) = (spring.ends.low, spring.ends.high)

  <Heading title="Spring from {@low} to {@high}"/>
  <p class="state">
    if is_strained(spring, viewer.machine.history.sides) {
      "It's strained, and pushes both gates by {spring.strength}."
    } else {
      "It's slack, and pushes neither gate."
    }
  </p>
  <Setting
    label="Strength"
    min={1}
    max={max_strength}
    setting={spring.strength}
    on.slide={previews.tune_spring(Spring { ..spring, strength: value })}
  />
  <label>
    <input
      type="checkbox"
      disabled={@is_locked}
      role="switch"
      checked={spring.is_crossed}
      on.change={previews.tune_spring(Spring { ..spring, is_crossed: checked })}
    />
    "Crossed"
  </label>
  <p class="note">
    if spring.is_crossed {
      "It wants its gates on opposite sides."
    } else {
      "It wants its gates on the same side."
    }
    if viewer.machine.design.spare_load(spring.ends) == 0 { " One of them can't carry any more." }
  </p>
}
