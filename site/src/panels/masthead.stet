// The page's title, the buttons that apply to any board, and the list of keys.
import icons { Icon }
import widgets/dialog
import widgets/shortcuts
import ../state/bench
import ../state/commands
import ../state/session
import ../state/sound

pub view Masthead() {
  var shows_keys = false

  <header class="masthead">
    <h1>"A Row of Snapping Gates"</h1>
    <StartOverButton/>
    <button class="ghost" aria-pressed={bench.is_slow} on.click={bench.set_slow(not bench.is_slow)}>
      <Icon name={icons.snail}/><span>"Slow motion"</span>
    </button>
    <button class="ghost" on.click={sound.toggle()}>
      if sound.is_on {
        <Icon name={icons.volume_2}/><span>"Mute"</span>
      } else {
        <Icon name={icons.volume_x}/><span>"Unmute"</span>
      }
    </button>
    <button class="ghost" on.click={session.share()}>
      <Icon name={icons.share_2}/><span>"Share"</span>
    </button>
    <button class="ghost wide-only" on.click={@shows_keys = true}>
      <Icon name={icons.keyboard}/><span>"Keys"</span>
    </button>
  </header>
  if @shows_keys { <KeysDialog on.close={@shows_keys = false}/> }
}

view StartOverButton() {
  <button class="ghost" on.click={session.start_over()}>
    <Icon name={icons.rotate_ccw}/><span>"Start over"</span>
  </button>
}

view KeysDialog(on.close) {
  <dialog.Dialog aria-label="Keys" on.close={on.close()}>
    // Otherwise Close would get the focus, and the list would open at its end.
    <h2 tabindex="-1" autofocus>"Keys"</h2>
    <p>
      "Tab to the board, go from gate to gate with the arrows, and press Enter to use the tool on one. With the Move tool, Shift and an arrow move it. With Push, Shift and ← or → press it a notch at a time, and hold it until Enter. The arrows also pull the frame by its handle, and Enter lets it go. Coming back to 0 lets go too, of a gate or the frame. On the timeline, the arrows step by a snap, Home goes to snap 0, and End to now."
    </p>
    <shortcuts.Sheet commands={commands.available}/>
    <footer><button on.click={on.close()}>"Close"</button></footer>
  </dialog.Dialog>
}
