// The open board's title, and what to try on it.
import widgets/dialog
import ../scenes/scene
import ../state/library
import ../state/session
import ../state/workshop

pub view Caption() {
  <div class="caption">
    <header>
      <h2>{workshop.scene.title}</h2>
      if workshop.committed != library.original(workshop.scene) { <RestoreButton/> }
    </header>
    <p>{scene.blurb(workshop.scene)}</p>
  </div>
}

view RestoreButton() {
  live (verb, object) = if workshop.scene == :own {
    ("Clear", "the board")
  } else {
    ("Restore", "the original")
  }

  action ask() {
    skip if running

    warning = "Your edits and the history will go."
    if await dialog.confirm(
      "{@verb} {@object}?",
      detail: warning,
      accept: @verb,
      is_destructive: true,
    ) {
      session.restore()
    }
  }

  <button class="link" on.click={ask()}>"{@verb} {@object}"</button>
}
