// The open board's title, and what to try on it.
import ../scenes/scene
import ../state/library
import ../state/session
import ../state/workshop

pub view Caption() {
  <div class="caption">
    <header>
      <h2>{workshop.scene.title}</h2>
      if workshop.committed != library.original(workshop.scene) { <RestoreButton/> }
    </header>
    <p>{scene.blurb(workshop.scene)}</p>
  </div>
}

view RestoreButton() {
  <button class="link" on.click={session.restore()}>
    if workshop.scene == :own { "Clear the board" } else { "Restore the original" }
  </button>
}
