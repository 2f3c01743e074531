// The buttons for changing the board.
import icons { Icon }
import ../state/session
import ../state/workshop

pub view Toolbar() {
  <div class="toolbar">
    <button
      class="ghost icon"
      aria-label="Undo"
      data-tip="Undo"
      disabled={not workshop.steps.can_undo()}
      on.click={session.undo()}
    >
      <Icon name={icons.undo_2}/>
    </button>
    <button
      class="ghost icon"
      aria-label="Redo"
      data-tip="Redo"
      disabled={not workshop.steps.can_redo()}
      on.click={session.redo()}
    >
      <Icon name={icons.redo_2}/>
    </button>
  </div>
}
