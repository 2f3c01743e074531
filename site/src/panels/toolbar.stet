// The buttons for changing the board.
import icons { Icon }
import ../state/session
import ../state/tools { Tool }
import ../state/versions
import ../state/viewer

pub view Toolbar() {
  <div class="toolbar">
    <div class="segmented" role="group" aria-label="Tool">
      for tool in Tool.all {
        <button aria-pressed={tool == tools.tool} on.click={session.pick_tool(tool)}>
          <ToolIcon tool={tool}/>
          {tool.label}
        </button>
      }
    </div>
    <p class="hint">
      if viewer.is_past {
        "Tap a gate or spring to read its numbers."
      } else if tools.first_end is some(first) {
        "Now pick a gate to join to gate {first}."
      } else {
        {tools.tool.hint}
      }
    </p>
    if tools.tool == :draw {
      <button
        class="ghost icon"
        aria-label="Add a gate"
        data-tip="Add a gate"
        disabled={viewer.is_past}
        on.click={tools.add_gate()}
      >
        <Icon name={icons.plus}/>
      </button>
    }
    <button
      class="ghost icon"
      aria-label="Undo"
      data-tip="Undo"
      disabled={viewer.is_past or not versions.steps.can_undo()}
      on.click={session.undo()}
    >
      <Icon name={icons.undo_2}/>
    </button>
    <button
      class="ghost icon"
      aria-label="Redo"
      data-tip="Redo"
      disabled={viewer.is_past or not versions.steps.can_redo()}
      on.click={session.redo()}
    >
      <Icon name={icons.redo_2}/>
    </button>
  </div>
}

view ToolIcon(tool: Tool) {
  match tool {
    :push => <Icon name={icons.pointer}/>
    :draw => <Icon name={icons.pencil}/>
    :join => <Icon name={icons.link}/>
    :move => <Icon name={icons.move}/>
  }
}
