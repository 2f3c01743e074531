// The list of boards to choose from.
import ../rules/design { Design }
import ../rules/parts { board_height, board_width }
import ../scenes/scene { Group, Scene }
import ../state/library
import ../state/session
import ../state/workshop

pub view Shelf() {
  <nav class="shelf" aria-label="Boards">
    for group in Group.all {
      <h2>{group.title}</h2>
      for choice in Scene.all if choice.group() == group {
        if choice != :shared or library.shared is not none { <Choice choice={choice}/> }
      }
    }
  </nav>
}

view Choice(choice: Scene) {
  <button class="plain" aria-current={choice == workshop.scene} on.click={session.choose(choice)}>
    <Thumbnail design={library.design_of(choice)}/>
    <span>{choice.title}</span>
    if library.has_solved(choice) { <span class="tick" role="img" aria-label="solved">"✓"</span> }
  </button>
}

view Thumbnail(design: Design) {
  live dots = design.gates.values().map(gate => "M {gate.place.x} {gate.place.y} h 0").join(" ")
  live lines = design.springs.filter_map(spring => {
    (from, to) = try design.places_of(spring.ends)
    "M {from.x} {from.y} L {to.x} {to.y}"
  })

  <svg viewBox="0 0 {board_width} {board_height}" aria-hidden="true">
    <path class="lines" d={@lines.join(" ")}/>
    if design.gates.is_empty() { <path class="blank" d="M 400 140 V 380 M 280 260 H 520"/> }
    <path class="dots" d={@dots}/>
  </svg>
}
