// The boards as this person has left them, and the one that a link has brought.
import browser
import json { Json }
import router
import storage
import ../rules/design { Design }
import ../scenes/code
import ../scenes/scene { Scene }

// Only boards that differ from their originals are kept, each as its code.
data Saved { boards: Map<Text, Text> = Map(), solved: List<Text> = [] }
Saved is Json

live saved = storage.slot("saved", Saved {})
live last_opened = storage.slot("last-opened", "")

// While another board is open, the address calls a link's board "shelved". A reload then keeps it
// on the shelf, without opening it.
var link = router.query("board") else router.query("shelved")
var came_by_link = router.query("board") is not none

pub live shared: Design? = if @link is some(text) { code.read(text) } else { none }
pub live is_link_broken = @came_by_link and @shared is none

pub fn first_scene() -> Scene {
  if @came_by_link and @shared is not none { return :shared }
  Scene.from_name(@last_opened.value) else :fifty
}

pub fn remember(scene: Scene) {
  if scene != :shared { @last_opened.set(scene.name) }
  text = @link else return
  if scene == :shared { router.replace("?board={text}") } else { router.replace("?shelved={text}") }
}

pub fn original(scene: Scene) -> Design {
  if scene == :shared and @shared is some(design) { design } else { scene.original() }
}

pub fn design_of(scene: Scene) -> Design {
  code.read(@saved.value.boards.get(key_of(scene)) else "") else original(scene)
}

// What to say if this board shows as its original only because what was saved can't be read. A
// puzzle can't be edited, so it has lost nothing when all the boards are unreadable.
pub fn damage_to(scene: Scene) -> Text? {
  if @saved.is_unreadable and scene.puzzle() is none {
    return "Your saved boards couldn't be read."
  }

  text = try @saved.value.boards.get(key_of(scene))
  if code.read(text) is none { "The saved board “{scene.title}” couldn't be read." } else { none }
}

pub fn save(scene: Scene, design: Design) {
  (name, text, is_original) = (key_of(scene), code.write(design), design == original(scene))
  @saved.change(it => if is_original {
    _ = it.boards.swap_remove(name)
  } else {
    it.boards[name] = copy text
  })
}

// Only an edit may replace what can't be read, so until then a solved puzzle is just noted here.
var solved_unsaved = Set<Scene>()

pub fn has_solved(scene: Scene) -> Bool {
  @saved.value.solved.has(scene.name) or @solved_unsaved.has(scene)
}

pub fn mark_solved(scene: Scene) {
  if @saved.is_unreadable {
    @solved_unsaved.add(scene)
    return
  }

  @saved.change(it => if not it.solved.has(scene.name) { it.solved.push(scene.name) })
}

// Each link has its own edits, so opening a second one loses nothing.
fn key_of(scene: Scene) -> Text {
  if scene == :shared { @link else "" } else { scene.name }
}

pub fn link_to(design: Design) -> Text {
  (without_fragment, _) = window.location.href.cut('#')
  (page, _) = without_fragment.cut('?')
  "{page}?board={code.write(design)}"
}
