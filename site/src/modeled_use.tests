// Random moves on the page, each left to play out, against the slow model. The model knows only
// what README.md says of a tap, a drag, a sweep and Undo.
import random { Rng }
import test_tabs { BrowserTab, css, wait }
import ./helpers { drag_from, gate, history, on_right, open_page, slide }
import ./rules/design { Design, Edit, Few, apply, ends_of, place_of, random_ring }
import ./rules/forces { Push }
import ./rules/machine { Model }
import ./rules/parts { Lean, Side, Spring, Stiffness, Strength }
import ./scenes/code

with test_tabs

type Move =
  | tap(Few)
  | drag_gate(Few, Push)
  | drag_frame(Push)
  | sweep(Side)
  | stiffen(Few, Stiffness)
  | lean(Few, Lean)
  | join(Few, Few)
  | strengthen(Few, Strength)
  | cross(Few)
  | remove(Few)
  | undo
  | redo

type Game { tab: BrowserTab, model: Model, earlier: List<Design> = [], later: List<Design> = [] }

// A run takes some seconds in Chromium, so the seeds are few. Widen their range to search further.
test "whatever moves and edits are made, the page lists the model's snaps" {
  set_time_limit(120s)
  var rng = random.new(each(1..=6))
  design = random_ring(edit rng)
  var game = Game { tab: open_page("/?board={code.write(design)}"), model: Model { design } }
  game.let_go()
  for _ in 0..30 {
    game.make(random_move(edit rng))
    game.let_go()
    game.compare()
  }

  expect game.model.snaps.size >= 10
}

fn random_move(edit rng: Rng) -> Move {
  (number, push) = (1 + rng.below(6), rng.below(51) - 25)
  match rng.below(18) {
    0..=4 => :tap(number)
    5 | 6 => :drag_gate(number, push)
    7 | 8 => :drag_frame(push / 2)
    9 => :sweep(Side.all[rng.below(2)])
    10 => :stiffen(number, 1 + rng.below(12))
    11 => :lean(number, rng.below(25) - 12)
    12 => :join(number, 1 + rng.below(6))
    13 => :strengthen(number, 1 + rng.below(8))
    14 => :cross(number)
    15 => :remove(number)
    16 => :undo
    else => :redo
  }
}

fn Game.make(edit self, move: Move) {
  match move {
    :tap(number) => @tap(number)
    :drag_gate(number, push) => @drag_gate(number, push)
    :drag_frame(push) => @drag_frame(push)
    :sweep(side) => @sweep(side)
    :stiffen(number, stiffness) => @tune(number, stiffness: stiffness)
    :lean(number, lean) => @tune(number, lean: lean)
    :join(a, b) => @join(a, b)
    :strengthen(pick, strength) => {
      spring = @select_spring(pick) else return
      if strength == spring.strength { return }
      slide(@tab, "Strength", strength)
      reached = @nearest_bearable(spring, strength)
      @edit_design(:join(spring.ends.low, spring.ends.high, reached, spring.is_crossed))
    }
    :cross(pick) => {
      spring = @select_spring(pick) else return
      @tab.click("Crossed")
      @edit_design(:join(spring.ends.low, spring.ends.high, spring.strength, not spring.is_crossed))
    }
    :remove(number) => if @model.design.gates.has(number) {
      @tab.press_in(gate(number), "delete")
      @edit_design(:remove(number))
    }
    :undo => if @earlier.pop() is some(design) {
      @tab.click("Undo")
      @later.push(replace(edit @model.design, design))
    }
    :redo => if @later.pop() is some(design) {
      @tab.click("Redo")
      @earlier.push(replace(edit @model.design, design))
    }
  }
}

fn Game.tap(edit self, number: Few) {
  if not @model.design.gates.has(number) { return }
  @tab.click(gate(number))
  @model.poke(number)
  for _ in 0..2 { @model.beat() }
  wait(175ms)
}

// The pointer goes down as well as across, so that even a push of nothing isn't a tap.
fn Game.drag_gate(edit self, number: Few, push: Push) {
  if not @model.design.gates.has(number) { return }
  place = place_of(number)
  drag_from(@tab, F64(place.x), F64(place.y), distance_for(push, 5.0), dy: 20.0)
  @model.press(number, push)
  wait(@play_out())
  @tab.pointer_up()
}

fn Game.drag_frame(edit self, push: Push) {
  drag_from(@tab, 400.0, 400.0, distance_for(push, 9.0), dy: 20.0)
  @tab.pointer_up()
  @model.hand = :on_frame(push)
  wait(@play_out())
}

// The middle of the stretch that gives this push.
fn distance_for(push: Push, travel: F64) -> F64 {
  (F64(push) + (if push < 0 { -0.5 } else { 0.5 })) * travel
}

fn Game.sweep(edit self, side: Side) {
  @tab.click("Sweep {side.name}")
  var time = 0ms
  for notch in 1..=25 {
    @model.hand = :on_frame(notch * side.sign)
    time += @play_out()
    if @model.design.gates.all((number, _) => @model.on_right.has(number) == (side == :right)) {
      break
    }
  }

  wait(time)
}

fn Game.tune(edit self, number: Few, stiffness: Stiffness? = none, lean: Lean? = none) {
  before = @model.design.gates.get(number) else return
  @tab.focus(gate(number))
  if stiffness is some(value) { slide(@tab, "Stiffness", value) }
  if lean is some(value) { slide(@tab, "Prefers", value) }
  @edit_design(:tune(number, stiffness else before.stiffness, lean else before.lean))
}

fn Game.join(edit self, a: Few, b: Few) {
  if a == b or not @model.design.gates.has(a) or not @model.design.gates.has(b) { return }
  @tab.click("Join")
  for number in [a, b] { @tab.click(gate(number)) }
  @tab.click("Push")
  if @model.design.spring(ends_of(a, b)) is none { @edit_design(:join(a, b, 4, false)) }
}

fn Game.select_spring(self, pick: Few) -> Spring? {
  spring = try @model.design.springs.get(pick - 1)
  @tab.focus("Pull the frame")
  @tab.focus(gate(spring.ends.low))
  @tab.click("Spring to {spring.ends.high}")
  spring
}

fn Game.nearest_bearable(self, spring: Spring, asked: Strength) -> Strength {
  others = @model.design.springs.filter(other => other != spring)
  room = [spring.ends.low, spring.ends.high].map(
    end => 24 - others.filter(other => other.ends.has(end)).sum(other => Int(other.strength))
  )
  min(asked, min(room[0], room[1]))
}

fn Game.edit_design(edit self, change: Edit) {
  before = copy @model.design
  apply(edit @model.design, change)
  if @model.design == before { return }
  @earlier.push(before)
  @later.clear()
}

// Brings the model to rest. Returns how long that takes, with a last beat in which nothing snaps.
fn Game.play_out(edit self) -> Duration {
  for beats in 1..=200 {
    count = @model.snaps.size
    @model.beat()
    if @model.snaps.size == count { return 70ms * beats }
  }

  panic("the model never came to rest")
}

fn Game.let_go(edit self) {
  @model.hand = :off
  wait(@play_out() + 70ms)
}

// The table only draws its newest rows.
fn Game.compare(self) {
  var rows = List<Text>()
  for i, snap in @model.snaps {
    rows.push(
      "{i + 1} | {snap.gate} {snap.to.arrow} | {snap.springs} | {snap.hand} | {snap.threshold}"
    )
  }

  shown = history(@tab)
  expect @tab.texts(css(".snap-count")) == [rows.size.with_noun("snap", "snaps")]
  expect shown.size >= min(rows.size, 8) and shown == rows[rows.size - shown.size..]
  right = @model.design.gates.keys().filter(number => @model.on_right.has(number))
  expect on_right(@tab) == right.map(number => "{number}").join(" ")
}
