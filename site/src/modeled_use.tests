// Random moves on the page, each left to play out, against the slow model. The model knows only
// what README.md says of a tap, a drag, a sweep, Undo and the timeline.
import random { Rng }
import test_tabs { BrowserTab, css, wait }
import ./helpers {
  drag_from, gate, history, look_at_snap, moment, number_from, on_right, open_page, readings,
  remove, saved_board, slide, stops, translation_of,
}
import ./rules/design { Design, Edit, Few, apply, ends_of, place_of, random_ring }
import ./rules/forces { Push }
import ./rules/model { Model, NewNumbers, OwnSnaps, forget_after }
import ./rules/parts { Gate, Lean, Side, Spring, Stiffness, Strength }
import ./scenes/code

with test_tabs

const beat = 70ms

type Move =
  | tap(Few)
  | drag_gate(Few, Push)
  | drag_frame(Push)
  | arrow_gate(Few, Push)
  | arrow_frame(Push)
  | sweep(Side)
  | stiffen(Few, Stiffness)
  | lean(Few, Lean)
  | join(Few, Few)
  | strengthen(Few, Strength)
  | cross(Few)
  | remove(Few)
  | draw
  | abandon_drawing
  | toggle_in_other_tab(Few)
  | number_from(Few)
  | number_in_other_tab(Few)
  | start_over
  | undo
  | redo
  | look(Size)
  | play_on(Size)
  | take_back

// A design to go back to, and the gates that would come back with it or the numbers that would.
data Step { design: Design, gone: OwnSnaps, numbers: NewNumbers? = none }

type Game {
  tab: BrowserTab,
  link: Text,
  model: Model,
  earlier: List<Step> = [],
  later: List<Step> = [],
}

fn Game.new(design: Design) -> Game {
  link = code.write(design)
  var game = Game { tab: open_page("/?board={link}"), link, model: Model { design } }
  game.let_go()
  game
}

// A run takes some seconds in Chromium, so the seeds are few. Widen their range to search further.
test "whatever moves and edits are made, the page lists the model's snaps" {
  set_time_limit(120s)
  var rng = random.new(each(1..=6))
  var game = Game(random_ring(edit rng))
  for _ in 0..30 { game.play(random_move(edit rng)) }

  expect game.model.snaps.size >= 10
}

test "however gates come and go, each has its own side and snaps" {
  set_time_limit(120s)
  var rng = random.new(each(1..=4))
  var game = Game(random_ring(edit rng))
  for _ in 0..50 { game.play(random_coming_or_going(edit rng)) }
}

test "whatever has happened since, the past is as the model saw it, and going back agrees too" {
  set_time_limit(180s)
  var rng = random.new(each(1..=4))
  var game = Game(random_ring(edit rng))
  for _ in 0..50 {
    game.play(match rng.below(12) {
      0..=3 => random_move(edit rng)
      4..=7 => random_coming_or_going(edit rng)
      8 | 9 => :look(rng.below(1000))
      10 => :play_on(rng.below(3))
      else => :take_back
    })
  }
}

test "however gates are renumbered, each keeps its own side, snaps and past" {
  set_time_limit(180s)
  var rng = random.new(each(1..=3))
  var game = Game(random_ring(edit rng))
  for _ in 0..45 {
    game.play(match rng.below(20) {
      0..=3 => :number_from(1 + rng.below(6))
      4 => :number_in_other_tab(1 + rng.below(6))
      5..=8 => random_move(edit rng)
      9..=15 => random_coming_or_going(edit rng)
      16 | 17 => :undo
      18 => :look(rng.below(1000))
      else => :take_back
    })
  }
}

test "whatever the arrows push, they let go at 0, and the stops are the model's" {
  set_time_limit(180s)
  var rng = random.new(each(1..=2))
  var game = Game(random_ring(edit rng))
  for _ in 0..16 {
    push = (1 + rng.below(9)) * Side.all[rng.below(2)].sign
    game.play(match rng.below(8) {
      0..=2 => :arrow_gate(1 + rng.below(6), push)
      3..=5 => :arrow_frame(push)
      6 => :look(rng.below(1000))
      else => :take_back
    })
  }

  expect game.model.stops.size >= 3
}

// These keep to three numbers, so that each has many gates in turn.
fn random_coming_or_going(edit rng: Rng) -> Move {
  number = 1 + rng.below(3)
  match rng.below(24) {
    0..=4 => :tap(number)
    5..=8 => :remove(number)
    9..=12 => :draw
    13 => :abandon_drawing
    14 => :toggle_in_other_tab(number)
    15 => :start_over
    16..=20 => :undo
    else => :redo
  }
}

fn random_move(edit rng: Rng) -> Move {
  (number, push) = (1 + rng.below(6), rng.below(51) - 25)
  match rng.below(18) {
    0..=4 => :tap(number)
    5 | 6 => :drag_gate(number, push)
    7 | 8 => :drag_frame(push / 2)
    9 => :sweep(Side.all[rng.below(2)])
    10 => :stiffen(number, 1 + rng.below(12))
    11 => :lean(number, rng.below(25) - 12)
    12 => :join(number, 1 + rng.below(6))
    13 => :strengthen(number, 1 + rng.below(8))
    14 => :cross(number)
    15 => :remove(number)
    16 => :undo
    else => :redo
  }
}

fn Game.play(edit self, move: Move) {
  @make(move)
  @let_go()
  @compare()
}

fn Game.make(edit self, move: Move) {
  match move {
    :tap(number) => @tap(number)
    :drag_gate(number, push) => @drag_gate(number, push)
    :drag_frame(push) => @drag_frame(push)
    :arrow_gate(number, push) => for (key, reached) in there_and_back(push) {
      @tab.press_in(gate(number), "shift+{key.name}")
      @model.press(number, reached)
      if reached != 0 { wait(beat * @model.play_out()) }
    }
    :arrow_frame(push) => for (key, reached) in there_and_back(push) {
      @tab.press_in("Pull the frame", key.name)
      @model.hand = :on_frame(reached)
      if reached != 0 { wait(beat * @model.play_out()) }
    }
    :sweep(side) => @sweep(side)
    :stiffen(number, stiffness) => @tune(number, stiffness: stiffness)
    :lean(number, lean) => @tune(number, lean: lean)
    :join(a, b) => @join(a, b)
    :strengthen(pick, strength) => {
      spring = @select_spring(pick) else return
      if strength == spring.strength { return }
      slide(@tab, "Strength", strength)
      reached = @nearest_bearable(spring, strength)
      @edit_design(:join(spring.ends.low, spring.ends.high, reached, spring.is_crossed))
    }
    :cross(pick) => {
      spring = @select_spring(pick) else return
      @tab.click("Crossed")
      @edit_design(:join(spring.ends.low, spring.ends.high, spring.strength, not spring.is_crossed))
    }
    :remove(number) => if @model.design.gates.has(number) {
      @tab.press_in(gate(number), "delete")
      @edit_design(:remove(number))
    }
    :draw => @draw(is_kept: true)
    :abandon_drawing => @draw(is_kept: false)
    :toggle_in_other_tab(number) => @toggle_in_other_tab(number)
    :number_from(first) => if @model.design.gates.has(first) {
      number_from(@tab, first)
      numbers = @model.numbers_from(first)
      if numbers.all((was, number) => was == number) { return }
      design = copy @model.design
      @earlier.push(Step { design, gone: Map(), numbers: @model.renumber(numbers) })
      @later.clear()
    }
    :number_in_other_tab(first) => if @model.design.gates.has(first) {
      numbers = @model.numbers_from(first)
      if numbers.all((was, number) => was == number) { return }
      @model.renumber(numbers)
      @save_in_other_tab(copy @model.design)
    }
    :start_over => {
      @tab.click("Start over")
      @model = Model { design: @model.design }
      for edit step in @earlier { step.gone.clear() }
      for edit step in @later { step.gone.clear() }
    }
    :undo => if @earlier.pop() is some(step) {
      @tab.click("Undo")
      @later.push(go_to(edit @model, step))
    }
    :redo => if @later.pop() is some(step) {
      @tab.click("Redo")
      @earlier.push(go_to(edit @model, step))
    }
    :look(pick) => if not @model.snaps.is_empty() {
      for offset in 0..3 { @compare_past((pick + offset) % (@model.snaps.size + 1)) }
      @tab.click("Back to now")
    }
    :play_on(steps_back) => if not @model.snaps.is_empty() {
      stop = @model.stops[max(@model.stops.size - 1 - steps_back, 0)]
      @compare_past(stop)
      @tab.click("Play on from here drops {(@model.snaps.size - stop).with_noun("snap")}")
      @go_back(stop)
    }
    :take_back => if @model.stops.last_where(it => it < @model.snaps.size) is some(stop) {
      @tab.click("Take back")
      @go_back(stop)
    }
  }
}

// The arrows that go to this push and back to 0, each with the push that it reaches.
fn there_and_back(push: Push) -> List<(Side, Push)> {
  (way, size) = (if push > 0 { Side.right } else { Side.left }, push.abs())
  List<(Side, Push)>.filled_by(size, i => (way, (i + 1) * way.sign))
    + List<(Side, Push)>.filled_by(size, i => (way.other(), (size - i - 1) * way.sign))
}

fn Game.go_back(edit self, stop: Int) {
  @model.go_back(stop)
  for edit step in @earlier { forget_after(edit step.gone, stop) }
  for edit step in @later { forget_after(edit step.gone, stop) }
}

// Returns the step that would take this one back.
fn go_to(edit model: Model, step: Step) -> Step {
  design = copy model.design
  numbers = step.numbers.map(it => model.renumber(it))
  Step { design, gone: model.rebuild(step.design, returning: step.gone), numbers }
}

// Which of the ring's six places is the first without a gate.
fn Game.first_gap(self) -> Few? {
  List<Few>.filled_by(6, i => i + 1).first_where(it => @model.design.has_room(place_of(it)))
}

// Draws a gate in the first gap. The frame snaps it while the pointer is still down, if it's to be
// taken back.
fn Game.draw(edit self, is_kept: Bool) {
  gap = @first_gap() else return
  @tab.click("Draw")
  drag_from(@tab, F64(place_of(gap).x), F64(place_of(gap).y), 0.0)
  if is_kept {
    @edit_design(:add(gap))
  } else {
    before = copy @model.design
    apply(edit @model.design, :add(gap))
    slide(@tab, "Pull the frame", 4)
    @model.hand = :on_frame(4)
    wait(beat * @model.play_out())
    @tab.press("escape")
    @model.rebuild(before)
  }

  @tab.pointer_up()
  @tab.click("Push")
}

// Removes the gate if it's there, and otherwise adds one with its number.
fn Game.toggle_in_other_tab(edit self, number: Few) {
  var design = copy @model.design
  if design.gates.has(number) {
    design.remove_gate(number)
  } else {
    gap = @first_gap() else panic("a number is free, but no place is")
    design.add_gate_as(number, Gate { place: place_of(gap) })
  }

  @save_in_other_tab(design)
}

fn Game.save_in_other_tab(edit self, design: Design) {
  @tab.store(:local, "saved", saved_board(@link, code.write(design)))
  @model.rebuild(design)
  @earlier.clear()
  @later.clear()
}

fn Game.tap(edit self, number: Few) {
  if not @model.design.gates.has(number) { return }
  @tab.click(gate(number))
  @model.tap(number)
  wait(175ms)
}

// The pointer goes down as well as across, so that even a push of nothing isn't a tap.
fn Game.drag_gate(edit self, number: Few, push: Push) {
  place = @model.design.gates.get(number)?.place else return
  drag_from(@tab, F64(place.x), F64(place.y), distance_for(push, 5.0), dy: 20.0)
  @model.press(number, push)
  wait(beat * @model.play_out())
  @tab.pointer_up()
}

fn Game.drag_frame(edit self, push: Push) {
  drag_from(@tab, 400.0, 400.0, distance_for(push, 9.0), dy: 20.0)
  @tab.pointer_up()
  @model.hand = :on_frame(push)
  wait(beat * @model.play_out())
}

// The middle of the stretch that gives this push.
fn distance_for(push: Push, travel: F64) -> F64 {
  (F64(push) + (if push < 0 { -0.5 } else { 0.5 })) * travel
}

fn Game.sweep(edit self, side: Side) {
  @tab.click("Sweep {side.name}")
  var time = 0ms
  for notch in 1..=25 {
    @model.hand = :on_frame(notch * side.sign)
    time += beat * @model.play_out()
    if @model.design.gates.all((number, _) => @model.is_right(number) == (side == :right)) { break }
  }

  wait(time)
}

fn Game.tune(edit self, number: Few, stiffness: Stiffness? = none, lean: Lean? = none) {
  before = @model.design.gates.get(number) else return
  @tab.focus(gate(number))
  if stiffness is some(value) { slide(@tab, "Stiffness", value) }
  if lean is some(value) { slide(@tab, "Prefers", value) }
  @edit_design(:tune(number, stiffness else before.stiffness, lean else before.lean))
}

fn Game.join(edit self, a: Few, b: Few) {
  if a == b or not @model.design.gates.has(a) or not @model.design.gates.has(b) { return }
  @tab.click("Join")
  for number in [a, b] { @tab.click(gate(number)) }
  @tab.click("Push")
  if @model.design.spring(ends_of(a, b)) is none { @edit_design(:join(a, b, 4, false)) }
}

fn Game.select_spring(self, pick: Few) -> Spring? {
  spring = try @model.design.springs.get(pick - 1)
  @tab.focus("Pull the frame")
  @tab.focus(gate(spring.ends.low))
  @tab.click("Spring to {spring.ends.high}")
  spring
}

fn Game.nearest_bearable(self, spring: Spring, asked: Strength) -> Strength {
  others = @model.design.springs.filter(other => other != spring)
  room = [spring.ends.low, spring.ends.high].map(
    end => 24 - others.filter(other => other.ends.has(end)).sum(other => Int(other.strength))
  )
  min(asked, min(room[0], room[1]))
}

fn Game.edit_design(edit self, change: Edit) {
  var design = copy @model.design
  apply(edit design, change)
  if design == @model.design { return }
  @earlier.push(go_to(edit @model, Step { design, gone: Map() }))
  @later.clear()
}

fn Game.let_go(edit self) {
  @model.hand = :off
  wait(beat * @model.play_out() + beat)
  @model.watch_for_stop()
}

// The table only draws its newest rows.
fn Game.compare(self) {
  var rows = List<Text>()
  for i, snap in @model.snaps {
    mark = if @model.is_removed(i) { " (removed gate)" } else { "" }
    rows.push(
      "{i + 1} | {@model.listed[i]} {snap.to.arrow}{mark} | {snap.springs} | {snap.hand} | {snap.threshold}"
    )
  }

  shown = history(@tab)
  expect @tab.texts(css(".snap-count")) == [rows.size.with_noun("snap", "snaps")]
  expect shown.size >= min(rows.size, 8) and shown == rows[rows.size - shown.size..]
  charted = rows[max(rows.size - 150, 0)..]
  expect @tab.count(css(".dot.removed")) == charted.count(row => row.contains("removed"))
  right = @model.design.gates.keys().filter(number => @model.is_right(number))
  expect on_right(@tab) == right.map(number => "{number}").join(" ")
  expect stops(@tab) == @model.stops.map(stop => "{stop}").join(" ")
}

fn Game.compare_past(self, snap: Int) {
  look_at_snap(@tab, snap)
  photo = @model.photo_at(snap)
  expect moment(@tab) == "Snap {snap} of {@model.snaps.size}"
  expect @tab.count(css(".gate")) == photo.design.gates.size
  for number, it in photo.design.gates {
    side = if photo.right.has(number) { Side.right } else { Side.left }
    threshold = it.stiffness + max(it.lean * side.sign, 0)
    expect @tab.texts(css("#gate-{number} .side-{side.name} .bead")) == ["{threshold}"]
    expect translation_of(@tab, gate(number)) == (F64(it.place.x), F64(it.place.y))
  }

  expect @tab.count(css(".spring")) == photo.design.springs.size
  expect @tab.count(css(".spring .crossed")) == photo.design.springs.count(it => it.is_crossed)
  expect @tab.texts(css(".finger")).join("")
    == (if photo.hand is :on_gate(_, push) and push != 0 { "{push.abs()}" } else { "" })
  expect readings(@tab)[1] == match photo.hand {
    :on_frame(push) if push > 0 => "Frame pulled right by {push}"
    :on_frame(push) if push < 0 => "Frame pulled left by {-push}"
    :on_frame(_) => "Frame held at 0"
    else => "Frame let go"
  }
}
