// The brief's rules, checked against the screen alone while pokes, drags and edits cut across each
// other and across waves. Nothing here asks the page's code what should happen.
import random { Rng }
import test_tabs { BrowserTab, css, wait }
import ./helpers {
  bead_offset, board, gate, history, marked, moment, numbering_key, on_right, open_board, open_page,
  readings, slide, stops, translation_of,
}
import ./rules/design { ends_of, place_of, random_ring }
import ./rules/parts { Gate, Spring }
import ./scenes/code

with test_tabs

// A row of the history's table. `way` is 1 for a snap to the right, and -1 for one to the left.
data Row { order: Int, gate: Int, way: Int, springs: Int, hand: Int, threshold: Int }

// What the screen shows of a gate: its side, as 1 or -1, and the threshold on its bead.
data Strip { side: Int, threshold: Int }

data Finger { gate: Int, push: Int }
data Look { strips: Map<Int, Strip>, frame_push: Int, finger: Finger? }

fn number_in(text: Str) -> Int { text.to_int() else panic("{text} isn't a number") }
fn last_word(text: Str) -> Str { text.cut_last(' ').1 else text }

fn numbers_at(tab: BrowserTab, selector: Str) -> List<Int> {
  tab.texts(css(selector)).map(text => number_in(text))
}

// Every gate is drawn on exactly one side, and the readings count them.
fn look_at(tab: BrowserTab) -> Look {
  numbers = numbers_at(tab, ".gate .gate-number")
  left = numbers_at(tab, ".gate .side-left .gate-number")
  right = numbers_at(tab, ".gate .side-right .gate-number")
  expect (left + right).sorted() == numbers.sorted()
  [left_count, frame, right_count] = readings(tab) else panic("there aren't three readings")
  expect left_count == "{left.size} left" and right_count == "{right.size} right"

  var strips = Map<Int, Strip>()
  for i, threshold in numbers_at(tab, ".gate .bead") {
    strips[numbers[i]] = Strip { side: if right.has(numbers[i]) { 1 } else { -1 }, threshold }
  }

  pull = if frame == "Frame let go" { 0 } else { number_in(last_word(frame)) }
  Look {
    strips,
    frame_push: if frame.contains("left") { -pull } else { pull },
    finger: finger_in(tab, numbers),
  }
}

// The finger is drawn at its gate's bead. No step moves a gate.
fn finger_in(tab: BrowserTab, numbers: [Int]) -> Finger? {
  size = try numbers_at(tab, ".finger").first()
  (x, y) = translation_of(tab, css(".finger"))
  number = numbers.first_where(it => {
    place = place_of(it)
    F64(place.y) == y and (F64(place.x) + bead_offset(tab, it) - x).abs() < 0.1
  }) else panic("the finger isn't on a bead")

  is_rightward = tab.attribute(css(".finger path"), "transform") == "scale(1 1)"
  Finger { gate: number, push: if is_rightward { size } else { -size } }
}

fn Look.push_on(self, number: Int) -> Int {
  finger = @finger else return @frame_push
  if finger.gate == number { finger.push } else { 0 }
}

// The table only draws its newest rows. These are oldest first.
fn rows_in(tab: BrowserTab) -> List<Row> {
  history(tab).map(line => {
    cells = line.split_text(" | ").list()
    Row {
      order: number_in(cells[0]),
      gate: number_in(cells[1].cut(' ').0),
      way: if cells[1].contains("→") { 1 } else { -1 },
      springs: number_in(cells[2]),
      hand: number_in(cells[3]),
      threshold: number_in(cells[4]),
    }
  })
}

// `rows` has every row that has been seen since the board began afresh.
type Watcher { tab: BrowserTab, look: Look, rows: List<Row> = [], is_pointer_down: Bool = false }

fn Watcher.replayed_side(self, number: Int) -> Int {
  @rows.last_where(row => row.gate == number)?.way else -1
}

// What the springs that are drawn add up to, once the rows so far have been replayed.
fn Watcher.spring_push(self, number: Int) -> Int {
  @look.strips.keys().sum(other => {
    spring = "#spring-{min(number, other)}-{max(number, other)}"
    strength = numbers_at(@tab, "{spring} .pull").first() else return 0
    are_apart = @replayed_side(number) != @replayed_side(other)
    if are_apart != (@tab.count(css("{spring} .crossed")) == 1) { strength } else { 0 }
  })
}

// Call this after each step, and at least once a beat. No step both edits the board and snaps a
// gate, and the hand moves at most once between two looks.
fn Watcher.check(edit self) {
  before = replace(edit @look, look_at(@tab))
  shown = rows_in(@tab)
  for row in shown {
    if row.order <= @rows.size {
      expect row == @rows[row.order - 1]
      continue
    }

    expect row.order == @rows.size + 1 and row.way == -@replayed_side(row.gate)
    expect row.threshold == before.strips.get(row.gate)?.threshold
    expect row.springs == @spring_push(row.gate)
    expect [before.push_on(row.gate), @look.push_on(row.gate)].has(row.hand * row.way)
    expect row.springs + row.hand > row.threshold
    @rows.push(row)
  }

  expect (shown.last()?.order else 0) == @rows.size
  for number, strip in @look.strips { expect strip.side == @replayed_side(number) }
}

// Once it's left alone, the board stops, with each gate plainly on its side and none overloaded.
fn Watcher.check_rest(edit self) {
  @lift_pointer()
  @check()
  @tab.press_in("Start over", "escape")
  @check()
  loop {
    count = @rows.size
    @pass_time(3)
    if @rows.size == count { break }
  }

  wait(1s)
  for number, strip in @look.strips {
    expect bead_offset(@tab, number) * F64(strip.side) >= 6.8
    expect @spring_push(number) <= strip.threshold
  }

  expect @tab.texts(css(".snap-count")) == [@rows.size.with_noun("snap", "snaps")]
}

fn Watcher.pass_time(edit self, half_beats: Int) {
  for _ in 0..half_beats {
    wait(35ms)
    @check()
  }
}

fn Watcher.lift_pointer(edit self) {
  if @is_pointer_down { @tab.pointer_up() }
  @is_pointer_down = false
}

// The pointer stays down through later steps, so most of these go by the keyboard.
fn Watcher.take_step(edit self, edit rng: Rng) {
  number = rng.choice(@look.strips.keys().filter(it => it <= 6)) else return @tab.press("ctrl+z")
  match rng.below(20) {
    0..=4 => @tab.press_in(gate(number), "enter")
    5..=9 => @use_pointer(edit rng, number)
    10 => slide(@tab, "Pull the frame", rng.below(21) - 10)
    11 => @tab.press(["a", "d", "escape"][rng.below(3)])
    12 | 13 => @tab.press(["ctrl+z", "ctrl+shift+z"][rng.below(2)])
    14 => @tab.press_in(gate(number), "delete")
    15 | 16 => {
      @select(number)
      slide(@tab, ["Stiffness", "Prefers"][rng.below(2)], 1 + rng.below(7))
    }
    17 => {
      @select(number)
      if @tab.count(css(".joined button")) == 0 { return }
      @tab.press_in(css(".joined button:first-child"), "enter")
      @tab.press_in("Crossed", "space")
    }
    else => {
      @tab.press_in(gate(number), "3")
      for end in [number, rng.choice(@look.strips.keys()) else number] {
        @tab.press_in(gate(end), "enter")
      }

      @tab.press("1")
    }
  }
}

// A gate that has the focus already isn't selected by getting it.
fn Watcher.select(self, number: Int) {
  @tab.focus("Start over")
  @tab.focus(gate(number))
}

fn Watcher.use_pointer(edit self, edit rng: Rng, number: Int) {
  if @is_pointer_down and rng.below(3) == 0 { return @lift_pointer() }
  if not @is_pointer_down {
    (x, y) = if rng.below(3) == 0 { (200.0, 250.0) } else { translation_of(@tab, gate(number)) }
    @tab.point_at(board(), x, y)
    @tab.pointer_down()
    @is_pointer_down = true
    @check()
  }

  if rng.below(4) > 0 { @tab.point_at(board(), F64(rng.below(380)), 100.0) }
}

// A run takes some seconds in Chromium, so the seeds are few. Widen their range to search further.
test "the screen keeps the brief's rules while pokes, drags and edits overlap" {
  set_time_limit(120s)
  var rng = random.new(each(1..=4))
  var design = random_ring(edit rng)

  // These two springs differ and are never edited, so every spring shows its strength.
  for number in 7..=9 { design.add_gate(Gate { place: place_of(number) }) }
  for (low, strength) in [(7, 1), (8, 2)] {
    design.join(Spring { ends: ends_of(low, low + 1), strength })
  }

  tab = open_page("/?board={code.write(design)}")
  var watcher = Watcher { tab, look: look_at(tab) }
  for _ in 0..50 {
    watcher.take_step(edit rng)
    watcher.check()
    watcher.pass_time(rng.below(3))
  }

  watcher.check_rest()
  expect watcher.rows.size >= 10
}

// What the board of the past calls the gate of the row that's being looked at.
fn number_then(tab: BrowserTab, row: Row) -> Int {
  (before, after) = numbering_key(tab).cut_text(" became ")
  if after == "{row.gate}." { number_in(last_word(before)) } else { row.gate }
}

// Whether the rows that are drawn are in order, were earned, and end on the sides that are drawn.
// Only a marked row may be another gate's. This needs no earlier look, so it can follow steps that
// reload the page or begin afresh. The marks are today's, so a board of the past only has to fit
// its own row.
fn table_fits_board(tab: BrowserTab) -> Bool {
  rows = rows_in(tab)
  left = numbers_at(tab, ".gate .side-left .gate-number")
  right = numbers_at(tab, ".gate .side-right .gate-number")
  removed = marked(tab).words().list().map(word => number_in(word))
  viewed = moment(tab).words().list().get(1).map(word => number_in(word))
  var sides = Map<Int, Int>()
  for i, row in rows {
    if row.order != rows[0].order + i or row.springs + row.hand <= row.threshold { return false }
    if row.order == viewed {
      if not (if row.way == 1 { right } else { left }).has(number_then(tab, row)) { return false }
    }

    if removed.has(row.order) { continue }
    is_missing = viewed is none and not (left + right).has(row.gate)
    if sides.get(row.gate) == row.way or is_missing { return false }
    sides[row.gate] = row.way
  }

  if viewed is not none { return true }

  has_every_row = (rows.first()?.order else 1) == 1
  left.all(number => sides.get(number) != 1 and not right.has(number))
    and right.all(number => (sides.get(number) else (if has_every_row { -1 } else { 1 })) == 1)
}

test "the history fits the board at every moment of the browser's own random steps" {
  set_time_limit(120s)
  tab = open_board("Who came first?")
  tab.press_in(gate(1), "enter")
  always(() => table_fits_board(tab), () => tab.run_random_steps(40))
}

test "a tab that looks back and replays in mid-wave ends up just like one that doesn't" {
  set_time_limit(120s)
  var rng = random.new(each(1..=3))
  address = "/?board={code.write(random_ring(edit rng))}"
  (plain, curious) = (open_page(address), open_page(address))
  for _ in 0..25 {
    (number, key) = (1 + rng.below(6), ["enter", "enter", "enter", "a", "d", "b"][rng.below(6)])
    for tab in [plain, curious] { tab.press_in(gate(number), key) }
    for _ in 0..2 {
      curious.press([",", "<", "p", "."][rng.below(4)])
      wait(35ms * rng.below(8))
    }

    curious.press("n")
    [seen, expected] = [curious, plain].map(
      tab => readings(tab) + tab.texts(css(".finger, .snap-count")) + [on_right(tab), stops(tab)]
    ) else panic("there are two tabs")
    expect seen == expected
  }

  wait(1s)
  expect history(curious) == history(plain) and history(plain).size >= 5
}
