import random
import test_tabs { BrowserTab, css, wait }
import ../helpers {
  board, drag_from, gate, history, on_right, open_board, open_page, order, pair, readings, slide,
}
import ../rules/design { place_of, random_ring }
import ../rules/model { Model }
import ../scenes/code

with test_tabs

// No gate can hold harder than these. The first takes over 24 to go right, and the second to go
// left.
fn open_hardest_gates() -> BrowserTab { open_page("/?board=1.400.100.12.-12_2.400.300.12.12~") }

test "a sweep goes on to the full pull if a gate needs it" {
  set_time_limit(120s)
  tab = open_hardest_gates()
  tab.click("Sweep right")
  wait(3s)
  expect readings(tab) == ["0 left", "Frame let go", "2 right"]
  tab.click("Sweep left")
  wait(3s)
  expect readings(tab) == ["2 left", "Frame let go", "0 right"]
  expect history(tab) == [
    "1 | 2 → | 0 | 13 | 12",
    "2 | 1 → | 0 | 25 | 24",
    "3 | 1 ← | 0 | 13 | 12",
    "4 | 2 ← | 0 | 25 | 24",
  ]
}

test "dragging the frame gives the full pull each way, and nothing less resets the hardest gates" {
  tab = open_hardest_gates()
  drag_from(tab, 400.0, -8.0, 20.0)
  for (dx, reading, expected) in [
    (220.0, "right by 24", "2"),
    (230.0, "right by 25", "1 2"),
    (-220.0, "left by 24", "2"),
    (-400.0, "left by 25", ""),
  ] {
    tab.point_at(board(), 400.0 + dx, -8.0)
    wait(200ms)
    expect readings(tab)[1] == "Frame pulled {reading}" and on_right(tab) == expected
  }
}

test "the ends of the handle give the full pull" {
  tab = open_hardest_gates()
  for (key, reading, expected) in [("end", "right by 25", "1 2"), ("home", "left by 25", "")] {
    tab.press_in("Pull the frame", key)
    wait(200ms)
    expect readings(tab)[1] == "Frame pulled {reading}" and on_right(tab) == expected
  }
}

test "the hardest gates give way to a drag, and to a tap" {
  tab = open_hardest_gates()
  for (y, dx) in [(100.0, 130.0), (300.0, 130.0), (300.0, -130.0)] {
    drag_from(tab, 400.0, y, dx)
    tab.pointer_up()
  }

  for _ in 0..2 { tab.click(gate(1)) }
  expect history(tab) == [
    "1 | 1 → | 0 | 25 | 24",
    "2 | 2 → | 0 | 25 | 12",
    "3 | 2 ← | 0 | 25 | 24",
    "4 | 1 ← | 0 | 13 | 12",
    "5 | 1 → | 0 | 25 | 24",
  ]
}

test "a frame that's let go stays for the whole of its wave, unless a gate needs the hand" {
  is_cut_short = each(false, true)
  tab = open_board("Stiff gates")
  tab.press_in(gate(1), "enter")
  wait(500ms)

  // Gate 5 needs a pull of 2, and gate 13 needs 3 when the wave gets there, eight beats later.
  slide(tab, "Pull the frame", 3)
  tab.press_in("Pull the frame", "enter")
  wait(300ms)
  expect readings(tab) == ["16 left", "Frame pulled right by 3", "8 right"]
  if is_cut_short { tab.press_in(gate(24), "enter") }
  wait(2s)
  expect readings(tab)[1..] == ["Frame let go", if is_cut_short { "15 right" } else { "20 right" }]
}

test "a tap keeps the finger on its gate for two and a half beats" {
  (is_slow, hold_time) = each((false, 175ms), (true, 1125ms))
  tab = open_board("One way only")
  if is_slow { tab.click("Slow motion") }
  tab.click(gate(1))
  wait(hold_time - 5ms)
  expect tab.texts(css(".finger")) == ["4"] and on_right(tab) == "1 2 3"
  wait(10ms)
  expect tab.count(css(".finger")) == 0 and on_right(tab) == "1 2 3"
}

// In each ring, gate 1 springs back unless it's held until the wave has got round to its other
// spring.
const ring_of_three = "1.100.100.1.-8_2.200.100.3.6_3.200.200.5.6~1.2.4.0_2.3.4.0_1.3.2.0"

const ring_of_four =
  "1.100.100.1.-8_2.200.100.3.6_3.200.200.3.6_4.100.200.5.6~1.2.4.0_2.3.4.0_3.4.4.0_1.4.2.0"

test "a tap outlasts a wave of two beats but not one of three, which takes a longer press" {
  (ring, is_held, expected) = each(
    (ring_of_three, false, "1→ 2→ 3→"),
    (ring_of_four, false, "1→ 2→ 3→ 1←"),
    (ring_of_four, true, "1→ 2→ 3→ 4→"),
  )
  tab = open_page("/?board={ring}")
  if is_held { drag_from(tab, 100.0, 100.0, 52.0) } else { tab.click(gate(1)) }
  wait(500ms)
  if is_held { tab.pointer_up() }
  wait(500ms)
  expect order(tab) == expected
}

test "switching Slow motion during a tap doesn't change what the tap does" {
  (ring, starts_slow, delay, expected) =
    each((ring_of_three, false, 30ms, "1→ 2→ 3→"), (ring_of_four, true, 500ms, "1→ 2→ 3→ 1←"))
  tab = open_page("/?board={ring}")
  if starts_slow { tab.press("s") }
  tab.click(gate(1))
  wait(delay)
  tab.press("s")
  wait(2s)
  expect order(tab) == expected
}

// The two fixed rings give other snaps if gate 1 is held for a beat too few, or a beat too many.
test "from rest, a tap gives the model's snaps, however quickly or slowly each beat comes" {
  set_time_limit(120s)
  (seed, ring) = each((1, ring_of_three), (2, ring_of_four), (3, ""))
  var rng = random.new(seed)
  design = code.read(ring) else random_ring(edit rng)
  tab = open_page("/?board={code.write(design)}")
  tab.set_frame_rate(2)
  for _ in 0..8 {
    tab.click("Start over")
    var model = Model { design }
    wait(450ms * model.play_out())
    for number in [1, 1 + rng.below(design.gates.size)] {
      tab.click(gate(number))
      for _ in 0..1 + rng.below(3) {
        wait([10ms, 100ms][rng.below(2)] * rng.below(10))
        tab.press("s")
      }

      wait(1200ms)
      model.tap(number)
      model.hand = :off
      wait(450ms * model.play_out())
    }

    expect order(tab) == model.snaps.map(snap => "{snap.gate}{snap.to.arrow}").join(" ")
  }
}

test "a second tap takes the finger off the first gate, and gets its own full time" {
  tab = open_page("/?board={ring_of_three}")
  tab.click(gate(1))
  wait(30ms)
  tab.click(gate(3))
  wait(170ms)
  expect tab.count(css(".finger")) == 1
  wait(10ms)
  expect tab.count(css(".finger")) == 0 and order(tab) == "1→ 3→ 2→"
}

test "a new gate isn't snapped by the finger that tapped the last one with its number" {
  tab = open_page("/?board=1.100.100.3.6~")
  tab.click("Slow motion")
  tab.click(gate(1))
  expect tab.count(css(".finger")) == 1
  for label in ["Remove", "Draw", "Add a gate"] { tab.click(label) }
  wait(2s)
  expect on_right(tab) == "" and order(tab) == "1→"
}

test "Shift and the arrows push a gate a notch at a time, and hold it until Enter" {
  tab = open_page("/?board={ring_of_four}")
  for _ in 0..9 { tab.press_in(gate(1), "shift+right") }
  wait(500ms)
  expect tab.texts(css(".finger")) == ["9"] and order(tab) == ""
  tab.press("shift+right")
  wait(500ms)
  tab.press("enter")
  wait(500ms)
  expect tab.count(css(".finger")) == 0 and order(tab) == "1→ 2→ 3→ 4→"
}

test "Enter taps a gate that the arrows have brought back to 0" {
  tab = open_page(pair)
  for key in ["right", "right", "left", "left"] { tab.press_in(gate(1), "shift+{key}") }
  wait(1s)
  expect tab.is_visible("0 snaps")
  tab.press("enter")
  wait(1s)
  expect order(tab) == "1→ 2→"
}

// Pushes a few gates of a random ring some way to the right, and then back to the left. Returns
// what the finger showed at the end of each push, and then the history.
fn push_to_and_fro(seed: Int, by_keys: Bool) -> List<Text> {
  var rng = random.new(seed), fingers = List<Text>()
  tab = open_page("/?board={code.write(random_ring(edit rng))}")
  wait(1s)
  for way_to_let_go in ["enter", "escape", "tab", "down"] {
    number = 1 + rng.below(6)
    (x, y) = (F64(place_of(number).x), F64(place_of(number).y))
    if by_keys { tab.focus(gate(number)) } else { drag_from(tab, x, y, 0.0, dy: 20.0) }

    var push = 0
    for step in List.filled(4 + rng.below(6), 1) + List.filled(rng.below(16), -1) {
      push += step
      if by_keys {
        tab.press(if step > 0 { "shift+right" } else { "shift+left" })
      } else {
        tab.point_at(board(), x + 5.0 * F64(push) + F64(push.clamp(-1, 1)), y + 20.0)
      }

      wait(100ms)
    }

    fingers += tab.texts(css(".finger"))
    if by_keys { tab.press(way_to_let_go) } else { tab.pointer_up() }
    wait(1s)
    expect tab.count(css(".finger")) == 0
  }

  rows = history(tab)
  expect rows.size >= 4
  tab.close()
  fingers + rows
}

test "the keyboard makes the same history as any slow drags of the gates" {
  set_time_limit(120s)
  seed = each(1..=3)
  expect push_to_and_fro(seed, by_keys: true) == push_to_and_fro(seed, by_keys: false)
}
