import test_tabs { BrowserTab, css, wait }
import ../helpers {
  board, click_each, drag_from, draw_row, gate, history, marked, on_right, open_board, open_page,
  order, pair, panel_title, remove, slide, tap_at, tap_each,
}
import ../rules/design { loose_gates, place_of }
import ../scenes/code

with test_tabs

fn counts(tab: BrowserTab) -> (Int, Int) { (tab.count(css(".gate")), tab.count(css(".spring"))) }

test "a row that's drawn in one stroke carries a wave, and is undone in one step" {
  tab = open_board("Your own")
  expect tab.is_visible("Drag here to draw a row of gates")
  drag_from(tab, 100.0, 100.0, 250.0)
  tab.pointer_up()
  expect counts(tab) == (4, 3) and not tab.is_visible("Drag here to draw a row of gates")
  tab.click("Push")
  tab.click(gate(4))
  wait(500ms)
  expect order(tab) == "4→ 3→ 2→ 1→"
  tab.click("Undo")
  expect counts(tab) == (0, 0) and tab.is_disabled("Undo")
}

test "a stroke that's interrupted leaves nothing behind" {
  tab = open_board("Your own")
  tab.finger_down(board(), 100.0, 100.0)
  tab.finger_move(board(), 300.0, 100.0)
  expect counts(tab) == (3, 2)
  tab.cancel_touch()
  expect counts(tab) == (0, 0) and tab.is_disabled("Undo")
}

test "two gates are joined by two taps or by a drag, and only once" {
  tab = open_board("One way only")
  tab.click("Join")
  for number in [1, 10, 10, 1] { tab.click(gate(number)) }
  expect counts(tab) == (18, 17) and tab.is_visible("Spring from 1 to 10")
  drag_from(tab, 720.0, 170.0, 0.0, 180.0)
  tab.pointer_up()
  expect counts(tab) == (18, 18) and tab.is_visible("Spring from 9 to 18") and on_right(tab) == ""
}

test "a spring that's dropped on nothing, or on its own gate, isn't made" {
  tab = open_board("One way only")
  tab.click("Join")
  drag_from(tab, 80.0, 170.0, 0.0, 90.0)
  expect tab.count(css(".loose-spring")) == 1
  tab.pointer_up()
  tab.click(gate(12))
  tab.click(gate(12))
  expect counts(tab) == (18, 16) and tab.count(css(".loose-spring, .first-end")) == 0
}

test "a half-made spring is dropped if its gate is taken away" {
  tab = open_board("Your own")
  for _ in 0..2 { tab.click("Add a gate") }
  tab.click("Join")
  tab.click(gate(2))
  expect tab.is_visible("Now pick a gate to join to gate 2.")
  tab.click("Undo")
  expect tab.is_visible("Pick two gates to join with a spring.")
}

test "a seventh spring is refused, with the reason" {
  tab = open_board("Frame memory")
  tab.click("Join")
  for other in 2..=8 {
    tab.press_in(gate(1), "enter")
    tab.press_in(gate(other), "enter")
  }

  expect counts(tab) == (50, 6) and tab.is_visible("A gate's springs can't add up to more than 24.")
}

test "a spring that needs stiffer gates says which, whether it's joined, drawn or strengthened" {
  (way, expected) = each(
    ("Join", "Gates 1 and 2 were stiffened to carry their springs."),
    ("Draw", "Gates 1 and 2 were stiffened to carry their springs."),
    ("Add a gate", "Gate 1 was stiffened to carry its springs."),
    ("Strength", "Gate 1 was stiffened to carry its springs."),
  )
  tab = open_page("/?board=1.100.100.1.0_2.172.100.1.0_3.100.300.3.6~1.3.1.0")
  tab.focus(gate(1))
  match way {
    "Join" => {
      tab.click("Join")
      for number in [1, 2] { tab.click(gate(number)) }
    }
    "Draw" => {
      tab.click("Draw")
      drag_from(tab, 100.0, 100.0, 72.0)
      tab.pointer_up()
    }
    "Add a gate" => for label in ["Draw", "Add a gate"] { tab.click(label) }
    else => {
      tab.click("Spring to 3")
      slide(tab, "Strength", 5)
    }
  }

  expect tab.is_visible(expected) and tab.texts(css("#gate-1 .bead")) == ["3"]
}

test "a new gate takes a removed one's number, and not its side" {
  tab = open_page("/?board=1.100.100.3.6_2.300.100.3.6~")
  tab.click(gate(1))
  wait(200ms)
  for label in ["Remove", "Draw", "Add a gate", "Push"] { tab.click(label) }
  expect on_right(tab) == "" and order(tab) == "1→"
  tab.click(gate(1))
  expect on_right(tab) == "1" and order(tab) == "1→ 1→"
}

test "a new gate starts on the left, from where its spring may snap it" {
  tab = open_page(pair)
  tap_each(tab, [1])
  remove(tab, 2)
  tab.click("Draw")
  tab.focus(gate(1))
  tab.click("Add a gate")
  expect on_right(tab) == "1"
  wait(1s)
  expect history(tab)[2..] == ["3 | 2 → | 4 | 0 | 3"] and marked(tab) == "2"
  click_each(tab, ["Undo", "Undo"])
  expect on_right(tab) == "1 2" and order(tab) == "1→ 2→ 2→" and marked(tab) == "3"
}

// The table only draws the rows that are in view.
fn show_every_row(tab: BrowserTab) { tab.resize(1280, 2600) }

test "a row that's drawn in place of another is a fresh row" {
  tab = open_board("Your own")
  show_every_row(tab)
  draw_row(tab, 6)
  tap_each(tab, [1])
  tab.click("Undo")
  draw_row(tab, 9)
  wait(1s)
  expect tab.count(css(".gate .side-left")) == 9 and order(tab) == "1→ 2→ 3→ 4→ 5→ 6→"
  expect marked(tab) == "1 2 3 4 5 6"
  tap_each(tab, [1])
  expect order(tab) == "1→ 2→ 3→ 4→ 5→ 6→ 1→ 2→ 3→ 4→ 5→ 6→ 7→ 8→ 9→"
  expect marked(tab) == "1 2 3 4 5 6"
}

test "a full board has room for a new gate in place of a removed one, and for no more" {
  set_time_limit(120s)
  tab = open_page("/?board={code.write(loose_gates(64))}")
  show_every_row(tab)
  tab.click("Sweep right")
  wait(1s)
  remove(tab, 10)
  tab.click("Draw")
  tap_at(tab, F64(place_of(10).x), F64(place_of(10).y))
  wait(1s)
  expect tab.texts(css(".gate .side-left .gate-number")) == ["10"] and history(tab).size == 64
  expect marked(tab) == "10"
  tab.click("Add a gate")
  expect tab.is_visible("A board holds 64 gates at most.") and tab.count(css(".gate")) == 64
}

test "a moved gate stops short of another, and isn't pushed" {
  tab = open_board("One way only")
  tab.click("Move")
  drag_from(tab, 80.0, 170.0, 0.0, 100.0)
  reached = tab.attribute(gate(1), "transform")
  expect reached == "translate(80 270)"
  tab.pointer_up()
  for _ in 0..3 { tab.press_in(gate(1), "shift+down") }
  expect tab.attribute(gate(1), "transform") == reached and on_right(tab) == ""
  tab.press("shift+left")
  expect tab.attribute(gate(1), "transform") == "translate(70 270)"
}

test "a tap on a spring selects it for tuning" {
  tab = open_board("One way only")
  tab.click("Move")
  tap_at(tab, 345.0, 170.0)
  expect tab.is_visible("Spring from 4 to 5") and tab.value("Strength") == "6"
  slide(tab, "Strength", 5)
  tab.click("Push")
  tab.click(gate(1))
  wait(1s)
  expect on_right(tab) == "1 2 3 4"
}

test "a row can be built from the keyboard" {
  tab = open_board("Your own")
  tab.click("Add a gate")
  tab.press_in(gate(1), "enter")
  tab.press("enter")
  expect counts(tab) == (3, 2) and tab.is_focused(gate(3))
}

test "a tap on one of several springs that run close together selects that one" {
  tab = open_board("Counting pokes")
  tab.click("Move")
  tap_at(tab, 387.5, 391.0)
  expect panel_title(tab) == "Spring from 1 to 6"
}

// Draws from gate 3, which is at this height, until level with gate 1, and then on to `end`.
fn draw_to_gate_1(tab: BrowserTab, y: F64, end: F64) {
  tab.click("Draw")
  drag_from(tab, 400.0, y, -100.0)
  tab.point_at(board(), 300.0, end)
  tab.pointer_up()
}

test "a stroke that ends on a gate's number or foot closes the ring, in one step" {
  (y, end) = each((200, 265.5), (400, 333.0))
  tab = open_page("/?board=1.300.300.3.6_2.400.300.3.6_3.400.{y}.3.6~1.2.4.0_2.3.4.0")
  draw_to_gate_1(tab, F64(y), end)
  expect counts(tab) == (4, 4) and tab.count(css("#spring-3-4, #spring-1-4")) == 2
  tab.click("Undo")
  expect counts(tab) == (3, 2) and tab.is_disabled("Undo")
}

test "it has the same limits and messages as one that ends on the gate's middle" {
  end = each(265.5, 300.0)
  (stiffness, strength, springs, message) = each(
    (5, 2, 5, "Gate 1 was stiffened to carry its springs."),
    (9, 8, 4, "A gate's springs can't add up to more than 24."),
  )
  gates = "1.300.300.{stiffness}.6_2.400.300.3.6_3.400.200.3.6_4.200.300.3.6_5.300.400.3.6"
  tab = open_page("/?board={gates}~1.2.{strength}.0_1.4.6.0_1.5.8.0")
  draw_to_gate_1(tab, 200.0, end)
  expect counts(tab) == (6, springs) and tab.is_visible(message)
  expect panel_title(tab) == "Gate 1"
}
