// The past can be read, and nothing that's done there reaches the present.
import test_tabs { BrowserTab, css, wait }
import ../helpers {
  board, drag_from, gate, history, look_at_snap, moment, on_right, open_board, open_page,
  open_two_waves, order, panel_title, readings, saved_board, slide, stops, tap_at, tap_each,
}

with test_tabs

const why = "The past can't be changed. Go back to now first."

test "a gate of the past can be read, but the keys neither push it nor remove it" {
  tab = open_two_waves()
  look_at_snap(tab, 5)
  expect tab.is_visible("The past can't be pushed or edited.")
  tab.click(gate(6))
  expect tab.texts(css(".selected .gate-number")) == ["6"] and not tab.is_visible(why)
  expect tab.is_visible("Springs 4 + hand 0 = 4. Snaps right above 3.")
  for key in ["d", "delete", "escape"] { tab.press(key) }
  expect tab.count(css(".toast")) == 1 and tab.is_visible(why)
  wait(1s)
  expect tab.count(css(".gate")) == 18 and tab.is_visible("13 snaps")
  expect on_right(tab) == "1 2 3 4 5 6 7 8 9 15 16 17 18"
}

const three_gates = "1.100.100.3.6_2.300.100.3.6_3.500.100.3.6~1.2.4.0"

// Gates 1 and 2 have snapped, and there's a step each for Undo and Redo.
fn open_edited() -> BrowserTab {
  tab = open_page("/?board={three_gates}")
  tap_each(tab, [1])
  for stiffness in [4, 5] { slide(tab, "Stiffness", stiffness) }
  tab.click("Undo")
  tab
}

fn present(tab: BrowserTab) -> (List<Text>, Text?) {
  places = [1, 2, 3].map(number => tab.attribute(gate(number), "transform") else "")
  can_step = "{tab.is_enabled("Undo")} {tab.is_enabled("Redo")}"
  drawn = tab.texts(css(".gate, .spring")) + places + readings(tab) + history(tab)
  (drawn + [on_right(tab), stops(tab), can_step], tab.stored(:local, "saved"))
}

test "with any tool, no tap, drag or key in the past changes the present or what's saved" {
  set_time_limit(120s)
  tab = open_edited()
  before = present(tab)
  look_at_snap(tab, 1)
  tab.click(each("Push", "Draw", "Join", "Move"))
  for (x, y, title) in [
    (100.0, 100.0, "Gate 1"),
    (500.0, 100.0, "Gate 3"),
    (200.0, 100.0, "Spring from 1 to 2"),
    (400.0, 300.0, "How it works"),
  ] {
    tap_at(tab, x, y)
    expect panel_title(tab) == title
  }

  for (x, y) in [(300.0, 100.0), (400.0, 300.0), (400.0, -8.0)] {
    drag_from(tab, x, y, 200.0)
    wait(200ms)
    tab.pointer_up()
  }

  expect tab.is_visible(why)
  for key in [
    "enter", "shift+right", "shift+down", "a", "d", "delete", "ctrl+z", "ctrl+shift+z", "b", "h",
  ] {
    tab.press_in(gate(3), key)
  }

  wait(1s)
  expect moment(tab) == "Snap 1 of 2"
  tab.click("Back to now")
  expect present(tab) == before
}

test "the controls that push or edit are disabled in the past, and only there" {
  tab = open_edited()
  tab.click("Draw")
  controls = "Undo,Redo,Add a gate,Remove,Sweep left,Sweep right,Pull the frame,Take back"
  for names in ["{controls},Stiffness,Prefers", "{controls},Strength,Crossed"] {
    labels = names.split(',').list()
    expect labels.all(label => tab.is_enabled(label))
    tab.press(",")
    expect labels.all(label => tab.is_disabled(label))
    tab.press("n")
    if tab.is_visible("Spring to 2") { tab.click("Spring to 2") }
  }
}

test "looking back first lets go of a gate, the frame or a stroke" {
  set_time_limit(120s)
  tab = open_edited()
  before = present(tab)
  for (tool, x, y, dx) in [
    ("Push", 500.0, 100.0, 12.0),
    ("Push", 400.0, 300.0, 20.0),
    ("Draw", 100.0, 300.0, 200.0),
    ("Join", 300.0, 100.0, 200.0),
    ("Move", 500.0, 100.0, 100.0),
  ] {
    tab.click(tool)
    drag_from(tab, x, y, dx)
    for key in [",", "n"] { tab.press(key) }
    tab.point_at(board(), x + dx + 50.0, y)
    tab.pointer_up()
    expect present(tab) == before
  }

  tab.click("Push")
  for held in [gate(3), "Pull the frame"] {
    tab.press_in(held, "shift+right")
    expect present(tab) != before or tab.count(css(".finger")) == 1
    for key in [",", "n"] { tab.press(key) }
    expect present(tab) == before and tab.count(css(".finger")) == 0
  }
}

test "looking back lets go of a slider, which keeps its value" {
  tab = open_edited()
  width = tab.bounding_box("Stiffness").width
  tab.finger_down("Stiffness", 0.3 * width, 10.0)
  tab.finger_move("Stiffness", 0.99 * width, 10.0)
  tab.press(",")
  expect tab.value("Stiffness") == "3"
  expect (tab.stored(:local, "saved") else "").contains("1.100.100.12.6")
  tab.finger_up()
  tab.press("n")
  expect tab.value("Stiffness") == "12"
}

test "a press that began in the past doesn't tap the present" {
  tab = open_edited()
  look_at_snap(tab, 1)
  drag_from(tab, 500.0, 100.0, 0.0)
  tab.press("n")
  tab.pointer_up()
  expect order(tab) == "1→ 2→"
}

test "another tab's edit arrives unseen, and leaves the snap and the selection" {
  tab = open_edited()
  look_at_snap(tab, 2)
  tab.click(gate(2))
  tab.store(:local, "saved", saved_board(three_gates, "1.100.100.3.6_3.500.100.3.6~1.3.4.0"))
  wait(1s)
  expect moment(tab) == "Snap 2 of 3" and on_right(tab) == "1 2"
  expect panel_title(tab) == "Gate 2"
  expect history(tab)[1..] == ["2 | 2 → (removed gate) | 4 | 0 | 3", "3 | 3 → | 4 | 0 | 3"]
  tab.press("escape")
  expect on_right(tab) == "1 3" and panel_title(tab) == "How it works"
}

test "a pattern that a puzzle only passed through doesn't solve it" {
  tab = open_board("A light touch")
  tap_each(tab, [1])
  for push in [3, -3, 25] {
    slide(tab, "Pull the frame", push)
    wait(1s)
  }

  look_at_snap(tab, 10)
  wait(1s)
  expect tab.is_visible("Leave a bead in each green ring. 3 of 3 in place.")
  expect tab.count(css(".tick")) == 0
}
