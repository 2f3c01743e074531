// Gates that come and go, and take each other's numbers.
import test_tabs { BrowserTab, css, wait }
import ./helpers {
  bead_offset, confirm_restore, draw_row, gate, history, marked, on_right, open_board, open_page,
  order, pair, tap_at, tap_each,
}
import ./rules/design { loose_gates, place_of }
import ./scenes/code

with test_tabs

fn click_each(tab: BrowserTab, labels: [Str]) {
  for label in labels {
    tab.click(label)
    wait(200ms)
  }
}

fn remove(tab: BrowserTab, number: Int) { tab.press_in(gate(number), "delete") }

// The table only draws the rows that are in view.
fn show_every_row(tab: BrowserTab) { tab.resize(1280, 2600) }

test "a row that's drawn in place of another is a fresh row" {
  tab = open_board("Your own")
  show_every_row(tab)
  draw_row(tab, 6)
  tap_each(tab, [1])
  tab.click("Undo")
  draw_row(tab, 9)
  wait(1s)
  expect tab.count(css(".gate .side-left")) == 9 and order(tab) == "1→ 2→ 3→ 4→ 5→ 6→"
  expect marked(tab) == "1 2 3 4 5 6"
  tap_each(tab, [1])
  expect order(tab) == "1→ 2→ 3→ 4→ 5→ 6→ 1→ 2→ 3→ 4→ 5→ 6→ 7→ 8→ 9→"
  expect marked(tab) == "1 2 3 4 5 6"
}

test "a removed gate that Undo brings back is on its own side" {
  tab = open_page(pair)
  tap_each(tab, [1])
  rows: List<Text> = ["1 | 1 → | 0 | 4 | 3", "2 | 2 → | 4 | 0 | 3"]
  expect history(tab) == rows
  remove(tab, 2)
  expect marked(tab) == "2"
  click_each(tab, ["Undo"])
  expect on_right(tab) == "1 2" and history(tab) == rows and marked(tab) == ""
}

test "a new gate starts on the left, from where its spring may snap it" {
  tab = open_page(pair)
  tap_each(tab, [1])
  remove(tab, 2)
  tab.click("Draw")
  tab.focus(gate(1))
  tab.click("Add a gate")
  expect on_right(tab) == "1"
  wait(1s)
  expect history(tab)[2..] == ["3 | 2 → | 4 | 0 | 3"] and marked(tab) == "2"
  click_each(tab, ["Undo", "Undo"])
  expect on_right(tab) == "1 2" and order(tab) == "1→ 2→ 2→" and marked(tab) == "3"
}

test "Undo and Redo bring back the gate that went, whichever had its number meanwhile" {
  tab = open_page("/?board=1.100.100.3.6~")
  remove(tab, 1)
  click_each(tab, ["Draw", "Add a gate", "Push"])
  tap_each(tab, [1])
  click_each(tab, ["Undo", "Undo"])
  expect tab.count(css(".gate .side-left")) == 1 and order(tab) == "1→" and marked(tab) == "1"
  click_each(tab, ["Redo", "Redo"])
  expect on_right(tab) == "1" and order(tab) == "1→" and marked(tab) == ""
}

test "a full board has room for a new gate in place of a removed one, and for no more" {
  set_time_limit(120s)
  tab = open_page("/?board={code.write(loose_gates(64))}")
  show_every_row(tab)
  tab.click("Sweep right")
  wait(1s)
  remove(tab, 10)
  tab.click("Draw")
  tap_at(tab, F64(place_of(10).x), F64(place_of(10).y))
  wait(1s)
  expect tab.texts(css(".gate .side-left .gate-number")) == ["10"] and history(tab).size == 64
  expect marked(tab) == "10"
  tab.click("Add a gate")
  expect tab.is_visible("A board holds 64 gates at most.") and tab.count(css(".gate")) == 64
}

test "a new gate isn't snapped by the finger that tapped the last one with its number" {
  tab = open_page("/?board=1.100.100.3.6~")
  tab.click("Slow motion")
  tab.click(gate(1))
  expect tab.count(css(".finger")) == 1
  for label in ["Remove", "Draw", "Add a gate"] { tab.click(label) }
  wait(2s)
  expect on_right(tab) == "" and order(tab) == "1→"
}

test "a gate that comes onto the board is drawn on its own side at once, and doesn't seem to snap" {
  tab = open_page("/?board=1.100.100.3.6~")
  tap_each(tab, [1])
  pause = each(0s, 1s)
  for (labels, offset) in [
    ("Remove,Draw,Add a gate", -17.0),
    ("Undo,Undo", 17.0),
    ("Redo,Redo", -17.0),
  ] {
    for label in labels.split(',') {
      wait(pause)
      tab.click(label)
    }

    for _ in 0..3 {
      expect bead_offset(tab, 1) == offset and tab.count(css(".glow")) == 0
      wait(100ms)
    }
  }
}

test "a gate that Restore adds is a new one, and Undo still finds the one that was removed" {
  tab = open_page("/?board=1.100.100.3.6_2.300.100.3.6~")
  remove(tab, 2)
  confirm_restore(tab)
  tap_each(tab, [1, 2])
  click_each(tab, ["Undo", "Undo"])
  expect tab.count(css(".gate")) == 2 and on_right(tab) == "1" and marked(tab) == "2"
  click_each(tab, ["Redo", "Redo"])
  expect on_right(tab) == "1 2" and marked(tab) == ""
}

test "a board whose gate has been replaced by one just like it still counts as the original" {
  tab = open_page("/?board=1.100.100.3.6~")
  remove(tab, 1)
  expect tab.is_visible("Restore the original")
  draw_row(tab, 1)
  expect not tab.is_visible("Restore the original")
  expect tab.stored(:local, "saved") == `{"boards":{},"solved":[]}`
}
