import test_tabs { BrowserTab, css, wait }
import ../helpers { board, draw_row, gate, on_right, open_board, order, panel_title }

with test_tabs

fn open_tapped_row() -> BrowserTab {
  tab = open_board("Your own")
  draw_row(tab, 9)
  tab.click(gate(1))
  wait(2s)
  tab
}

test "Clear the board asks first, and Undo still brings the design back" {
  tab = open_tapped_row()
  tab.click("Clear the board")
  expect tab.count(css(".gate")) == 9
  expect tab.has_text(css("dialog"), "Your edits and the history will go.")
  expect tab.is_focused("Cancel")
  tab.press("escape")
  expect tab.count(css("dialog")) == 0 and panel_title(tab) == "Gate 1"
  expect on_right(tab) == "1 2 3 4 5 6 7 8 9" and order(tab) == "1→ 2→ 3→ 4→ 5→ 6→ 7→ 8→ 9→"

  for label in ["Clear the board", "Clear"] { tab.click(label) }
  expect tab.count(css(".gate")) == 0 and tab.is_visible("0 snaps")
  tab.click("Undo")
  expect tab.count(css(".gate .side-left")) == 9 and tab.is_visible("0 snaps")
}

test "Restore the original asks first" {
  (answer, gates) = each(("Cancel", 17), ("Restore", 18))
  tab = open_board("One way only")
  tab.press_in(gate(9), "delete")
  tab.click("Restore the original")
  expect tab.count(css(".gate")) == 17
  expect tab.has_text(css("dialog"), "Your edits and the history will go.")
  tab.click(answer)
  expect tab.count(css(".gate")) == gates
}

test "the page's keys do nothing while the question is open, wherever one has clicked" {
  set_time_limit(120s)
  tab = open_tapped_row()
  before = (tab.screen(), tab.texts(css(".gate.selected")))
  for clicked in ["nothing", "its words", "outside"] {
    tab.click("Clear the board")
    if clicked == "its words" { tab.click(css("dialog p")) }
    if clicked == "outside" {
      tab.point_at(css("dialog"), -100.0, -100.0)
      tab.pointer_down()
      tab.pointer_up()
    }

    for key in ["a", "r", "s", "m", "2", "delete", "backspace", "ctrl+z", "escape"] {
      tab.press(key)
    }

    wait(1s)
    expect (tab.screen(), tab.texts(css(".gate.selected"))) == before
  }
}

test "no one click on a named button changes what's saved of a board" {
  set_time_limit(120s)
  title = each("Your own", "One way only")
  tab = open_board(title)
  for label in ["Draw", "Add a gate"] { tab.click(label) }
  tab.press("escape")
  saved = tab.stored(:local, "saved")
  expect saved is not none
  for label in tab.texts(css("button")).filter(text => not text.is_empty()) {
    // These two are disabled until something has snapped.
    if label is "Replay" | "Take back" {
      for key in ["1", "enter"] { tab.press_in(gate(1), key) }
    }

    tab.click(label)
    tab.press("escape")
    tab.click(css(".shelf button", text: title))
    expect (label, tab.stored(:local, "saved")) == (label, saved)
  }
}

test "an Escape that's held a little too long still leaves the selection" {
  tab = open_tapped_row()
  tab.click("Clear the board")
  tab.key_down("escape")
  tab.key_repeat("escape")
  tab.key_up("escape")
  expect tab.count(css("dialog")) == 0 and panel_title(tab) == "Gate 1"
}

test "the page's keys do nothing from a notice that shows over the question" {
  tab = open_tapped_row()
  for label in ["Share", "Clear the board"] { tab.click(label) }
  tab.press_in("Dismiss", "r")
  tab.press("enter")
  expect not tab.is_visible("A link to this board has been copied.")
  tab.press("r")
  tab.click("Cancel")
  expect tab.is_visible("9 snaps")
}

test "a finger that lifts while the question is open lets go of its gate" {
  tab = open_tapped_row()
  tab.finger_down(board(), 100.0, 100.0)
  tab.finger_move(board(), 80.0, 100.0)
  tab.press_in("Clear the board", "enter")
  tab.finger_up()
  tab.click("Cancel")
  expect tab.count(css(".finger")) == 0
}

test "the answer still decides about the history if another tab has cleared the board meanwhile" {
  (answer, count) = each(("Cancel", "9 snaps"), ("Clear", "0 snaps"))
  tab = open_tapped_row()
  tab.click("Clear the board")
  tab.store(:local, "saved", none)
  wait(1s)
  tab.click(answer)
  expect tab.count(css(".gate")) == 0 and tab.is_visible(count)
}
