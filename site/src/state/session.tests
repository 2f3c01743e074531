import test_tabs { BrowserTab, css, wait }
import ../helpers {
  bead_offset, gate, history, on_right, open_board, open_page, order, readings, confirm_restore,
  slide,
}

with test_tabs

test "choosing a board in the middle of a sweep gives a fresh one that nothing is pushing" {
  tab = open_page()
  tab.click("Sweep right")
  wait(150ms)
  tab.click("Who came first?")
  wait(1s)
  expect tab.texts(css(".caption h2")) == ["Who came first?"]
  expect readings(tab) == ["18 left", "Frame let go", "0 right"] and tab.is_visible("0 snaps")
  expect tab.count(css(".spring .crossed.strained")) == 1
}

test "the race remembers which gate was poked first" {
  tab = open_page()
  tab.click("Who came first?")
  for number in [10, 1] {
    tab.press_in(gate(number), "enter")
    wait(1s)
  }

  expect on_right(tab) == "1 2 3 4 10 11 12 13 14 15 16 17 18"
  expect order(tab) == "10→ 11→ 12→ 13→ 14→ 15→ 16→ 17→ 18→ 1→ 2→ 3→ 4→"
}

test "Start over stops a wave, and clears the board and its history together" {
  tab = open_page()
  tab.press_in(gate(1), "enter")
  wait(150ms)
  tab.click("Start over")
  expect bead_offset(tab, 1) == -17.0
  wait(500ms)
  expect on_right(tab) == "" and tab.is_visible("0 snaps")
}

// A board that has been edited, and has had a wave that stalled.
fn open_used_board() -> BrowserTab {
  tab = open_board("Stiff gates")
  tab.focus(gate(24))
  slide(tab, "Stiffness", 9)
  tab.press_in(gate(1), "enter")
  wait(500ms)
  expect has_kept_wave(tab)
  tab
}

fn has_kept_wave(tab: BrowserTab) -> Bool {
  on_right(tab) == "1 2 3 4" and order(tab) == "1→ 2→ 3→ 4→"
}

fn is_fresh(tab: BrowserTab) -> Bool { on_right(tab) == "" and tab.is_visible("0 snaps") }

test "the other buttons and keys keep the sides and the history" {
  set_time_limit(120s)
  tab = open_used_board()
  for label in [
    "Undo", "Redo", "Number from here", "Draw", "Add a gate", "Remove", "Push", "Slow motion",
    "Mute", "Share", "Keys", "Close",
  ] {
    tab.click(label)
    expect has_kept_wave(tab)
  }

  for key in ["delete", "ctrl+z", "ctrl+shift+z", "2", "3", "4", "1", "s", "m", "escape"] {
    tab.press_in(gate(if key == "delete" { 24 } else { 23 }), key)
    expect has_kept_wave(tab)
  }
}

test "another tab's edit keeps the sides and the history, and so does its Restore" {
  set_time_limit(120s)
  tab = open_used_board()
  other = open_page()
  other.press_in(gate(20), "delete")
  wait(100ms)
  expect tab.count(gate(20)) == 0 and has_kept_wave(tab)
  confirm_restore(other)
  wait(100ms)
  expect tab.count(gate(20)) == 1 and has_kept_wave(tab)
}

test "removing a board's last gate keeps the history" {
  tab = open_page("/?board=1.100.100.3.6~")
  tab.press_in(gate(1), "enter")
  tab.press("delete")
  expect tab.count(css(".gate")) == 0 and order(tab) == "1→"
  tab.click("Undo")
  expect on_right(tab) == "1" and order(tab) == "1→"
}

test "restoring a board begins afresh" {
  tab = open_used_board()
  confirm_restore(tab)
  expect is_fresh(tab)
}

test "choosing the board that's already open keeps its sides and its history" {
  tab = open_used_board()
  tab.click("Stiff gates")
  expect has_kept_wave(tab)
}

test "a board that was cleared by mistake can be brought back after a click on its name" {
  tab = open_board("Your own")
  for label in ["Add a gate", "Clear the board", "Clear", "Your own"] { tab.click(label) }
  expect tab.is_enabled("Undo")
  tab.click("Undo")
  expect tab.count(css(".gate")) == 1
}

test "clearing one's own board begins afresh, and Undo brings back only its design" {
  tab = open_board("Your own")
  tab.click("Add a gate")
  tab.click("Push")
  tab.press_in(gate(1), "enter")
  expect on_right(tab) == "1" and order(tab) == "1→"
  confirm_restore(tab)
  tab.click("Undo")
  expect tab.count(css(".gate")) == 1 and is_fresh(tab)
}

test "slack springs show their strengths only on a board where those differ" {
  tab = open_page()
  expect tab.count(css(".spring .pull")) == 0
  tab.click("One way only")
  expect tab.count(css(".spring .pull")) == 16
  expect tab.texts(css("#spring-4-5 .pull")) == ["6"]
    and tab.texts(css("#spring-5-6 .pull")) == ["4"]
}

test "a sweep resets a row in its own order, starting from the gate that's easiest to bring back" {
  tab = open_page("/?board=1.100.100.3.9_2.200.100.3.2_3.300.100.3.5~1.2.4.0_2.3.4.0")
  tab.press_in(gate(1), "enter")
  wait(500ms)
  tab.click("Sweep left")
  wait(2s)
  expect history(tab)[3..] == ["4 | 2 ← | 0 | 6 | 5", "5 | 3 ← | 4 | 6 | 8", "6 | 1 ← | 4 | 9 | 12"]
}

test "on every board, choosing it again changes nothing that shows" {
  set_time_limit(120s)
  tab = open_page("/?board=1.100.100.3.6_2.300.100.3.6~")
  for title in tab.texts(css(".shelf button span")) {
    tab.click(title)
    if tab.count(css(".toolbar")) == 1 {
      for label in ["Draw", "Add a gate", "Move"] { tab.click(label) }
    }

    tab.press("d")
    tab.press_in(gate(1), "enter")
    wait(200ms)
    before = tab.screen()
    tab.click(css(".shelf [aria-current=true]"))
    expect tab.screen() == before
  }
}
