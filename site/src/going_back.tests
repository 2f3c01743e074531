// Play on from here, and Take back.
import test_tabs { BrowserTab, becomes_true, css, wait }
import ./helpers {
  bead_offset, drag_from, gate, history, look_at_snap, marked, moment, on_right, open_board,
  open_page, open_two_waves, order, pair, readings, slide, stops, tap_each,
}

with test_tabs

fn offer(tab: BrowserTab) -> Text { tab.texts(css(".play-on")).join("") }

test "Take back drops one wave at a time, and new snaps are numbered on from the stop" {
  tab = open_two_waves()
  tab.click("Take back")
  expect tab.is_visible("9 snaps") and on_right(tab) == "1 2 3 4 5 6 7 8 9" and stops(tab) == "0 9"
  expect bead_offset(tab, 18) == -17.0 and moment(tab) == "Now"
  tap_each(tab, [18])
  expect history(tab).has("10 | 18 → | 0 | 4 | 3")
  for _ in 0..2 { tab.click("Take back") }
  expect on_right(tab) == "" and tab.is_visible("0 snaps")
  expect tab.is_disabled("Take back") and tab.is_disabled("Replay")
  tab.press("b")
  expect stops(tab) == "0"
}

test "Play on from here is offered only at a stop, and says how many snaps it drops" {
  tab = open_two_waves()
  expect offer(tab) == ""
  for snap in 0..=13 {
    look_at_snap(tab, snap)
    expected = if snap is 0 | 9 | 13 { "Play on from here drops {13 - snap} snaps" } else { "" }
    expect offer(tab) == expected
  }

  for key in [",", "h"] { tab.press(key) }
  expect moment(tab) == "Snap 12 of 13"
  for key in ["<", "h"] { tab.press(key) }
  expect moment(tab) == "Now" and order(tab) == "1→ 2→ 3→ 4→ 5→ 6→ 7→ 8→ 9→"
}

test "playing on keeps today's design and Undo's steps" {
  tab = open_page(pair)
  tap_each(tab, [1])
  tab.press_in(gate(2), "delete")
  tab.focus(gate(1))
  slide(tab, "Stiffness", 5)
  for label in ["Draw", "Add a gate"] { tab.click(label) }
  wait(1s)
  expect order(tab) == "1→ 2→ 2→" and tab.attribute(gate(2), "transform") == "translate(172 100)"

  tab.click("Look at snap 2")
  tab.click(gate(1))
  expect on_right(tab) == "1 2" and tab.attribute(gate(2), "transform") == "translate(200 100)"
  expect tab.value("Stiffness") == "3" and tab.is_disabled("Stiffness")
  tab.click("Play on from here drops 1 snap")
  expect tab.value("Stiffness") == "5" and on_right(tab) == "1" and order(tab) == "1→ 2→"
  wait(1s)
  expect history(tab)[2..] == ["3 | 2 → | 4 | 0 | 3"] and marked(tab) == "2"
  for _ in 0..3 { tab.click("Undo") }
  wait(1s)
  expect on_right(tab) == "1 2" and order(tab) == "1→ 2→ 2→" and marked(tab) == "3"
}

test "a wrong tap in a puzzle can be taken back, and a tick once earned stays" {
  tab = open_board("Combination lock")
  tap_each(tab, [3, 2])
  expect on_right(tab) == "2 3 6 7" and tab.is_visible("4 snaps")
  tab.click("Take back")
  expect on_right(tab) == "3 6" and tab.is_visible("2 snaps")
  tap_each(tab, [1, 2, 4])
  expect tab.is_visible("Solved in 8 snaps!") and stops(tab) == "0 2 4 7 8"
  look_at_snap(tab, 2)
  expect tab.is_visible("Leave a bead in each green ring. 1 of 5 in place.")
  for label in ["Back to now", "Take back"] { tab.click(label) }
  expect tab.is_visible("7 snaps") and tab.count(css(".tick")) == 1
  expect tab.is_visible("Leave a bead in each green ring. 4 of 5 in place.")
}

test "going back in the middle of a sweep ends it" {
  set_time_limit(120s)
  keys = each("b", "<h")
  tab = open_page()
  tab.click("Slow motion")
  tab.click(gate(1))
  wait(24s)
  tab.click("Sweep left")
  expect becomes_true(20s, () => readings(tab)[0] != "0 left") and readings(tab)[2] != "0 right"
  for key in keys.chars { tab.press("{key}") }
  for _ in 0..2 {
    expect readings(tab) == ["0 left", "Frame let go", "50 right"] and tab.is_visible("50 snaps")
    wait(10s)
  }
}

test "Take back ends a tap's wave, and a drag that's still held" {
  is_dragged = each(false, true)
  tab = open_board("One way only")
  if is_dragged { drag_from(tab, 80.0, 170.0, 40.0) } else { tab.click(gate(1)) }
  wait(100ms)
  expect on_right(tab) == "1 2"
  tab.press("b")
  expect tab.count(css(".finger")) == 0
  if is_dragged { tab.pointer_up() }
  wait(1s)
  expect on_right(tab) == "" and tab.is_visible("0 snaps")
}

test "a key that's held down, or a double click on a button that goes, drops no more" {
  tab = open_two_waves()
  tap_each(tab, [10])
  look_at_snap(tab, 9)
  tab.double_click("Back to now")
  expect moment(tab) == "Now" and stops(tab) == "0 9 13 18"
  tab.key_down("b")
  tab.key_repeat("b")
  tab.key_up("b")
  expect stops(tab) == "0 9 13"
  look_at_snap(tab, 9)
  tab.double_click(css(".play-on"))
  wait(1s)
  expect stops(tab) == "0 9" and tab.is_visible("9 snaps")
}

test "Take back can't get past a stop that today's springs snap a gate after, but Play on can" {
  tab = open_page("/?board=1.100.100.3.6~")
  tap_each(tab, [1])
  for label in ["Draw", "Add a gate", "Take back", "Take back"] {
    tab.click(label)
    wait(1s)
  }

  expect order(tab) == "1→ 2→" and stops(tab) == "0 1 2"
  look_at_snap(tab, 0)
  tab.click("Play on from here drops 2 snaps")
  wait(1s)
  expect on_right(tab) == "" and tab.is_visible("0 snaps")
}
