import test_tabs { css, wait }
import ../helpers { drag_from, gate, on_right, open_board, readings }

with test_tabs

test "keys sweep the frame, and start over" {
  tab = open_board("One way only")
  tab.press("d")
  wait(1s)
  expect readings(tab)[2] == "18 right"
  tab.press("a")
  wait(2s)
  expect readings(tab)[0] == "18 left" and tab.is_visible("36 snaps")
  tab.press("r")
  expect tab.is_visible("0 snaps")
}

test "Escape takes back a stroke, and stops a sweep" {
  tab = open_board("One way only")
  tab.press("2")
  drag_from(tab, 100.0, 450.0, 200.0)
  expect tab.count(css(".gate")) == 21
  tab.press("escape")
  tab.pointer_up()
  expect tab.count(css(".gate")) == 18 and tab.is_disabled("Undo")
  tab.press("d")
  tab.press("escape")
  wait(1s)
  expect on_right(tab) == "" and readings(tab)[1] == "Frame let go"
}

test "Delete removes a gate and can be undone, but not in a puzzle" {
  tab = open_board("One way only")
  tab.press_in(gate(3), "delete")
  expect tab.count(gate(3)) == 0
  tab.press("ctrl+z")
  expect tab.count(gate(3)) == 1
  tab.click("The tangle")
  tab.press_in(gate(3), "delete")
  tab.press("2")
  tab.press("enter")
  expect tab.count(css(".gate")) == 8
}

test "the list of keys opens and closes, and muting lasts through a reload" {
  tab = open_board("One way only")
  tab.click("Keys")
  expect tab.is_visible("Undo an edit")
  tab.click("Close")
  expect not tab.is_visible("Undo an edit")
  tab.click("Mute")
  tab.reload()
  expect tab.is_visible("Unmute")
}
