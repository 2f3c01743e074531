// What README.md gives as the page's known limits. None of these is wanted, so when one is mended,
// turn its test round and take it out of README.md. Undo's 200 steps are in state/undoing.tests.
import test_tabs { css, wait }
import ./helpers {
  board, confirm_restore, drag_from, gate, number_from, on_right, open_board, open_page, order,
  panel_title, saved_board, tap_each, translation_of,
}

with test_tabs

test "a stroke that crosses itself can stiffen one of its own gates without saying so" {
  tab = open_board("Your own")
  drag_from(tab, 100.0, 260.0, 370.0)
  for (x, y) in [(470.0, 80.0), (245.0, 80.0), (245.0, 460.0)] { tab.point_at(board(), x, y) }
  tab.pointer_up()
  expect tab.texts(css("#gate-3 .bead")) == ["5"] and tab.count(css(".toast")) == 0
}

test "once Undo has taken the selected gate, an Undo across a renumbering can select another" {
  tab = open_page("/?board=1.100.100.3.6_2.200.100.3.6_4.300.100.3.6~1.2.4.0_2.4.4.0")
  number_from(tab, 1)
  tab.focus(gate(3))
  for label in ["Draw", "Add a gate", "Undo"] { tab.click(label) }
  expect panel_title(tab) == "How it works"
  tab.click("Undo")
  expect panel_title(tab) == "Gate 4" and translation_of(tab, gate(4)) == (300.0, 100.0)
}

test "a reload can open the board that another tab chose last" {
  tab = open_board("Forks")
  _ = open_board("Brackets")
  tab.reload()
  expect tab.texts(css(".caption h2")) == ["Brackets"]
}

test "after another tab's Restore, a new gate in a removed gate's place is taken for that gate" {
  set_time_limit(120s)
  (tab, other) = (open_board("Frame memory"), open_board("Frame memory"))
  for number in [3, 10] { other.press_in(gate(number), "delete") }
  other.focus(gate(9))
  for label in ["Draw", "Add a gate"] { other.click(label) }
  wait(100ms)
  tap_each(tab, [3])
  expect (on_right(tab), order(tab)) == ("3", "3→")
  confirm_restore(other)
  wait(100ms)
  expect (on_right(tab), order(tab)) == ("10", "10→")
}

test "a link that's cut short between two springs opens without the rest, and with no warning" {
  tab = open_page("/?board=1.100.100.3.6_2.200.100.3.6_3.300.100.3.6~1.2.4.0")
  expect tab.count(css(".gate")) == 3 and tab.count(css(".spring")) == 1
  expect tab.count(css(".toast")) == 0
}

test "one edit replaces an unreadable record of boards, after the warning" {
  tab = open_board("Your own")
  tab.store(:local, "saved", saved_board("forks", "1.100.100.3.6~").replace("[]}", ""))
  wait(100ms)
  expect tab.is_visible("Your saved boards couldn't be read. Editing will replace what was saved.")
  tab.click("Add a gate")
  expect tab.stored(:local, "saved") == saved_board("own", "1.76.76.3.6~")
}
