// Which gate is which after Restore the original, as Undo then shows.
import test_tabs { BrowserTab, wait }
import ./helpers {
  confirm_restore, gate, marked, number_from, on_right, open_page, order, row_at, tap_each,
}

with test_tabs

// A wave from the leftmost gate stalls at the third.
const row =
  "/?board=1.100.400.3.6_2.200.400.3.6_3.300.400.5.6_4.400.400.3.6~1.2.4.0_2.3.4.0_3.4.4.0"

fn nudge(tab: BrowserTab, numbers: [Int], way: Str = "down") {
  tab.press("4")
  for number in numbers { tab.press_in(gate(number), "shift+{way}") }
  tab.press("1")
}

test "a gate that was moved and renumbered keeps its side and its row through Undo after Restore" {
  set_time_limit(120s)
  moves_all = each(false, true)
  tab = open_page(row)
  number_from(tab, 4)
  if moves_all { nudge(tab, [1, 2, 3]) }
  nudge(tab, [4])
  confirm_restore(tab)
  tap_each(tab, [1])
  expect order(tab) == "1→ 2→"
  tab.click("Undo")
  wait(1s)
  expect row_at(tab, 410.0) == (if moves_all { "4 3 2 1" } else { "4" })
  expect (on_right(tab), order(tab), marked(tab)) == ("3 4", "4→ 3→", "")
  tab.click("Redo")
  wait(1s)
  expect (on_right(tab), order(tab), marked(tab)) == ("1 2", "1→ 2→", "")
}
