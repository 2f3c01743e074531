// Which gate is which after Restore the original, as Undo then shows.
import random
import test_tabs { BrowserTab, css, wait }
import ../helpers {
  click_each, confirm_restore, drag_from, draw_row, gate, marked, number_from, on_right, open_page,
  order, remove, row_at, slide, tap_at, tap_each, translation_of,
}

with test_tabs

// A wave from the leftmost gate stalls at the third.
const row =
  "/?board=1.100.400.3.6_2.200.400.3.6_3.300.400.5.6_4.400.400.3.6~1.2.4.0_2.3.4.0_3.4.4.0"

fn nudge(tab: BrowserTab, numbers: [Int], way: Str = "down") {
  tab.press("4")
  for number in numbers { tab.press_in(gate(number), "shift+{way}") }
  tab.press("1")
}

test "a gate that was moved and renumbered keeps its side and its row through Undo after Restore" {
  set_time_limit(120s)
  moves_all = each(false, true)
  tab = open_page(row)
  number_from(tab, 4)
  if moves_all { nudge(tab, [1, 2, 3]) }
  nudge(tab, [4])
  confirm_restore(tab)
  tap_each(tab, [1])
  expect order(tab) == "1→ 2→"
  tab.click("Undo")
  wait(1s)
  expect row_at(tab, 410.0) == (if moves_all { "4 3 2 1" } else { "4" })
  expect (on_right(tab), order(tab), marked(tab)) == ("3 4", "4→ 3→", "")
  tab.click("Redo")
  wait(1s)
  expect (on_right(tab), order(tab), marked(tab)) == ("1 2", "1→ 2→", "")
}

// These are loose, and each is known by its stiffness, which is its first number and is never
// edited.
const telltales = "/?board=1.100.100.1.0_2.200.100.2.0_3.300.100.3.0_4.400.100.4.0~"

fn stiffnesses(tab: BrowserTab, within: Str = "") -> List<Text> {
  tab.texts(css(".gate {within} .bead")).sorted()
}

// Drags a gate to a place that's free, which may be where another gate began.
fn move_to(tab: BrowserTab, number: Int, x: F64, y: F64) {
  from = translation_of(tab, gate(number))
  tab.press("4")
  drag_from(tab, from.0, from.1, x - from.0, y - from.1)
  tab.pointer_up()
  tab.press("1")
}

test "however this tab has moved and renumbered them, the gates are the same ones after Restore" {
  set_time_limit(180s)
  var rng = random.new(each(1..=3))
  tab = open_page(telltales)
  for _ in 0..4 {
    for _ in 0..8 {
      number = 1 + rng.below(4)
      match rng.below(8) {
        0..=2 => number_from(tab, number)
        3..=6 => move_to(tab, number, F64(100 + 100 * rng.below(4)), F64(100 + 100 * rng.below(2)))
        else => tab.press("ctrl+z")
      }
    }

    nudge(tab, [1])
    confirm_restore(tab)

    // No two gates are tapped equally often, so the history tells them all apart.
    for number in [2, 3, 3, 4, 4, 4] { tab.click(gate(number)) }
    wait(300ms)
    tab.click("Undo")
    listed = order(tab).words().list().map(word => word.replace("→", "").replace("←", ""))
    expect listed.map(number => tab.texts(css("#gate-{number} .bead"))[0]).join("") == "233444"
    expect stiffnesses(tab, within: ".side-right") == ["2", "4"] and marked(tab) == ""
    if rng.below(2) == 0 { tab.click("Redo") }
  }
}

// Restores, taps the leftmost gate and undoes the Restore. Returns the rows, and those that are
// marked.
fn undo_a_restore(tab: BrowserTab) -> (Text, Text) {
  confirm_restore(tab)
  tap_each(tab, [1])
  tab.click("Undo")
  wait(1s)
  (order(tab), marked(tab))
}

test "another tab's edit doesn't make this one forget the gates that it has moved and renumbered" {
  set_time_limit(120s)
  (their_edit, rows) = each(("tune", "4→ 3→"), ("move", "4→ 3→"), ("renumber", "3→ 1→"))
  (tab, other) = (open_page(row), open_page(row))
  number_from(tab, 4)
  nudge(tab, [1, 2, 3, 4])
  match their_edit {
    "tune" => {
      other.focus(gate(1))
      slide(other, "Stiffness", 9)
      other.focus(gate(2))
    }
    "move" => nudge(other, [4, 3])
    else => number_from(other, 3)
  }

  wait(100ms)
  expect tab.is_disabled("Undo") and undo_a_restore(tab) == (rows, "")
}

test "gates that were moved and renumbered earlier, or in another tab, go by place and then number" {
  set_time_limit(120s)
  is_reloaded = each(true, false)
  (tab, other) = (open_page(row), open_page(row))
  number_from(other, 4)
  nudge(other, [1, 4])
  if is_reloaded { tab.reload() }

  // The two in the middle are known by their places. The two at the ends are taken for each other.
  confirm_restore(tab)
  tab.click("Slow motion")
  for number in [1, 3] { tab.click(gate(number)) }
  tab.click("Undo")
  expect (order(tab), marked(tab)) == ("1→ 2→", "")
}

test "after another tab's Restore, the gates are the original's by their places again" {
  set_time_limit(120s)
  (tab, other) = (open_page(row), open_page(row))
  number_from(tab, 4)
  nudge(tab, [1, 2, 3, 4])
  confirm_restore(other)
  nudge(tab, [3])
  expect undo_a_restore(tab) == ("1→ 2→", "")
}

test "a gate that was drawn since doesn't take a moved gate's part by standing in its place" {
  tab = open_page("/?board=1.100.100.3.6_2.300.100.3.6~")
  move_to(tab, 1, 100.0, 300.0)
  tab.click("Draw")
  tap_at(tab, 100.0, 100.0)
  number_from(tab, 3)
  expect row_at(tab, 300.0) == "2" and undo_a_restore(tab) == ("2→", "")
}

test "a gate that was drawn in place of a removed one stands for it, even if moved and renumbered" {
  tab = open_page("/?board=1.100.100.3.6_2.300.100.3.6~")
  tab.press_in(gate(1), "delete")
  draw_row(tab, 1)
  number_from(tab, 2)
  nudge(tab, [2])
  expect undo_a_restore(tab) == ("2→", "")
}

test "a gate that Restore adds is a new one, and Undo still finds the one that was removed" {
  tab = open_page("/?board=1.100.100.3.6_2.300.100.3.6~")
  remove(tab, 2)
  confirm_restore(tab)
  tap_each(tab, [1, 2])
  click_each(tab, ["Undo", "Undo"])
  expect tab.count(css(".gate")) == 2 and on_right(tab) == "1" and marked(tab) == "2"
  click_each(tab, ["Redo", "Redo"])
  expect on_right(tab) == "1 2" and marked(tab) == ""
}

test "a board whose gate has been replaced by one just like it still counts as the original" {
  tab = open_page("/?board=1.100.100.3.6~")
  remove(tab, 1)
  expect tab.is_visible("Restore the original")
  draw_row(tab, 1)
  expect not tab.is_visible("Restore the original")
  expect tab.stored(:local, "saved") == `{"boards":{},"solved":[]}`
}
