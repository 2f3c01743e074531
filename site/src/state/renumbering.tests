// Number from here: first the button and the numbers that it gives, and then that a renumbered gate
// is the same gate, whatever it has done before and whatever comes next.
import test_tabs { BrowserTab, css, wait }
import ../helpers {
  bead_offset, confirm_restore, drag_from, gate, history, look_at_snap, marked, moment, number_from,
  numbering_key, on_right, open_board, open_page, order, panel_title, row_at, slide, stops,
  tap_each, translation_of,
}

with test_tabs

const scattered =
  "/?board=7.100.100.3.6_2.200.100.3.6_9.300.100.5.6_4.400.100.3.6~2.7.4.0_2.9.6.0_4.9.4.0"

fn places_of(tab: BrowserTab, numbers: [Int]) -> List<(F64, F64)> {
  numbers.map(number => translation_of(tab, gate(number)))
}

fn shared_link(tab: BrowserTab) -> Text {
  tab.click("Share")
  "/?{(tab.copied() else "").cut('?').1 else ""}"
}

test "a scattered row is numbered from its end, and keeps its tuning and its springs" {
  tab = open_page(scattered)
  number_from(tab, 7)
  expect tab.is_visible("2 gates were renumbered.")
  expect row_at(tab, 100.0) == "1 2 3 4" and panel_title(tab) == "Gate 1"
  tab.focus(gate(3))
  expect tab.value("Stiffness") == "5"
  tab.click("Spring to 2")
  expect tab.value("Strength") == "6"
  tap_each(tab, [1])
  expect history(tab)
    == ["1 | 1 → | 0 | 4 | 3", "2 | 2 → | 4 | 0 | 3", "3 | 3 → | 6 | 0 | 5", "4 | 4 → | 4 | 0 | 3"]
}

test "it's one step for Undo, or none if no number changes, and it's shared like any edit" {
  tab = open_page(scattered)
  number_from(tab, 7)
  expect not tab.is_visible("No number changed.")
  tab.click("Number from here")
  expect tab.is_visible("No number changed.")
  tab.click("Undo")
  expect row_at(tab, 100.0) == "7 2 9 4" and tab.is_disabled("Undo")
  tab.click("Redo")
  expect row_at(tab, 100.0) == "1 2 3 4"
  link = shared_link(tab)
  for label in ["Draw", "Add a gate"] { tab.click(label) }
  expect panel_title(tab) == "Gate 5" and tab.count(css(".gate")) == 5
  tab.visit(link)
  expect row_at(tab, 100.0) == "1 2 3 4"
}

test "a toy's new numbers are saved, and Restore the original brings its own back" {
  set_time_limit(120s)
  tab = open_board("One way only")
  caption = tab.texts(css(".caption p"))
  number_from(tab, 18)
  expect tab.is_visible("18 gates were renumbered.") and tab.texts(css(".caption p")) == caption
  for _ in 0..2 {
    expect row_at(tab, 170.0) == "10 11 12 13 14 15 16 17 18"
    expect row_at(tab, 350.0) == "9 8 7 6 5 4 3 2 1"
    tab.reload()
  }

  tap_each(tab, [1])
  expect order(tab) == "1→ 2→ 3→ 4→" and on_right(tab) == "1 2 3 4"
  confirm_restore(tab)
  expect row_at(tab, 170.0) == "1 2 3 4 5 6 7 8 9"
}

test "a ring is numbered both ways at once, and its wave then goes in that order" {
  set_time_limit(120s)
  tab = open_board("Two rings")
  tab.resize(1280, 1600)
  inner = List.filled_by(8, i => 17 + i)
  before = places_of(tab, [2, 16, 3, 15, 9] + inner)
  number_from(tab, 1)
  expect tab.is_visible("14 gates were renumbered.")
  expect places_of(tab, [2, 3, 4, 5, 16] + inner) == before
  tap_each(tab, [1])
  expect order(tab) == List.filled_by(16, i => "{i + 1}→").join(" ")
  expect history(tab).last() == "16 | 16 → | 8 | 0 | 7"
}

test "a crossed spring counts, and gates that no springs lead to come last" {
  gates = "5.100.100.3.6_3.200.100.3.6_8.300.100.3.6_6.400.100.3.6_1.500.100.3.6"
  tab = open_page("/?board={gates}~1.6.4.0_3.5.4.0_5.8.2.1")
  number_from(tab, 8)
  expect row_at(tab, 100.0) == "2 3 1 5 4"
  expect shared_link(tab).ends_with("~1.2.2.1_2.3.4.0_4.5.4.0")
  expect tab.count(css("#spring-1-2 .crossed")) == 1 and tab.count(css(".spring .crossed")) == 1
}

test "a lone gate becomes gate 1" {
  tab = open_page("/?board=64.100.100.3.6~")
  number_from(tab, 64)
  expect tab.is_visible("1 gate was renumbered.") and row_at(tab, 100.0) == "1"
}

test "the button fits on a phone" {
  set_time_limit(120s)
  tab = open_page()
  tab.resize(360, 640)
  before = places_of(tab, [50, 49, 1])
  for target in ["Move", gate(50)] { tab.click(target) }
  (button, panel) = (tab.bounding_box("Number from here"), tab.bounding_box(css(".inspector")))
  expect panel.x < button.x and button.x + button.width < panel.x + panel.width
  expect button.y + button.height < panel.y + panel.height
  expect not tab.overflows_horizontally(css("html, .inspector, .inspector button"))
  for other in [css(".inspector header"), "Prefers", css(".inspector .note"), "Spring to 49"] {
    expect not button.overlaps(tab.bounding_box(other))
  }

  tab.click("Number from here")
  expect places_of(tab, [1, 2, 50]) == before
}

test "the Tab key reaches the button, which keeps the focus once it's pressed" {
  tab = open_page(scattered)
  tab.focus(gate(4))
  for _ in 0..20 {
    if not tab.is_focused("Number from here") { tab.press("tab") }
  }

  tab.press("enter")
  expect row_at(tab, 100.0) == "4 3 2 1" and tab.is_focused("Number from here")
}

test "the button is disabled in a puzzle and in the past, and a spring has none" {
  tab = open_board("Combination lock")
  tab.focus(gate(3))
  expect tab.is_disabled("Number from here")
  tab.click("One way only")
  tap_each(tab, [18])
  expect tab.is_enabled("Number from here")
  look_at_snap(tab, 1)
  expect tab.is_disabled("Number from here")
  for label in ["Back to now", "Spring to 17"] { tab.click(label) }
  expect panel_title(tab) == "Spring from 17 to 18" and not tab.is_visible("Number from here")
}

// From left to right, a wave from gate 3 gets to gate 1 and stalls at gate 4. Gate 2 is loose.
// Numbered from gate 4, they read 3, 2, 1 and 4.
const stalling = "/?board=3.100.100.3.6_1.200.100.3.6_4.300.100.5.6_2.400.100.3.6~1.3.4.0_1.4.4.0"

fn open_stalled() -> BrowserTab {
  tab = open_page(stalling)
  tap_each(tab, [3])
  expect has_first_numbers(tab)
  tab
}

fn has_first_numbers(tab: BrowserTab) -> Bool {
  (row_at(tab, 100.0), on_right(tab), order(tab), marked(tab)) == ("3 1 4 2", "3 1", "3→ 1→", "")
}

fn has_new_numbers(tab: BrowserTab) -> Bool {
  (row_at(tab, 100.0), on_right(tab), order(tab), marked(tab)) == ("3 2 1 4", "2 3", "3→ 2→", "")
}

test "each gate keeps its side and its snaps, through Undo and Redo too" {
  tab = open_stalled()
  number_from(tab, 4)
  expect bead_offset(tab, 1) < 0.0 and bead_offset(tab, 2) > 0.0 and tab.count(css(".glow")) == 0
  wait(1s)
  expect has_new_numbers(tab) and stops(tab) == "0 2"
  expect history(tab) == ["1 | 3 → | 0 | 4 | 3", "2 | 2 → | 4 | 0 | 3"]
  expect tab.attribute(css(".dot:not(.poke)"), "cy") == "33.8"
  tab.click("Undo")
  wait(1s)
  expect has_first_numbers(tab) and tab.attribute(css(".dot:not(.poke)"), "cy") == "11.3"
  tab.click("Redo")
  wait(1s)
  expect has_new_numbers(tab)
}

test "a removed gate's snaps keep its last number, and stay marked when another gate takes that" {
  tab = open_stalled()
  number_from(tab, 4)
  tab.press_in(gate(2), "delete")
  number_from(tab, 1)
  wait(1s)
  expect row_at(tab, 100.0) == "2 1 3" and on_right(tab) == "2"
  expect order(tab) == "2→ 2→" and marked(tab) == "2"
  for _ in 0..3 { tab.click("Undo") }
  wait(1s)
  expect has_first_numbers(tab)
}

test "in mid-wave, the finger stays on its gate, and the lower new number wins the next tie" {
  tab = open_page("/?board=5.100.100.3.6_9.200.100.3.6_7.300.100.3.6~5.9.4.0_7.9.4.0")
  tab.click("Slow motion")
  tab.click(gate(9))
  number_from(tab, 7)
  expect row_at(tab, 100.0) == "3 2 1" and on_right(tab) == "2" and tab.count(css(".finger")) == 1
  tab.focus(gate(2))
  expect tab.is_visible("Springs 8 + hand -4 = 4. Snaps left above 9.")
  wait(2s)
  expect order(tab) == "2→ 1→ 3→" and tab.count(css(".finger")) == 0
}

test "the selection and the focus stay with their gate or spring through Undo and Redo" {
  tab = open_page(stalling)
  number_from(tab, 4)
  tab.click("Undo")
  expect panel_title(tab) == "Gate 4"
  tab.click("Spring to 1")
  tab.click("Redo")
  expect panel_title(tab) == "Spring from 1 to 2"
  for (number, was) in [(2, 1), (3, 3)] {
    tab.focus(gate(number))
    tab.press("ctrl+z")
    expect panel_title(tab) == "Gate {was}" and tab.is_focused(gate(was))
    tab.press("ctrl+shift+z")
    expect panel_title(tab) == "Gate {number}" and tab.is_focused(gate(number))
  }
}

test "another tab's renumbering keeps each gate's side and snaps, and so do its Undo and Restore" {
  set_time_limit(120s)
  tab = open_stalled()
  other = open_page(stalling)
  number_from(other, 4)
  wait(1s)
  expect has_new_numbers(tab)
  other.click("Undo")
  wait(1s)
  expect has_first_numbers(tab)
  other.click("Redo")
  other.press_in(gate(4), "delete")
  other.focus(gate(2))
  slide(other, "Prefers", 7)
  wait(1s)
  confirm_restore(other)
  wait(1s)
  expect has_first_numbers(tab)
}

test "Undo after Restore the original renumbers the gates again, and moves none of them" {
  tab = open_page(stalling)
  number_from(tab, 4)
  confirm_restore(tab)
  expect panel_title(tab) == "Gate 4"
  tap_each(tab, [3])
  expect has_first_numbers(tab)
  tab.click("Undo")
  wait(1s)
  expect has_new_numbers(tab)
}

test "a stroke that's being drawn is taken back first, and a held slider is a step of its own" {
  tab = open_page(stalling)
  tab.click("Draw")
  tab.focus(gate(4))
  drag_from(tab, 100.0, 300.0, 150.0)
  expect tab.count(css(".gate")) == 7
  tab.press_in("Number from here", "enter")
  tab.pointer_up()
  expect row_at(tab, 100.0) == "3 2 1 4" and tab.count(css(".gate")) == 4

  tab.click("Undo")
  tab.finger_down("Stiffness", 0.5 * tab.bounding_box("Stiffness").width, 10.0)
  tab.finger_move("Stiffness", tab.bounding_box("Stiffness").width - 2.0, 10.0)
  tab.press_in("Number from here", "enter")
  tab.finger_up()
  expect row_at(tab, 100.0) == "3 2 1 4" and tab.texts(css("#gate-1 .bead")) == ["12"]
  tab.click("Undo")
  expect row_at(tab, 100.0) == "3 1 4 2" and tab.texts(css("#gate-4 .bead")) == ["12"]
}

test "the past has the numbers of then, and the history says how they differ from its own" {
  tab = open_stalled()
  number_from(tab, 4)
  tap_each(tab, [1])
  expect numbering_key(tab) == ""
  for (snap, numbers, right, key) in [
    (0, "3 1 4 2", "", "These are today's numbers."),
    (1, "3 1 4 2", "3", "These are today's numbers."),
    (2, "3 1 4 2", "3 1", "These are today's numbers. Gate 1 became 2."),
    (3, "3 2 1 4", "1 2 3", ""),
  ] {
    look_at_snap(tab, snap)
    expect (row_at(tab, 100.0), on_right(tab), numbering_key(tab)) == (numbers, right, key)
    expect order(tab) == "3→ 2→ 1→"
  }

  look_at_snap(tab, 0)
  tab.click("Replay")
  wait(1s)
  expect moment(tab) == "Now" and on_right(tab) == "1 2 3" and numbering_key(tab) == ""
}

test "going back to before a renumbering keeps today's numbers, and each gate's own side" {
  tab = open_stalled()
  tap_each(tab, [2])
  number_from(tab, 4)
  tab.click("Take back")
  wait(1s)
  expect has_new_numbers(tab)
  tab.click("Undo")
  expect has_first_numbers(tab)
}
