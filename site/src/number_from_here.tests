// The button, and the numbers that it gives.
import test_tabs { BrowserTab, css }
import ./helpers {
  confirm_restore, gate, history, look_at_snap, number_from, on_right, open_board, open_page, order,
  panel_title, row_at, tap_each, translation_of,
}

with test_tabs

const scattered =
  "/?board=7.100.100.3.6_2.200.100.3.6_9.300.100.5.6_4.400.100.3.6~2.7.4.0_2.9.6.0_4.9.4.0"

fn places_of(tab: BrowserTab, numbers: [Int]) -> List<(F64, F64)> {
  numbers.map(number => translation_of(tab, gate(number)))
}

fn shared_link(tab: BrowserTab) -> Text {
  tab.click("Share")
  "/?{(tab.copied() else "").cut('?').1 else ""}"
}

test "a scattered row is numbered from its end, and keeps its tuning and its springs" {
  tab = open_page(scattered)
  number_from(tab, 7)
  expect tab.is_visible("2 gates were renumbered.")
  expect row_at(tab, 100.0) == "1 2 3 4" and panel_title(tab) == "Gate 1"
  tab.focus(gate(3))
  expect tab.value("Stiffness") == "5"
  tab.click("Spring to 2")
  expect tab.value("Strength") == "6"
  tap_each(tab, [1])
  expect history(tab)
    == ["1 | 1 → | 0 | 4 | 3", "2 | 2 → | 4 | 0 | 3", "3 | 3 → | 6 | 0 | 5", "4 | 4 → | 4 | 0 | 3"]
}

test "it's one step for Undo, or none if no number changes, and it's shared like any edit" {
  tab = open_page(scattered)
  number_from(tab, 7)
  expect not tab.is_visible("No number changed.")
  tab.click("Number from here")
  expect tab.is_visible("No number changed.")
  tab.click("Undo")
  expect row_at(tab, 100.0) == "7 2 9 4" and tab.is_disabled("Undo")
  tab.click("Redo")
  expect row_at(tab, 100.0) == "1 2 3 4"
  link = shared_link(tab)
  for label in ["Draw", "Add a gate"] { tab.click(label) }
  expect panel_title(tab) == "Gate 5" and tab.count(css(".gate")) == 5
  tab.visit(link)
  expect row_at(tab, 100.0) == "1 2 3 4"
}

test "a toy's new numbers are saved, and Restore the original brings its own back" {
  set_time_limit(120s)
  tab = open_board("One way only")
  caption = tab.texts(css(".caption p"))
  number_from(tab, 18)
  expect tab.is_visible("18 gates were renumbered.") and tab.texts(css(".caption p")) == caption
  for _ in 0..2 {
    expect row_at(tab, 170.0) == "10 11 12 13 14 15 16 17 18"
    expect row_at(tab, 350.0) == "9 8 7 6 5 4 3 2 1"
    tab.reload()
  }

  tap_each(tab, [1])
  expect order(tab) == "1→ 2→ 3→ 4→" and on_right(tab) == "1 2 3 4"
  confirm_restore(tab)
  expect row_at(tab, 170.0) == "1 2 3 4 5 6 7 8 9"
}

test "a ring is numbered both ways at once, and its wave then goes in that order" {
  set_time_limit(120s)
  tab = open_board("Two rings")
  tab.resize(1280, 1600)
  inner = List.filled_by(8, i => 17 + i)
  before = places_of(tab, [2, 16, 3, 15, 9] + inner)
  number_from(tab, 1)
  expect tab.is_visible("14 gates were renumbered.")
  expect places_of(tab, [2, 3, 4, 5, 16] + inner) == before
  tap_each(tab, [1])
  expect order(tab) == List.filled_by(16, i => "{i + 1}→").join(" ")
  expect history(tab).last() == "16 | 16 → | 8 | 0 | 7"
}

test "a crossed spring counts, and gates that no springs lead to come last" {
  gates = "5.100.100.3.6_3.200.100.3.6_8.300.100.3.6_6.400.100.3.6_1.500.100.3.6"
  tab = open_page("/?board={gates}~1.6.4.0_3.5.4.0_5.8.2.1")
  number_from(tab, 8)
  expect row_at(tab, 100.0) == "2 3 1 5 4"
  expect shared_link(tab).ends_with("~1.2.2.1_2.3.4.0_4.5.4.0")
  expect tab.count(css("#spring-1-2 .crossed")) == 1 and tab.count(css(".spring .crossed")) == 1
}

test "a lone gate becomes gate 1" {
  tab = open_page("/?board=64.100.100.3.6~")
  number_from(tab, 64)
  expect tab.is_visible("1 gate was renumbered.") and row_at(tab, 100.0) == "1"
}

test "the button fits on a phone" {
  set_time_limit(120s)
  tab = open_page()
  tab.resize(360, 640)
  before = places_of(tab, [50, 49, 1])
  for target in ["Move", gate(50)] { tab.click(target) }
  (button, panel) = (tab.bounding_box("Number from here"), tab.bounding_box(css(".inspector")))
  expect panel.x < button.x and button.x + button.width < panel.x + panel.width
  expect button.y + button.height < panel.y + panel.height
  expect not tab.overflows_horizontally(css("html, .inspector, .inspector button"))
  for other in [css(".inspector header"), "Prefers", css(".inspector .note"), "Spring to 49"] {
    expect not button.overlaps(tab.bounding_box(other))
  }

  tab.click("Number from here")
  expect places_of(tab, [1, 2, 50]) == before
}

test "the Tab key reaches the button, which keeps the focus once it's pressed" {
  tab = open_page(scattered)
  tab.focus(gate(4))
  for _ in 0..20 {
    if not tab.is_focused("Number from here") { tab.press("tab") }
  }

  tab.press("enter")
  expect row_at(tab, 100.0) == "4 3 2 1" and tab.is_focused("Number from here")
}

test "the button is disabled in a puzzle and in the past, and a spring has none" {
  tab = open_board("Combination lock")
  tab.focus(gate(3))
  expect tab.is_disabled("Number from here")
  tab.click("One way only")
  tap_each(tab, [18])
  expect tab.is_enabled("Number from here")
  look_at_snap(tab, 1)
  expect tab.is_disabled("Number from here")
  for label in ["Back to now", "Spring to 17"] { tab.click(label) }
  expect panel_title(tab) == "Spring from 17 to 18" and not tab.is_visible("Number from here")
}
