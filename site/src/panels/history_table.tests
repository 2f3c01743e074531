import test_tabs { css, wait }
import ../helpers { gate, history, is_in_view, marked, moment, on_right, open_page, open_two_waves }

with test_tabs

test "the history lists each snap with the pushes that caused it" {
  tab = open_page()
  tab.press_in(gate(7), "enter")
  wait(150ms)
  expect tab.is_visible("5 snaps") and not tab.is_visible("Nothing has snapped yet.")
  expect history(tab) == [
    "1 | 7 → | 0 | 4 | 3",
    "2 | 6 → | 4 | 0 | 3",
    "3 | 8 → | 4 | 0 | 3",
    "4 | 5 → | 4 | 0 | 3",
    "5 | 9 → | 4 | 0 | 3",
  ]
}

test "scrolling through a long history passes every snap once, in order" {
  set_time_limit(120s)
  tab = open_page()
  tab.press_in(gate(1), "enter")
  wait(4s)
  tab.click("Sweep left")
  wait(5s)

  var seen = Set<Text>()
  for _ in 0..20 {
    for row in history(tab).reversed() { seen.add(row) }
    tab.scroll_by(css(".snaps"), 0.0, 200.0)
    wait(100ms)
  }

  expect seen.size == 100
  var brought_back = Set<Text>(), place = 100
  for row in seen {
    [number, snap, ..] = row.split_text(" | ").list() else panic("a row is too short")
    expect number == "{place}"
    if place > 50 { brought_back.add(snap) } else { expect snap == "{place} →" }
    place -= 1
  }

  for number in 1..=50 { expect brought_back.has("{number} ←") }
}

test "the thresholds aren't cut off at the table's edge" {
  tab = open_page()
  tab.click("Sweep right")
  wait(1s)
  expect not tab.overflows_horizontally(css(".snaps"))
}

test "the table still fits its panel when its widest rows are marked" {
  set_time_limit(120s)
  tab = open_page()
  tab.click("Sweep right")
  wait(1s)
  tab.press_in(gate(50), "delete")
  for (width, height) in [(1920, 1080), (1000, 600), (360, 640)] {
    tab.resize(width, height)
    expect marked(tab) == "50"
    for part in ["html", ".sidebar", ".history", ".snaps", ".snaps td"] {
      expect (width, part, tab.overflows_horizontally(css(part))) == (width, part, false)
    }
  }
}

test "picking a row shows that snap, with the hand as it was" {
  tab = open_two_waves()
  tab.resize(1280, 1000)
  tab.point_at(css(".snaps tr:has([aria-label='Look at snap 3'])"), 200.0, 10.0)
  tab.pointer_down()
  tab.pointer_up()
  expect moment(tab) == "Snap 3 of 13" and on_right(tab) == "1 2 3" and is_in_view(tab, 3)
  expect tab.texts(css(".finger")) == ["4"] and history(tab).size == 13
  expect tab.attribute(css(".finger"), "transform") == "translate(99.55 170)"
  expect tab.attribute(css(".viewed"), "cx") == "18.3"
    and tab.attribute(css(".viewed"), "cy") == "12.5"
  for _ in 0..2 { tab.click("Forward a snap") }
  expect on_right(tab) == "1 2 3 4 5" and tab.count(css(".finger")) == 0
  tab.press_in("Look at snap 10", "enter")
  expect moment(tab) == "Snap 10 of 13" and is_in_view(tab, 10)
  tab.press("escape")
  expect tab.count(css(".viewed, .cursor, .snaps [aria-current=true]")) == 0
}
