import test_tabs { css, wait }
import ../helpers {
  gate, history, is_in_view, look_at_snap, marked, moment, on_right, open_board, open_page,
  open_two_waves, order, pair, slide,
}

with test_tabs

test "the history starts empty" {
  tab = open_page()
  expect tab.is_visible("Nothing has snapped yet.") and tab.is_visible("0 snaps")
  expect tab.count(css(".dot")) == 0
}

test "the history lists each snap with the pushes that caused it" {
  tab = open_page()
  tab.press_in(gate(7), "enter")
  wait(150ms)
  expect tab.is_visible("5 snaps") and not tab.is_visible("Nothing has snapped yet.")
  expect history(tab) == [
    "1 | 7 → | 0 | 4 | 3",
    "2 | 6 → | 4 | 0 | 3",
    "3 | 8 → | 4 | 0 | 3",
    "4 | 5 → | 4 | 0 | 3",
    "5 | 9 → | 4 | 0 | 3",
  ]
}

test "the chart has a dot for each snap, placed by its order and its gate" {
  tab = open_page()
  tab.press_in(gate(50), "enter")
  wait(100ms)
  expect order(tab) == "50→ 49→" and tab.count(css(".dot")) == 2
  (poked, pulled) = (css(".dot.poke"), css(".dot.to-right:not(.poke)"))
  expect tab.attribute(poked, "cx") == "1.3" and tab.attribute(poked, "cy") == "89.1"
  expect tab.attribute(pulled, "cx") == "4" and tab.attribute(pulled, "cy") == "87.3"
}

test "a long history is all kept, and the chart shows its end" {
  set_time_limit(120s)
  tab = open_page()
  for label in ["Sweep right", "Sweep left", "Sweep right", "Sweep left"] {
    tab.click(label)
    wait(5s)
  }

  expect tab.is_visible("200 snaps") and tab.is_visible("from snap 51")
  expect tab.count(css(".dot.to-left")) == 100 and tab.count(css(".dot.to-right")) == 50
  expect tab.texts(css(".snaps td")).first() == "200"
}

test "scrolling through a long history passes every snap once, in order" {
  set_time_limit(120s)
  tab = open_page()
  tab.press_in(gate(1), "enter")
  wait(4s)
  tab.click("Sweep left")
  wait(5s)

  var seen = Set<Text>()
  for _ in 0..20 {
    for row in history(tab).reversed() { seen.add(row) }
    tab.scroll_by(css(".snaps"), 0.0, 200.0)
    wait(100ms)
  }

  expect seen.size == 100
  var brought_back = Set<Text>(), place = 100
  for row in seen {
    [number, snap, ..] = row.split_text(" | ").list() else panic("a row is too short")
    expect number == "{place}"
    if place > 50 { brought_back.add(snap) } else { expect snap == "{place} →" }
    place -= 1
  }

  for number in 1..=50 { expect brought_back.has("{number} ←") }
}

test "the thresholds aren't cut off at the table's edge" {
  tab = open_page()
  tab.click("Sweep right")
  wait(1s)
  expect not tab.overflows_horizontally(css(".snaps"))
}

test "a removed gate's snaps are marked in the chart too, and a screen reader is told" {
  tab = open_page(pair)
  tab.press_in(gate(1), "enter")
  wait(500ms)
  key = "× marks the snap of a removed gate."
  expect tab.name_of(css(".chart")) == "Which gate snapped when" and not tab.is_visible(key)
  tab.press_in(gate(2), "delete")
  expect history(tab) == ["1 | 1 → | 0 | 4 | 3", "2 | 2 → (removed gate) | 4 | 0 | 3"]
  expect tab.name_of(css(".chart"))
    == "Which gate snapped when, with 1 snap marked as a removed gate's"
  expect tab.count(css(".dot")) == 2 and tab.attribute(css(".dot.removed"), "cy") == "67.5"
  expect tab.count(css(".chart .cross")) == 1 and tab.is_visible(key)
}

test "the table still fits its panel when its widest rows are marked" {
  set_time_limit(120s)
  tab = open_page()
  tab.click("Sweep right")
  wait(1s)
  tab.press_in(gate(50), "delete")
  for (width, height) in [(1920, 1080), (1000, 600), (360, 640)] {
    tab.resize(width, height)
    expect marked(tab) == "50"
    for part in ["html", ".sidebar", ".history", ".snaps", ".snaps td"] {
      expect (width, part, tab.overflows_horizontally(css(part))) == (width, part, false)
    }
  }
}

test "an empty board's chart doesn't print its labels over each other" {
  tab = open_board("Your own")
  word = tab.bounding_box(css(".chart text", text: "gate"))
  expect not word.overlaps(tab.bounding_box(css(".chart text", text: "1")))
}

test "the chart's labels are apart, however few or many gates there are" {
  highest = each(1, 2, 3, 64)
  tab = open_page("/?board={highest}.100.100.3.6~")
  labels = tab.bounding_boxes(css(".chart text"))
  for i, label in labels { expect not labels[..i].any(other => other.overlaps(label)) }
}

test "picking a row shows that snap, with the hand as it was" {
  tab = open_two_waves()
  tab.resize(1280, 1000)
  tab.point_at(css(".snaps tr:has([aria-label='Look at snap 3'])"), 200.0, 10.0)
  tab.pointer_down()
  tab.pointer_up()
  expect moment(tab) == "Snap 3 of 13" and on_right(tab) == "1 2 3" and is_in_view(tab, 3)
  expect tab.texts(css(".finger")) == ["4"] and history(tab).size == 13
  expect tab.attribute(css(".finger"), "transform") == "translate(99.55 170)"
  expect tab.attribute(css(".viewed"), "cx") == "18.3"
    and tab.attribute(css(".viewed"), "cy") == "12.5"
  for _ in 0..2 { tab.click("Forward a snap") }
  expect on_right(tab) == "1 2 3 4 5" and tab.count(css(".finger")) == 0
  tab.press_in("Look at snap 10", "enter")
  expect moment(tab) == "Snap 10 of 13" and is_in_view(tab, 10)
  tab.press("escape")
  expect tab.count(css(".viewed, .cursor, .snaps [aria-current=true]")) == 0
}

test "the snap that's looked at stays in view while a wave's rows arrive" {
  set_time_limit(120s)
  tab = open_page()
  tab.click("Slow motion")
  tab.click(gate(1))
  wait(1s)
  look_at_snap(tab, 1)
  for _ in 0..6 {
    wait(4s)
    expect on_right(tab) == "1" and is_in_view(tab, 1)
  }

  expect moment(tab) == "Snap 1 of 50" and tab.is_visible("50 snaps")
  tab.click("Back to now")
  expect tab.count(css(".gate .side-right")) == 50
    and history(tab).last() == "50 | 50 → | 4 | 0 | 3"
}

test "any snap is brought into view in the table and the chart, and the page doesn't scroll" {
  set_time_limit(120s)
  (width, height) = each((1280, 800), (390, 800))
  tab = open_page()
  tab.resize(width, height)
  for key in ["d", "a", "d", "a"] {
    tab.press(key)
    wait(5s)
  }

  tab.focus("Timeline")
  place = tab.bounding_box("Timeline")
  for (snap, first) in [(1, 1), (200, 51), (51, 51), (50, 1), (49, 1), (120, 51), (121, 51)] {
    look_at_snap(tab, snap)
    wait(100ms)
    expect (snap, is_in_view(tab, snap)) == (snap, true) and tab.is_visible("from snap {first}")
    expect tab.count(css(".dot")) == 150 and tab.bounding_box("Timeline") == place
  }
}

test "on a phone, looking at any snap of a history of any length leaves the page where it is" {
  set_time_limit(120s)
  tab = open_board("Frame memory")
  tab.resize(390, 800)

  // The table has room for all the rows of the first history, and not of the others.
  for (pull, count) in [(3, 5), (4, 10), (6, 20)] {
    slide(tab, "Pull the frame", pull)
    wait(500ms)
    tab.focus("Timeline")
    place = tab.bounding_box("Timeline")
    for snap in [count, 0, 1, count / 2, 0, count + 1] {
      look_at_snap(tab, snap)
      wait(200ms)
      expect (count, snap, tab.bounding_box("Timeline").y) == (count, snap, place.y)
    }

    expect tab.is_visible("{count} snaps")
  }
}
