import test_tabs { css, wait }
import ../helpers {
  gate, history, is_in_view, look_at_snap, moment, on_right, open_board, open_page, slide,
}

with test_tabs

test "the snap that's looked at stays in view while a wave's rows arrive" {
  set_time_limit(120s)
  tab = open_page()
  tab.click("Slow motion")
  tab.click(gate(1))
  wait(1s)
  look_at_snap(tab, 1)
  for _ in 0..6 {
    wait(4s)
    expect on_right(tab) == "1" and is_in_view(tab, 1)
  }

  expect moment(tab) == "Snap 1 of 50" and tab.is_visible("50 snaps")
  tab.click("Back to now")
  expect tab.count(css(".gate .side-right")) == 50
    and history(tab).last() == "50 | 50 → | 4 | 0 | 3"
}

test "any snap is brought into view in the table and the chart, and the page doesn't scroll" {
  set_time_limit(120s)
  (width, height) = each((1280, 800), (390, 800))
  tab = open_page()
  tab.resize(width, height)
  for key in ["d", "a", "d", "a"] {
    tab.press(key)
    wait(5s)
  }

  tab.focus("Timeline")
  place = tab.bounding_box("Timeline")
  for (snap, first) in [(1, 1), (200, 51), (51, 51), (50, 1), (49, 1), (120, 51), (121, 51)] {
    look_at_snap(tab, snap)
    wait(100ms)
    expect (snap, is_in_view(tab, snap)) == (snap, true) and tab.is_visible("from snap {first}")
    expect tab.count(css(".dot")) == 150 and tab.bounding_box("Timeline") == place
  }
}

test "on a phone, looking at any snap of a history of any length leaves the page where it is" {
  set_time_limit(120s)
  tab = open_board("Frame memory")
  tab.resize(390, 800)

  // The table has room for all the rows of the first history, and not of the others.
  for (pull, count) in [(3, 5), (4, 10), (6, 20)] {
    slide(tab, "Pull the frame", pull)
    wait(500ms)
    tab.focus("Timeline")
    place = tab.bounding_box("Timeline")
    for snap in [count, 0, 1, count / 2, 0, count + 1] {
      look_at_snap(tab, snap)
      wait(200ms)
      expect (count, snap, tab.bounding_box("Timeline").y) == (count, snap, place.y)
    }

    expect tab.is_visible("{count} snaps")
  }
}
