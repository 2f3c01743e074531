import test_tabs { css, wait }
import ./helpers { bead_offset, gate, history, on_right, open_board, open_page, readings, tap_each }

with test_tabs

test "the page opens on fifty joined gates, all on the left" {
  tab = open_page()
  expect tab.count(css(".gate .side-left")) == 50 and tab.count(css(".gate")) == 50
  expect tab.count(css(".spring")) == 49 and tab.count(css(".spring .strained")) == 0
  expect tab.texts(css(".gate .bead")) == List.filled(50, "3")
}

test "README.md's first example runs as shown" {
  tab = open_board("One way only")
  tap_each(tab, [18])
  expect tab.texts(css(".snaps th")) == ["#", "Gate", "Springs", "Hand", "Threshold"]
  expect history(tab).reversed() == [
    "4 | 15 → | 4 | 0 | 3",
    "3 | 16 → | 4 | 0 | 3",
    "2 | 17 → | 4 | 0 | 3",
    "1 | 18 → | 0 | 4 | 3",
  ]
  expect tab.texts(css("#gate-14 .bead")) == ["5"]
  tap_each(tab, [1])
  expect on_right(tab) == "1 2 3 4 5 6 7 8 9 15 16 17 18"
}

test "a poke sends a wave down the row, and each gate comes to rest on its new side" {
  set_time_limit(120s)
  tab = open_page()
  tab.click(gate(1))
  expect on_right(tab) == "1"
  wait(250ms)
  expect on_right(tab) == "1 2 3 4"
  expect tab.texts(css("#spring-4-5 .pull")) == ["4"] and tab.count(css(".spring .strained")) == 1
  wait(5s)
  expect tab.count(css(".gate .side-right")) == 50 and tab.count(css(".spring .strained")) == 0
  for number in 1..=50 { expect bead_offset(tab, number) == 17.0 }
}

test "in slow motion, a wave takes almost half a second for each gate" {
  tab = open_page()
  tab.click("Slow motion")
  tab.click(gate(25))
  wait(1s)
  expect on_right(tab) == "23 24 25 26 27"
}

test "two quick pokes both count" {
  tab = open_page()
  tab.click(gate(1))
  tab.click(gate(50))
  expect on_right(tab) == "1 50"
}

test "after random use and a reload, the page still counts the gates that it draws" {
  set_time_limit(120s)
  tab = open_board("Who came first?")
  tab.run_random_steps(40)
  tab.reload()
  (left, right) = (tab.count(css(".gate .side-left")), tab.count(css(".gate .side-right")))
  expect left + right == tab.count(css(".gate"))
  expect readings(tab)[0] == "{left} left" and readings(tab)[2] == "{right} right"
}

test "nothing is cut off or has to be scrolled sideways, in a window of any size" {
  set_time_limit(120s)
  tab = open_board("Counting pokes")
  for label in ["Sweep right", "Sweep left", "Sweep right"] {
    tab.click(label)
    wait(3s)
  }

  // This gate has the most springs, so it makes the sidebar its tallest.
  tab.focus(gate(1))
  for (width, height) in [(1920, 1080), (1280, 800), (1000, 600), (768, 1024), (360, 640)] {
    tab.resize(width, height)
    for part in ["html", ".stage", ".sidebar", ".inspector", ".snaps", ".snaps th", ".snaps td"] {
      expect (width, part, tab.overflows_horizontally(css(part))) == (width, part, false)
    }
  }
}
