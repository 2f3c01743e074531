import test_tabs { css, wait }
import ../helpers { bead_offset, gate, history, on_right, open_page, order, readings }

with test_tabs

test "choosing a board in the middle of a sweep gives a fresh one that nothing is pushing" {
  tab = open_page()
  tab.click("Sweep right")
  wait(150ms)
  tab.click("Who came first?")
  wait(1s)
  expect tab.texts(css(".caption h2")) == ["Who came first?"]
  expect readings(tab) == ["18 left", "Frame let go", "0 right"] and tab.is_visible("0 snaps")
  expect tab.count(css(".spring .crossed.strained")) == 1
}

test "the race remembers which gate was poked first" {
  tab = open_page()
  tab.click("Who came first?")
  for number in [10, 1] {
    tab.press_in(gate(number), "enter")
    wait(1s)
  }

  expect on_right(tab) == "1 2 3 4 10 11 12 13 14 15 16 17 18"
  expect order(tab) == "10→ 11→ 12→ 13→ 14→ 15→ 16→ 17→ 18→ 1→ 2→ 3→ 4→"
}

test "Start over stops a wave, and clears the board and its history together" {
  tab = open_page()
  tab.press_in(gate(1), "enter")
  wait(150ms)
  tab.click("Start over")
  expect bead_offset(tab, 1) == -17.0
  wait(500ms)
  expect on_right(tab) == "" and tab.is_visible("0 snaps")
}

test "slack springs show their strengths only on a board where those differ" {
  tab = open_page()
  expect tab.count(css(".spring .pull")) == 0
  tab.click("One way only")
  expect tab.count(css(".spring .pull")) == 16
  expect tab.texts(css("#spring-4-5 .pull")) == ["6"]
    and tab.texts(css("#spring-5-6 .pull")) == ["4"]
}

test "a sweep resets a row in its own order, starting from the gate that's easiest to bring back" {
  tab = open_page("/?board=1.100.100.3.9_2.200.100.3.2_3.300.100.3.5~1.2.4.0_2.3.4.0")
  tab.press_in(gate(1), "enter")
  wait(500ms)
  tab.click("Sweep left")
  wait(2s)
  expect history(tab)[3..] == ["4 | 2 ← | 0 | 6 | 5", "5 | 3 ← | 4 | 6 | 8", "6 | 1 ← | 4 | 9 | 12"]
}
