import test_tabs { BrowserTab, css, wait }
import ../helpers {
  arrow_frame_to, drag_from, gate, on_right, open_board, open_page, slide, tap_each,
}

with test_tabs

fn progress(tab: BrowserTab) -> Text { tab.texts(css(".puzzle-bar p")).join("") }

fn pull(tab: BrowserTab, push: Int) {
  slide(tab, "Pull the frame", push)
  tab.press_in("Pull the frame", "enter")
  wait(600ms)
}

test "a puzzle's glass, bolts and design can't be got round" {
  tab = open_board("Combination lock")
  tab.click(gate(8))
  tap_each(tab, [5], by_keys: true)
  for _ in 0..8 { tab.press_in(gate(5), "shift+right") }
  for (x, y) in [(380.0, 450.0), (400.0, -8.0)] {
    drag_from(tab, x, y, 200.0)
    wait(200ms)
    tab.pointer_up()
  }

  expect on_right(tab) == ""
    and tab.is_disabled("Sweep right")
    and tab.is_disabled("Pull the frame")
  expect tab.name_of(gate(8)) == "Gate 8, on the left, under glass, wanted on the right"
  expect tab.is_disabled("Stiffness") and tab.is_disabled("Remove") and not tab.is_visible("Draw")
}

test "the lock opens for the right order only, and stays ticked after a reload" {
  set_time_limit(120s)
  tab = open_board("Combination lock")
  tap_each(tab, [1, 2, 3, 4], by_keys: true)
  expect progress(tab) == "Leave a bead in each green ring. 4 of 5 in place."
  expect tab.count(css(".goal.placed")) == 4 and tab.count(css(".tick")) == 0
  tab.click("Start over")
  tap_each(tab, [3, 1, 2, 4], by_keys: true)
  expect progress(tab) == "Solved in 8 snaps!"
  tab.click("Next puzzle")
  tab.reload()
  expect tab.texts(css(".caption h2")) == ["A light touch"]
  expect tab.texts(css("button:has(.tick) span:not(.tick)")) == ["Combination lock"]
}

test "a pattern isn't a solution until the frame is let go" {
  set_time_limit(120s)
  tab = open_board("A light touch")
  tap_each(tab, [1], by_keys: true)
  pull(tab, 3)
  slide(tab, "Pull the frame", -3)
  wait(500ms)
  expect progress(tab) == "Leave a bead in each green ring. 3 of 3 in place."
  tab.press_in("Pull the frame", "enter")
  expect progress(tab) == "Solved in 10 snaps!"
}

test "ten taps solve the tangle" {
  set_time_limit(120s)
  tab = open_board("The tangle")
  tap_each(tab, [1, 3, 2, 1, 1, 2, 3, 2, 3, 3], by_keys: true)
  expect progress(tab).starts_with("Solved")
}

test "the arrows solve Brackets without Enter" {
  set_time_limit(120s)
  tab = open_board("Brackets")
  arrow_frame_to(tab, [13, -11, 9, -7, 5, -3, 0])
  expect progress(tab) == "Solved in 21 snaps!"
}

test "the lock is solved once the arrows bring its last key back to 0" {
  set_time_limit(120s)
  tab = open_board("Combination lock")
  tap_each(tab, [3, 1, 2], by_keys: true)
  for key in ["shift+right", "shift+left"] {
    for _ in 0..9 {
      expect not progress(tab).starts_with("Solved")
      tab.press_in(gate(4), key)
      wait(300ms)
    }
  }

  expect progress(tab) == "Solved in 8 snaps!"
}

test "the last puzzle to be solved leads on to a board of one's own" {
  set_time_limit(120s)
  tab = open_page()
  tab.store(:local, "saved", `{"boards":{},"solved":["light_touch","brackets","tangle"]}`)
  tab.click("Combination lock")
  tap_each(tab, [3, 1, 2, 4])
  expect progress(tab) == "Solved in 8 snaps!" and not tab.is_visible("Next puzzle")
  tab.click("Build your own")
  expect tab.texts(css(".caption h2")) == ["Your own"] and tab.count(css(".gate")) == 0
  expect tab.texts(css(".toolbar [aria-pressed=true]")) == ["Draw"] and tab.is_visible("0 snaps")
  expect tab.count(css(".shelf .tick")) == 4
}
