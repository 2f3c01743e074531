import test_tabs { css }
import ../helpers {
  click_each, gate, history, marked, on_right, open_page, order, pair, remove, tap_each,
  translation_of,
}

with test_tabs

test "a removed gate that Undo brings back is on its own side" {
  tab = open_page(pair)
  tap_each(tab, [1])
  rows: List<Text> = ["1 | 1 → | 0 | 4 | 3", "2 | 2 → | 4 | 0 | 3"]
  expect history(tab) == rows
  remove(tab, 2)
  expect marked(tab) == "2"
  click_each(tab, ["Undo"])
  expect on_right(tab) == "1 2" and history(tab) == rows and marked(tab) == ""
}

test "Undo and Redo bring back the gate that went, whichever had its number meanwhile" {
  tab = open_page("/?board=1.100.100.3.6~")
  remove(tab, 1)
  click_each(tab, ["Draw", "Add a gate", "Push"])
  tap_each(tab, [1])
  click_each(tab, ["Undo", "Undo"])
  expect tab.count(css(".gate .side-left")) == 1 and order(tab) == "1→" and marked(tab) == "1"
  click_each(tab, ["Redo", "Redo"])
  expect on_right(tab) == "1" and order(tab) == "1→" and marked(tab) == ""
}

test "Undo keeps only its last 200 steps" {
  set_time_limit(180s)
  tab = open_page(pair)
  for target in ["Move", gate(2), "Remove"] { tab.click(target) }
  tab.focus(gate(1))
  for _ in 0..100 {
    for key in ["shift+down", "shift+up"] { tab.press(key) }
  }

  for step in 1..=200 {
    tab.click("Undo")
    expect translation_of(tab, gate(1)) == (100.0, if step % 2 == 1 { 110.0 } else { 100.0 })
  }

  expect tab.is_disabled("Undo") and tab.count(gate(2)) == 0
}
