import test_tabs { css, wait }
import ../helpers { gate, history, open_page, pair }

with test_tabs

test "the history starts empty" {
  tab = open_page()
  expect tab.is_visible("Nothing has snapped yet.") and tab.is_visible("0 snaps")
  expect tab.count(css(".dot")) == 0
}

test "a removed gate's snaps are marked in the chart too, and a screen reader is told" {
  tab = open_page(pair)
  tab.press_in(gate(1), "enter")
  wait(500ms)
  key = "× marks the snap of a removed gate."
  expect tab.name_of(css(".chart")) == "Which gate snapped when" and not tab.is_visible(key)
  tab.press_in(gate(2), "delete")
  expect history(tab) == ["1 | 1 → | 0 | 4 | 3", "2 | 2 → (removed gate) | 4 | 0 | 3"]
  expect tab.name_of(css(".chart"))
    == "Which gate snapped when, with 1 snap marked as a removed gate's"
  expect tab.count(css(".dot")) == 2 and tab.attribute(css(".dot.removed"), "cy") == "67.5"
  expect tab.count(css(".chart .cross")) == 1 and tab.is_visible(key)
}
