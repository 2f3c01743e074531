import test_tabs { css, wait }
import ../helpers { gate, open_board, open_page, order }

with test_tabs

test "the chart has a dot for each snap, placed by its order and its gate" {
  tab = open_page()
  tab.press_in(gate(50), "enter")
  wait(100ms)
  expect order(tab) == "50→ 49→" and tab.count(css(".dot")) == 2
  (poked, pulled) = (css(".dot.poke"), css(".dot.to-right:not(.poke)"))
  expect tab.attribute(poked, "cx") == "1.3" and tab.attribute(poked, "cy") == "89.1"
  expect tab.attribute(pulled, "cx") == "4" and tab.attribute(pulled, "cy") == "87.3"
}

test "a long history is all kept, and the chart shows its end" {
  set_time_limit(120s)
  tab = open_page()
  for label in ["Sweep right", "Sweep left", "Sweep right", "Sweep left"] {
    tab.click(label)
    wait(5s)
  }

  expect tab.is_visible("200 snaps") and tab.is_visible("from snap 51")
  expect tab.count(css(".dot.to-left")) == 100 and tab.count(css(".dot.to-right")) == 50
  expect tab.texts(css(".snaps td")).first() == "200"
}

test "an empty board's chart doesn't print its labels over each other" {
  tab = open_board("Your own")
  word = tab.bounding_box(css(".chart text", text: "gate"))
  expect not word.overlaps(tab.bounding_box(css(".chart text", text: "1")))
}

test "the chart's labels are apart, however few or many gates there are" {
  highest = each(1, 2, 3, 64)
  tab = open_page("/?board={highest}.100.100.3.6~")
  labels = tab.bounding_boxes(css(".chart text"))
  for i, label in labels { expect not labels[..i].any(other => other.overlaps(label)) }
}
