import test_tabs { css, open_tab }

with test_tabs

test "the page opens on fifty joined gates, all on the left" {
  tab = open_tab("/")
  expect tab.count(css(".gate .side-left")) == 50 and tab.count(css(".gate")) == 50
  expect tab.count(css(".spring")) == 49 and tab.count(css(".strained")) == 0
  expect tab.texts(css(".bead")) == List.filled(50, "3")
}
