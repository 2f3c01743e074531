import test_tabs { BrowserTab, css, wait }
import ../helpers { gate, on_right, open_board, open_page, confirm_restore, saved_board, slide }

with test_tabs

test "each board keeps its own edits through a reload, until it's restored" {
  tab = open_board("One way only")
  expect not tab.is_visible("Restore the original")
  tab.focus(gate(2))
  slide(tab, "Stiffness", 9)
  tab.click("Forks")
  expect tab.texts(css("#gate-2 .bead")) == ["3"] and tab.is_disabled("Undo")
  tab.click("One way only")
  tab.reload()
  expect tab.texts(css("#gate-2 .bead")) == ["9"]
  confirm_restore(tab)
  expect tab.texts(css("#gate-2 .bead")) == ["3"]
  tab.click("Undo")
  tab.reload()
  expect tab.texts(css("#gate-2 .bead")) == ["9"]
}

test "an edit in one tab shows in another, whose Undo can't then erase it" {
  first = open_board("Your own")
  first.click("Add a gate")
  second = open_page()
  second.click("Draw")
  second.click("Add a gate")
  wait(100ms)
  expect first.count(css(".gate")) == 2 and first.is_disabled("Undo") and second.is_enabled("Undo")
}

test "a board can still be built when it can't be saved" {
  tab = open_board("Your own")
  tab.set_storage_full(true)
  for _ in 0..2 { tab.click("Add a gate") }
  wait(100ms)
  expect tab.count(css(".gate")) == 2
}

test "a copied link opens a working copy of the board, and leaves one's own alone" {
  tab = open_board("Your own")
  for _ in 0..2 { tab.click("Add a gate") }
  tab.click("Share")
  expect tab.is_visible("A link to this board has been copied.")
  (_, query) = (tab.copied() else "").cut('?')
  expect query == "board=1.76.76.3.6_2.148.76.3.6~1.2.4.0"

  confirm_restore(tab)
  tab.visit("/?{query else ""}")
  tab.press_in(gate(2), "enter")
  wait(200ms)
  expect tab.texts(css(".caption h2")) == ["From a link"] and on_right(tab) == "1 2"
  tab.click("Your own")
  expect tab.count(css(".gate")) == 0
}

test "a broken link says so, and opens the usual board" {
  tab = open_page("/?board=1.76.76.3")
  expect tab.is_visible("The board in that link couldn't be read.")
  expect tab.count(css(".gate")) == 50 and not tab.is_visible("From a link")
}

fn open_with_saved(text: Str, address: Str = "/") -> BrowserTab {
  tab = open_page(address)
  tab.store(:local, "saved", text, is_heard: false)
  tab.reload()
  tab
}

fn warns(tab: BrowserTab) -> Bool {
  ["couldn't be read.", "will replace what was saved."].all(
    words => tab.has_text(css("body"), words)
  )
}

test "a saved board that can't be read says so, and is kept until it's edited" {
  tab = open_with_saved(saved_board("forks", "nonsense"))
  expect not warns(tab)
  tab.click("Forks")
  expect tab.count(css(".gate")) == 25
  expect tab.is_visible(
    "The saved board “Forks” couldn't be read. Editing will replace what was saved."
  )
  tab.click(gate(1))
  wait(2s)
  tab.reload()
  expect warns(tab) and tab.stored(:local, "saved") == saved_board("forks", "nonsense")
  tab.press_in(gate(25), "delete")
  tab.reload()
  expect tab.count(css(".gate")) == 24 and not warns(tab)
}

test "whatever is damaged, each way of opening a board says so, and no push changes what's saved" {
  set_time_limit(120s)
  sent = "1.100.100.3.6~"
  (title, name) = each(("Forks", "forks"), ("Your own", "own"), ("From a link", sent))
  damaged = each(
    saved_board(name, ""),
    saved_board(name, "1.9999.100.3.6~"),
    "nonsense",
    `{"boards":{"own":7}}`,
  )
  tab = open_with_saved(damaged, address: "/?board={sent}")
  tab.set_frame_rate(2)
  for _ in 0..2 {
    tab.click("Brackets")
    wait(11s)
    expect not warns(tab)
    tab.click(title)
    expect warns(tab)
  }

  tab.press("d")
  wait(1s)
  for key in ["r", "ctrl+z", "escape"] { tab.press(key) }
  if title == "From a link" { tab.reload() } else { tab.visit("/") }
  expect warns(tab) and tab.stored(:local, "saved") == damaged
}

test "solving a puzzle leaves unreadable boards alone, and still leads on to the next" {
  damaged = each("nonsense", saved_board("forks", "nonsense"))
  tab = open_with_saved(damaged)
  tab.click("A light touch")
  tab.press_in(gate(1), "enter")
  for push in [3, -3] {
    wait(600ms)
    slide(tab, "Pull the frame", push)
    tab.press_in("Pull the frame", "enter")
  }

  wait(600ms)
  tab.click("Next puzzle")
  expect tab.texts(css(".caption h2")) == ["Brackets"] and tab.count(css(".tick")) == 1
  expect (tab.stored(:local, "saved") else "").contains("nonsense")
}

test "the open board says so if another tab saves something unreadable for it" {
  tab = open_board("Forks")
  tab.store(:local, "saved", saved_board("forks", "nonsense"))
  wait(100ms)
  expect warns(tab)
}

test "a reload stays on the board that was chosen after a link, and the link still opens its own" {
  address = "/?board=1.100.100.3.6~"
  tab = open_page(address)
  tab.click("Forks")
  tab.reload()
  expect tab.texts(css(".caption h2")) == ["Forks"] and tab.count(css(".gate")) == 25
  tab.visit(address)
  expect tab.texts(css(".caption h2")) == ["From a link"] and tab.count(css(".gate")) == 1
}

test "a link's board keeps its place on the shelf and its edits, and a reload stays on it too" {
  tab = open_page("/?board=1.100.100.3.-6_2.300.100.3.6~")
  tab.press_in(gate(2), "delete")
  tab.click("Forks")
  tab.reload()
  tab.click("From a link")
  expect tab.count(css(".gate")) == 1 and tab.address() == "/?board=1.100.100.3.-6_2.300.100.3.6~"
  tab.reload()
  expect tab.texts(css(".caption h2")) == ["From a link"] and tab.count(css(".gate")) == 1
}

test "a broken link isn't reported again once another board has been chosen" {
  tab = open_page("/?board=1.76.76.3")
  tab.click("Forks")
  tab.reload()
  expect tab.count(css(".gate")) == 25 and tab.count(css(".toast")) == 0
}
