import test_tabs { BrowserTab, css, wait }
import ../helpers { gate, on_right, open_board, open_page, order, panel_title, slide }

with test_tabs

fn balance(tab: BrowserTab) -> List<Text> { tab.texts(css(".balance p")) }
fn settings(tab: BrowserTab) -> List<Text> { tab.texts(css(".inspector output")) }

test "a stalled gate shows what it's short of, and softening it lets the wave through" {
  tab = open_board("Stiff gates")
  expect panel_title(tab) == "How it works"
  tab.press_in(gate(1), "enter")
  wait(500ms)
  tab.focus(gate(5))
  expect balance(tab) == ["Springs 4 + hand 0 = 4. Snaps right above 5."]
  expect tab.is_visible("Its thresholds are 11 to the left and 5 to the right.")
  slide(tab, "Stiffness", 4)
  wait(200ms)
  expect on_right(tab) == "1 2 3 4"
  slide(tab, "Stiffness", 3)
  wait(1s)
  expect order(tab) == "1→ 2→ 3→ 4→ 5→ 6→ 7→ 8→ 9→ 10→ 11→ 12→"
  expect balance(tab) == ["Springs 0 + hand 0 = 0. Snaps left above 9."]
  tab.click("How it works")
  expect panel_title(tab) == "How it works"
}

test "a gate that prefers the left is harder to push right" {
  tab = open_board("One way only")
  tab.focus(gate(2))
  slide(tab, "Prefers", -7)
  expect settings(tab) == ["3", "left by 7"] and tab.texts(css("#gate-2 .bead")) == ["10"]
  expect tab.texts(css("#gate-2 .lean")) == ["‹‹"]
}

test "a gate can't be made too soft for its springs, and the page says why" {
  tab = open_board("One way only")
  tab.focus(gate(2))
  slide(tab, "Prefers", 0)
  expect settings(tab) == ["4", "neither"]
  expect tab.is_visible("Gate 2 was stiffened to carry its springs.")
  slide(tab, "Stiffness", 1)
  expect tab.value("Stiffness") == "4" and tab.has_text(css(".note"), "It can't be softer")
}

test "crossing a spring strains it, and a strong enough one snaps a gate" {
  tab = open_board("One way only")
  tab.focus(gate(9))
  tab.click("Spring to 8")
  expect tab.is_visible("It's slack, and pushes neither gate.")
  slide(tab, "Strength", 3)
  tab.click("Crossed")
  wait(200ms)
  expect tab.is_visible("It's strained, and pushes both gates by 3.") and on_right(tab) == ""
  slide(tab, "Strength", 5)
  wait(1s)
  expect on_right(tab) == "6 7 8"
}

test "removing a gate keeps its snaps, and Undo puts it back on its side with its springs" {
  tab = open_board("One way only")
  expect tab.is_disabled("Undo")
  tab.press_in(gate(17), "enter")
  wait(500ms)
  tab.click("Remove")
  expect on_right(tab) == "15 16 18" and tab.count(css(".spring")) == 14
  expect order(tab) == "17→ 16→ 18→ 15→"
  tab.click("Undo")
  expect on_right(tab) == "15 16 17 18" and tab.count(css(".spring")) == 16
  expect tab.is_disabled("Undo")
  tab.click("Redo")
  expect tab.count(gate(17)) == 0
}

test "dragging a slider across the middle is one step, and leaves the gate no stiffer" {
  tab = open_board("One way only")
  tab.focus(gate(2))
  box = tab.bounding_box("Prefers")
  tab.point_at("Prefers", 0.75 * box.width, 10.0)
  tab.pointer_down()
  tab.point_at("Prefers", 0.5 * box.width, 10.0)
  expect settings(tab) == ["4", "neither"]
  tab.point_at("Prefers", 0.0, 10.0)
  tab.pointer_up()
  expect settings(tab) == ["3", "left by 12"]
  tab.click("Undo")
  expect settings(tab) == ["3", "right by 6"] and tab.is_disabled("Undo")
}

test "a spring that's dragged to its strongest and back leaves its gates no stiffer" {
  tab = open_board("One way only")
  tab.focus(gate(3))
  tab.click("Spring to 4")
  box = tab.bounding_box("Strength")
  tab.point_at("Strength", box.width - 2.0, 10.0)
  tab.pointer_down()
  expect settings(tab) == ["8"] and tab.texts(css("#gate-4 .bead")) == ["4"]
  tab.point_at("Strength", 0.0, 10.0)
  tab.pointer_up()
  expect settings(tab) == ["1"] and tab.texts(css("#gate-4 .bead")) == ["3"]
}

test "a setting is saved and can be undone, even if Escape comes before its slider is let go" {
  tab = open_board("One way only")
  tab.focus(gate(2))
  tab.point_at("Stiffness", 0.8 * tab.bounding_box("Stiffness").width, 10.0)
  tab.pointer_down()
  tab.press("escape")
  tab.pointer_up()
  expect tab.texts(css("#gate-2 .bead")) == ["10"] and tab.is_enabled("Undo")
  tab.reload()
  expect tab.texts(css("#gate-2 .bead")) == ["10"]
}

test "a spring that's dragged and put back isn't an edit, so Redo is kept" {
  tab = open_board("One way only")
  tab.press_in(gate(18), "delete")
  tab.click("Undo")
  tab.focus(gate(2))
  tab.click("Spring to 3")
  width = tab.bounding_box("Strength").width
  tab.point_at("Strength", 0.43 * width, 10.0)
  tab.pointer_down()
  for along in [0.0, 0.43] { tab.point_at("Strength", along * width, 10.0) }
  tab.pointer_up()
  expect settings(tab) == ["4"]
  tab.click("How it works")
  expect tab.is_disabled("Undo") and tab.is_enabled("Redo")
}

test "a spring that's crossed and uncrossed leaves nothing to restore" {
  tab = open_board("One way only")
  tab.focus(gate(2))
  tab.click("Spring to 3")
  for is_changed in [true, false] {
    tab.click("Crossed")
    expect tab.is_visible("Restore the original") == is_changed
  }
}

// Gate 1's other springs add up to 16 and this much, and its spring to gate 5 is selected.
fn open_loaded_gate(third_strength: Int) -> BrowserTab {
  gates = "1.100.100.12.0_2.200.100.5.6_3.300.200.5.6_4.100.300.5.6_5.300.300.5.6"
  tab = open_page("/?board={gates}~1.2.8.0_1.3.8.0_1.4.{third_strength}.0_1.5.1.0")
  tab.focus(gate(1))
  tab.click("Spring to 5")
  tab
}

test "a spring that's asked for too much gets all that its gates can carry, and the page says so" {
  tab = open_loaded_gate(3)
  tab.press_in("Strength", "end")
  expect settings(tab) == ["5"] and tab.has_text(css(".note"), "One of them can't carry any more.")
}

test "a slider that jumps to any value ends on the nearest that's allowed" {
  set_time_limit(120s)
  room = each(1, 4, 7)
  tab = open_loaded_gate(8 - room)
  for asked in 2..=8 {
    for strength in [1, asked] { slide(tab, "Strength", strength) }
    expect settings(tab) == ["{min(asked, room)}"]
  }

  // This gate's spring of 8 needs a stiffness of 4, once it prefers neither side.
  tab.focus(gate(2))
  slide(tab, "Prefers", 0)
  for asked in 1..=6 {
    for stiffness in [12, asked] { slide(tab, "Stiffness", stiffness) }
    expect settings(tab) == ["{max(asked, 4)}", "neither"]
  }
}
