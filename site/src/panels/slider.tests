// A finger on the page's sliders, on a phone.
import test_tabs { BrowserTab, css, open_blank_tab, wait }
import ../helpers { gate, readings }

with test_tabs

fn open_phone(title: Str) -> BrowserTab {
  tab = open_blank_tab()
  tab.add_touch_screen()
  tab.visit("/")
  tab.set_frame_rate(10)
  tab.resize(390, 800)
  tab.click(title)
  tab
}

// Puts a finger this far along a slider, and moves it by each of these offsets from there. Returns
// whether the page scrolled.
fn swipe(tab: BrowserTab, slider: Str, along: F64, path: [(F64, F64)]) -> Bool {
  size = tab.bounding_box(slider)
  (x, y) = (along * size.width, size.height / 2.0)
  tab.finger_down(slider, x, y)
  top = tab.bounding_box(slider).y
  for (dx, dy) in path { tab.finger_move(slider, x + dx, y + dy) }
  has_scrolled = tab.bounding_box(slider).y != top
  tab.finger_up()
  wait(500ms)
  has_scrolled
}

test "a scroll that starts on Stiffness leaves the gate as it was" {
  tab = open_phone("One way only")
  for target in ["Move", gate(2)] { tab.click(target) }
  expect swipe(tab, "Stiffness", 0.9, [(0.0, -150.0)])
  expect tab.value("Stiffness") == "3" and tab.is_disabled("Undo")
  tab.reload()
  tab.focus(gate(2))
  expect tab.value("Stiffness") == "3"
}

test "a scroll that starts on the frame's handle snaps nothing, and a drag of its knob still does" {
  set_time_limit(120s)
  tab = open_phone("Frame memory")
  expect swipe(tab, "Pull the frame", 0.9, [(0.0, -150.0)])
  expect tab.is_visible("0 snaps")
  expect not swipe(tab, "Pull the frame", 0.5, [(180.0, 0.0)])
  expect readings(tab) == ["0 left", "Frame let go", "50 right"] and tab.is_visible("50 snaps")
}
