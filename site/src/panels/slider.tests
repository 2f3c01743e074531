// A finger on the page's sliders, on a phone.
import random { Rng }
import test_tabs { BrowserTab, css, open_blank_tab, wait }
import ../helpers { gate, readings, slide, tap_each }

with test_tabs

fn open_phone(title: Str) -> BrowserTab {
  tab = open_blank_tab()
  tab.add_touch_screen()
  tab.visit("/")
  tab.set_frame_rate(10)
  tab.resize(390, 800)
  tab.click(title)
  tab
}

// Puts a finger this far along a slider, and moves it by each of these offsets from there. Returns
// whether the page scrolled.
fn swipe(tab: BrowserTab, slider: Str, along: F64, path: [(F64, F64)]) -> Bool {
  size = tab.bounding_box(slider)
  (x, y) = (along * size.width, size.height / 2.0)
  tab.finger_down(slider, x, y)
  top = tab.bounding_box(slider).y
  for (dx, dy) in path { tab.finger_move(slider, x + dx, y + dy) }
  has_scrolled = tab.bounding_box(slider).y != top
  tab.finger_up()
  wait(500ms)
  has_scrolled
}

test "a scroll that starts on Stiffness leaves the gate as it was" {
  tab = open_phone("One way only")
  for target in ["Move", gate(2)] { tab.click(target) }
  expect swipe(tab, "Stiffness", 0.9, [(0.0, -150.0)])
  expect tab.value("Stiffness") == "3" and tab.is_disabled("Undo")
  tab.reload()
  tab.focus(gate(2))
  expect tab.value("Stiffness") == "3"
}

test "a scroll that starts on the frame's handle snaps nothing, and a drag of its knob still does" {
  set_time_limit(120s)
  tab = open_phone("Frame memory")
  expect swipe(tab, "Pull the frame", 0.9, [(0.0, -150.0)])
  expect tab.is_visible("0 snaps")
  expect not swipe(tab, "Pull the frame", 0.5, [(180.0, 0.0)])
  expect readings(tab) == ["0 left", "Frame let go", "50 right"] and tab.is_visible("50 snaps")
}

// A swipe that's mostly up or down, though it may begin with a wobble or end by going sideways.
fn random_scroll(edit rng: Rng, down: F64) -> List<(F64, F64)> {
  across = if rng.below(2) == 0 { -1.0 } else { 1.0 }
  match rng.below(4) {
    0 => [(across * F64(rng.below(50)), down)]
    1 => [(across * down.abs(), down)]
    2 => [(across * 12.0, 0.0), (across * 12.0, down)]
    else => [(0.0, down), (across * 100.0, down)]
  }
}

test "no scroll changes anything, whichever slider it starts on, and wherever it goes" {
  set_time_limit(120s)
  (seed, sliders) = each((1, "Stiffness,Prefers"), (2, "Strength"))
  var rng = random.new(seed), scrolled = 0
  tab = open_phone("One way only")
  tap_each(tab, [18])
  if sliders == "Strength" { tab.click("Spring to 17") }

  // The keys hold the frame, and a scroll mustn't even let go of that.
  slide(tab, "Pull the frame", -2)
  labels = "Timeline,Pull the frame,{sliders}".split(',').list()
  expect tab.count(css("input[type=range]")) == labels.size
  before = (tab.screen(), labels.map(label => tab.value(label)), tab.stored(:local, "saved"))
  for label in labels {
    for down in [-60.0, 60.0, -60.0, 60.0] {
      if swipe(tab, label, 0.05 + 0.9 * rng.float(), random_scroll(edit rng, down)) {
        scrolled += 1
      }

      expect (tab.screen(), labels.map(it => tab.value(it)), tab.stored(:local, "saved")) == before
      expect tab.is_disabled("Undo")
    }
  }

  expect scrolled >= 2 * labels.size
}
