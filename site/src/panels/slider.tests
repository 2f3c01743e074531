// A finger on the page's sliders, on a phone.
import random { Rng }
import test_tabs { BrowserTab, css, wait }
import ../helpers { gate, moment, open_board, readings, slide, tap_each }

with test_tabs

// Puts a finger this far along a slider, and moves it by each of these offsets from there, as far
// as the screen goes. Returns whether the page scrolled.
fn swipe(tab: BrowserTab, slider: Str, along: F64, path: [(F64, F64)]) -> ignorable Bool {
  size = tab.bounding_box(slider)
  (x, y) = (along * size.width, size.height / 2.0)
  tab.finger_down(slider, x, y)
  start = tab.bounding_box(slider)
  for (dx, dy) in path {
    to_x = (start.x + x + dx).clamp(1.0, 389.0)
    to_y = (start.y + y + dy).clamp(1.0, 799.0)
    tab.finger_move(slider, to_x - start.x, to_y - tab.bounding_box(slider).y)
  }

  has_scrolled = tab.bounding_box(slider).y != start.y
  tab.finger_up()
  wait(500ms)
  has_scrolled
}

test "a scroll that starts on Stiffness leaves the gate as it was" {
  tab = open_board("One way only", device: :phone)
  for target in ["Move", gate(2)] { tab.click(target) }
  expect swipe(tab, "Stiffness", 0.9, [(0.0, -150.0)])
  expect tab.value("Stiffness") == "3" and tab.is_disabled("Undo")
  tab.reload()
  tab.focus(gate(2))
  expect tab.value("Stiffness") == "3"
}

test "a scroll that starts on the frame's handle snaps nothing, and a drag of its knob still does" {
  set_time_limit(120s)
  tab = open_board("Frame memory", device: :phone)
  expect swipe(tab, "Pull the frame", 0.9, [(0.0, -150.0)])
  expect tab.is_visible("0 snaps")
  expect not swipe(tab, "Pull the frame", 0.5, [(180.0, 0.0)])
  expect readings(tab) == ["0 left", "Frame let go", "50 right"] and tab.is_visible("50 snaps")
}

// A swipe that's mostly up or down, though it may begin with a wobble or end by going sideways.
fn random_scroll(edit rng: Rng, down: F64) -> List<(F64, F64)> {
  across = if rng.below(2) == 0 { -1.0 } else { 1.0 }
  match rng.below(4) {
    0 => [(across * F64(rng.below(50)), down)]
    1 => [(across * down.abs(), down)]
    2 => [(across * 12.0, 0.0), (across * 12.0, down)]
    else => [(0.0, down), (across * 100.0, down)]
  }
}

test "no scroll changes anything, whichever slider it starts on, and wherever it goes" {
  set_time_limit(120s)
  (seed, sliders) = each((1, "Stiffness,Prefers"), (2, "Strength"))
  var rng = random.new(seed), scrolled = 0
  tab = open_board("One way only", device: :phone)
  tap_each(tab, [18])
  if sliders == "Strength" { tab.click("Spring to 17") }

  // The keys hold the frame, and a scroll mustn't even let go of that.
  slide(tab, "Pull the frame", -2)
  labels = "Timeline,Pull the frame,{sliders}".split(',').list()
  expect tab.count(css("input[type=range]")) == labels.size
  before = (tab.screen(), labels.map(label => tab.value(label)), tab.stored(:local, "saved"))
  for label in labels {
    // The first makes room below, since a slant that's cut short there would be a sideways drag.
    for down in [-120.0, 60.0, -60.0, 60.0] {
      if swipe(tab, label, 0.05 + 0.9 * rng.float(), random_scroll(edit rng, down)) {
        scrolled += 1
      }

      expect (tab.screen(), labels.map(it => tab.value(it)), tab.stored(:local, "saved")) == before
      expect tab.is_disabled("Undo")
    }
  }

  expect scrolled >= 2 * labels.size
}

test "a finger still sets each slider, by dragging its knob sideways or by a tap" {
  set_time_limit(120s)
  is_tap = each(false, true)
  tab = open_board("One way only", device: :phone)
  tap_each(tab, [18])
  for (label, knob, expected) in [
    ("Stiffness", 0.2, "12"), ("Prefers", 0.72, "12"), ("Strength", 0.44, "8"),
  ] {
    if label == "Strength" { tab.click("Spring to 17") }
    before = tab.value(label)
    if is_tap { swipe(tab, label, 0.99, []) } else { swipe(tab, label, knob, [(180.0, 9.0)]) }
    expect tab.value(label) == expected and tab.is_visible("Restore the original")
    tab.click("Undo")
    expect tab.value(label) == before and tab.is_disabled("Undo")
  }

  for (label, knob) in [("Pull the frame", 0.5), ("Timeline", 0.98)] {
    if is_tap { swipe(tab, label, 0.01, []) } else { swipe(tab, label, knob, [(-350.0, 9.0)]) }
    expect readings(tab) == ["18 left", "Frame let go", "0 right"]
  }

  expect moment(tab) == "Snap 0 of 8"
}
