import test_tabs { css, wait }
import ../helpers { arrow_frame_to, board, open_board, open_page, readings, slide, stops }

with test_tabs

test "the readings under the handle are whole and apart, in a window of any width" {
  set_time_limit(120s)
  tab = open_page()
  for (push, expected) in [
    (-12, "50 left,Frame pulled left by 12,0 right"),
    (25, "0 left,Frame pulled right by 25,50 right"),
  ] {
    slide(tab, "Pull the frame", push)
    wait(200ms)
    for width in [360, 390, 575, 576, 640, 660, 768, 991, 992, 1000, 1100, 1170, 1210, 1280] {
      tab.resize(width, 800)
      expect readings(tab).join(",") == expected
      expect not tab.overflows_horizontally(css(".frame-controls, .readings, .readings span"))
      boxes = tab.bounding_boxes(css(".readings span"))
      for i in 1..3 {
        gap = boxes[i].x - boxes[i - 1].x - boxes[i - 1].width
        is_one_line = boxes[i].height < 25.0
        expect (width, gap >= 8.0, is_one_line) == (width, true, true)
      }
    }
  }
}

test "the arrows let the frame go at 0, so Take back drops only the last pull" {
  set_time_limit(120s)
  tab = open_board("Frame memory")
  arrow_frame_to(tab, [6, 0, -3, 0])
  expect tab.is_visible("24 snaps") and stops(tab) == "0 20 24"
  tab.click("Take back")
  expect tab.is_visible("20 snaps") and readings(tab) == ["30 left", "Frame let go", "20 right"]
}

test "a pointer that's still down holds the frame at 0, on the handle or on the board" {
  set_time_limit(120s)
  is_on_handle = each(true, false)
  tab = open_board("Frame memory")
  notch = (tab.bounding_box("Pull the frame").width - 32.0) / 50.0
  (target, x, y, step) = if is_on_handle {
    (css(".handle input"), 16.0 + 25.0 * notch, 12.0, notch)
  } else {
    (board(), 400.0, -8.0, 9.5)
  }

  tab.point_at(target, x, y)
  tab.pointer_down()
  for (pull, reading) in [(6.0, "Frame pulled right by 6"), (0.0, "Frame held at 0")] {
    tab.point_at(target, x + pull * step, y)
    wait(500ms)
    expect readings(tab)[1] == reading and stops(tab) == "0"
  }

  // Not even the arrows let go for it.
  arrow_frame_to(tab, [1, 0])
  expect readings(tab)[1] == "Frame held at 0" and stops(tab) == "0"
  tab.pointer_up()
  expect readings(tab)[1] == "Frame let go" and stops(tab) == "0 20"
}
