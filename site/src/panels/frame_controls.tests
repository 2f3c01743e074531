import test_tabs { css, wait }
import ../helpers { open_page, readings, slide }

with test_tabs

test "the readings under the handle are whole and apart, in a window of any width" {
  set_time_limit(120s)
  tab = open_page()
  for (push, expected) in [
    (-12, "50 left,Frame pulled left by 12,0 right"),
    (25, "0 left,Frame pulled right by 25,50 right"),
  ] {
    slide(tab, "Pull the frame", push)
    wait(200ms)
    for width in [360, 390, 575, 576, 640, 660, 768, 991, 992, 1000, 1100, 1170, 1210, 1280] {
      tab.resize(width, 800)
      expect readings(tab).join(",") == expected
      expect not tab.overflows_horizontally(css(".frame-controls, .readings, .readings span"))
      boxes = tab.bounding_boxes(css(".readings span"))
      for i in 1..3 {
        gap = boxes[i].x - boxes[i - 1].x - boxes[i - 1].width
        is_one_line = boxes[i].height < 25.0
        expect (width, gap >= 8.0, is_one_line) == (width, true, true)
      }
    }
  }
}
