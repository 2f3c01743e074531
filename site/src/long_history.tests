// The timeline at the size that a long session reaches.
import test_tabs { css, wait }
import ./helpers { history, is_in_view, look_at_snap, moment, open_page, readings }
import ./rules/design { loose_gates }
import ./scenes/code

with test_tabs

test "any of 6,400 snaps can be looked at, dragged through and gone back to" {
  set_time_limit(300s)
  tab = open_page("/?board={code.write(loose_gates(64))}")
  tab.set_frame_rate(1)
  for _ in 0..50 {
    for key in ["d", "a"] {
      tab.press(key)
      wait(1s)
    }
  }

  tab.set_frame_rate(10)
  tab.point_at("Timeline", 10.0, 15.0)
  tab.pointer_down()
  for x in [250.0, 40.0, 150.0] {
    tab.point_at("Timeline", x, 15.0)
    wait(100ms)
    snap = tab.value("Timeline").to_int() else panic("the timeline has no value")
    expect (F64(snap) / 6400.0 - x / tab.bounding_box("Timeline").width).abs() < 0.03
    expect moment(tab) == "Snap {snap.with_commas()} of 6,400" and is_in_view(tab, snap)
    expect tab.is_visible("from snap {snap - 74}")
    expect not tab.overflows_horizontally(css(".timeline, .snaps, .snaps td"))
  }

  tab.pointer_up()
  look_at_snap(tab, 70)
  wait(100ms)
  expect tab.texts(css(".gate .side-left .gate-number")).join(" ") == "1 2 3 4 5 6"
  expect readings(tab)[1] == "Frame pulled left by 10"
  expect is_in_view(tab, 70) and history(tab).has("70 | 6 ← | 0 | 10 | 9")
  tab.click("Back a stop")
  expect moment(tab) == "Snap 64 of 6,400"
  tab.click("Play on from here drops 6,336 snaps")
  wait(1s)
  expect readings(tab) == ["0 left", "Frame let go", "64 right"] and tab.is_visible("64 snaps")
  expect history(tab).last() == "64 | 64 → | 0 | 4 | 3"
}
