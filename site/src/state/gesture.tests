import test_tabs { BrowserTab, css, wait }
import ../helpers {
  bead_offset, board, drag_from, gate, on_right, open_board, open_page, pair, panel_title, readings,
  slide, tap_at, translation_of,
}
import ../scenes/scene { Scene }

with test_tabs

test "a dragged gate flattens, holds at its threshold, and snaps just past it" {
  tab = open_page()
  drag_from(tab, 56.0, 58.0, 17.0)
  wait(1s)
  expect tab.texts(css(".finger")) == ["3"] and on_right(tab) == ""
  expect bead_offset(tab, 1) == -6.8
  tab.point_at(board(), 78.0, 58.0)
  expect tab.texts(css(".finger")) == ["4"] and on_right(tab) == "1"
}

test "a gate that's let go too soon returns to its shape, and isn't poked" {
  tab = open_page()
  drag_from(tab, 56.0, 58.0, 12.0)
  tab.pointer_up()
  wait(1s)
  expect on_right(tab) == "" and bead_offset(tab, 1) == -17.0 and tab.count(css(".finger")) == 0
}

test "dragging the frame pushes every gate, and even a quick yank counts" {
  tab = open_page()
  drag_from(tab, 400.0, -8.0, 30.0)
  wait(1s)
  expect readings(tab) == ["50 left", "Frame pulled right by 3", "0 right"]
  tab.point_at(board(), 440.0, -8.0)
  tab.pointer_up()
  wait(1s)
  expect readings(tab) == ["0 left", "Frame let go", "50 right"]
}

test "a second finger is ignored, and an interrupted touch lets go without poking" {
  set_time_limit(120s)
  tab = open_page()
  tab.finger_down(board(), 56.0, 58.0)
  tab.finger_down(board(), 126.0, 58.0, finger: 2)
  tab.finger_move(board(), 200.0, 58.0, finger: 2)
  tab.finger_up(finger: 2)
  tab.finger_move(board(), 68.0, 58.0)
  expect tab.texts(css(".finger")) == ["2"]
  tab.cancel_touch()
  wait(1s)
  expect on_right(tab) == "" and tab.count(css(".finger")) == 0
}

test "on a phone, a tap that wanders a little still pokes, and nothing spills off the screen" {
  tab = open_page()
  tab.resize(390, 800)
  tab.finger_down(board(), 126.0, 58.0)
  tab.finger_move(board(), 114.0, 62.0)
  tab.finger_up()
  expect on_right(tab) == "2" and not tab.overflows_horizontally(css("html"))
}

test "the handle lets go when the pointer does" {
  tab = open_page()
  tab.point_at("Pull the frame", 40.0, 10.0)
  tab.pointer_down()
  expect readings(tab)[1].starts_with("Frame pulled left")
  tab.pointer_up()
  expect readings(tab)[1] == "Frame let go" and tab.value("Pull the frame") == "0"
}

test "the handle holds the frame until Enter lets it go" {
  tab = open_page()
  tab.type("Pull the frame", "-7")
  wait(1s)
  expect readings(tab)[1] == "Frame pulled left by 7"
  tab.press_in("Pull the frame", "enter")
  expect readings(tab)[1] == "Frame let go" and tab.value("Pull the frame") == "0"
}

test "a sweep takes every gate to its side, and a poke cuts a sweep short" {
  set_time_limit(120s)
  tab = open_page()
  tab.click("Sweep right")
  wait(1s)
  expect readings(tab) == ["0 left", "Frame let go", "50 right"]
  tab.click("Sweep left")
  wait(100ms)
  tab.press_in(gate(25), "enter")
  wait(5s)
  expect readings(tab) == ["0 left", "Frame let go", "50 right"]
  tab.click("Sweep left")
  wait(5s)
  expect readings(tab) == ["50 left", "Frame let go", "0 right"]
}

test "the arrow keys go from gate to gate, and Space pokes" {
  tab = open_page()
  tab.press_in(gate(1), "left")
  expect tab.is_focused(gate(50))
  tab.press("space")
  expect on_right(tab) == "50"
}

test "a click on a bead pokes its own gate while the frame is pulled aside" {
  tab = open_page()
  tab.press_in("Pull the frame", "home")
  wait(500ms)
  tab.click(css("#gate-5 .bead"))
  expect on_right(tab) == "5"
}

// These gates stay on the left for any pull short of 25 to the right.
fn open_pulled(tool: Str, pull: Int) -> BrowserTab {
  tab = open_page("/?board=1.300.200.12.-12_2.370.200.12.-12_3.300.400.12.-12~1.3.4.0")
  tab.click(tool)
  slide(tab, "Pull the frame", pull)
  wait(300ms)
  tab
}

test "every tool acts on what's drawn under the pointer, however far the frame has slid" {
  set_time_limit(120s)
  pull = each(-25, 0, 24)
  slid = F64(pull)
  for (x, number) in [(272.0, 1), (328.0, 1), (342.0, 2), (398.0, 2)] {
    tab = open_pulled("Push", pull)
    tap_at(tab, x + slid, 200.0)
    expect on_right(tab) == "{number}"
    tab.close()
  }

  tab = open_pulled("Move", pull)
  tap_at(tab, 283.0 + slid, 300.0)
  expect panel_title(tab) == "Spring from 1 to 3"

  tab.click("Draw")
  slide(tab, "Pull the frame", pull)
  wait(300ms)
  tap_at(tab, 600.0 + slid, 100.0)
  expect tab.attribute(gate(4), "transform") == "translate(600 100)"
}

test "a finger can select a spring that's between two close gates" {
  tab = open_page()
  tab.click("Move")
  tab.finger_down(board(), 76.0, 58.0)
  tab.finger_up()
  expect panel_title(tab) == "Spring from 1 to 2"
}

test "dragging a gate that's beside another selects the one that's dragged" {
  tab = open_page("/?board=1.100.100.3.6_2.148.100.3.6~")
  tab.click("Move")
  drag_from(tab, 121.0, 100.0, 0.0, 100.0)
  tab.pointer_up()
  expect tab.attribute(gate(1), "transform") == "translate(100 200)"
    and panel_title(tab) == "Gate 1"
}

test "a tap, a click and a drag select the nearest gate, and leave the keyboard on it" {
  set_time_limit(120s)
  way = each("finger", "click", "drag")
  tab = open_page("/?board=1.100.100.3.6_2.148.100.3.6_3.100.176.3.6~")

  // These lie on both sides of each place where two gates' boxes overlap.
  for (x, y, number) in [
    (121.0, 80.0, 1), (127.0, 80.0, 2), (121.0, 120.0, 1), (100.0, 141.0, 3), (100.0, 135.0, 1),
  ] {
    if way == "finger" {
      tab.finger_down(board(), x, y)
      tab.finger_up()
    } else {
      drag_from(tab, x, y, 0.0, if way == "drag" { 20.0 } else { 0.0 })
      tab.pointer_up()
    }

    expect panel_title(tab) == "Gate {number}" and tab.is_focused(gate(number))
    wait(500ms)
  }

  tab.press("right")
  expect panel_title(tab) == "Gate 2"
}

test "the focus still selects a gate while the mouse is down on one" {
  tab = open_page()
  drag_from(tab, 56.0, 58.0, 0.0)
  for number in [2, 1] {
    tab.focus(gate(number))
    expect panel_title(tab) == "Gate {number}"
  }
}

test "with Move, a gate that's dragged by its number goes as far as by its middle" {
  above = each(0.0, 34.5)
  tab = open_board("Two rings")
  tab.click("Move")
  (x, y) = translation_of(tab, gate(1))
  drag_from(tab, x, y - above, 60.0)
  tab.pointer_up()
  wait(500ms)
  expect translation_of(tab, gate(1)) == (x + 60.0, y) and tab.is_visible("0 snaps")
}

test "with Move, on every toy, a tap on any gate's number or foot selects that gate" {
  set_time_limit(180s)
  toys = Scene.all.filter(it => it.group() == :toys)
  expect toys.size == 9
  scene = toys[each(0..9)]
  tab = open_board(scene.title)
  tab.click("Move")
  for down in [-34.5, 33.0] {
    for number, it in scene.original().gates {
      tap_at(tab, F64(it.place.x), F64(it.place.y) + down)
      expect panel_title(tab) == "Gate {number}"
    }
  }
}

test "leaving for another tab takes back a stroke, and lifting the pointer afterward adds nothing" {
  tab = open_page(pair)
  tab.click("Draw")
  drag_from(tab, 100.0, 300.0, 150.0)
  expect tab.count(css(".gate")) == 5
  tab.hide()
  tab.show()
  expect tab.count(css(".gate")) == 2
  tab.pointer_up()
  expect tab.count(css(".gate")) == 2 and tab.is_disabled("Undo")
}

test "a right click neither taps nor draws" {
  tab = open_page(pair)
  tab.right_click(gate(1))
  wait(1s)
  expect tab.is_visible("0 snaps")
  tab.click("Draw")
  tab.right_click(board())
  expect tab.count(css(".gate")) == 2
}
