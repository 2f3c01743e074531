// Looking back and Replay, and then going back by Play on from here and Take back.
import test_tabs { BrowserTab, becomes_true, css, wait }
import ../helpers {
  bead_offset, confirm_restore, drag_from, gate, history, is_in_view, look_at_snap, marked, moment,
  on_right, open_board, open_page, open_two_waves, order, pair, panel_title, readings, slide, stops,
  tap_each,
}
import ../rules/design { loose_gates }
import ../scenes/code

with test_tabs

test "with no snaps there's nothing to look back at" {
  tab = open_page()
  for label in ["Timeline", "Replay"] + Step.all.map(step => step.label) {
    expect tab.is_disabled(label)
  }

  for key in [",", "<", ".", ">", "n", "p"] { tab.press(key) }
  expect moment(tab) == "Now" and stops(tab) == "0"
}

test "the buttons and the keys step by a snap or a stop, and past the newest snap to now" {
  by_keys = each(false, true)
  tab = open_two_waves()
  expect stops(tab) == "0 9 13" and tab.value("Timeline") == "14"
  for (label, key, expected) in [
    ("Back a snap", ",", "Snap 13 of 13"),
    ("Back a snap", ",", "Snap 12 of 13"),
    ("Back a stop", "<", "Snap 9 of 13"),
    ("Back a stop", "<", "Snap 0 of 13"),
    ("Forward a snap", ".", "Snap 1 of 13"),
    ("Forward a stop", ">", "Snap 9 of 13"),
    ("Forward a stop", ">", "Snap 13 of 13"),
    ("Forward a snap", ".", "Now"),
    ("Back a stop", "<", "Snap 13 of 13"),
    ("Forward a stop", ">", "Now"),
    ("Back a snap", ",", "Snap 13 of 13"),
    ("Back to now", "n", "Now"),
  ] {
    if by_keys { tab.press(key) } else { tab.click(label) }
    expect moment(tab) == expected
  }

  // The button that had the focus has gone, and the keys are still heard.
  for key in ["<", "<", "<", "<", ","] { tab.press(key) }
  expect moment(tab) == "Snap 0 of 13" and tab.is_disabled("Back a snap")
}

test "the past shows at once, marks its snap, and tells a screen reader" {
  tab = open_two_waves()
  look_at_snap(tab, 3)
  expect on_right(tab) == "1 2 3" and readings(tab) == ["15 left", "Frame let go", "3 right"]
  expect bead_offset(tab, 9) == -17.0 and tab.count(css(".glow")) == 0
  expect tab.attribute(css(".spotlight"), "transform") == tab.attribute(gate(3), "transform")
  expect tab.name_of(gate(3)) == "Gate 3, on the right, just snapped"
  expect tab.name_of(css(".board.past")) == "The board, in the past"
  expect tab.has_text(css("[role=status].where"), "Snap 3 of 13")
  expect tab.attribute("Timeline", "aria-valuetext") == "Snap 3 of 13"
  look_at_snap(tab, 0)
  expect on_right(tab) == "" and tab.count(css(".finger, .spotlight")) == 0
  expect tab.attribute("Timeline", "aria-valuetext") == "Snap 0 of 13, a stop"
  tab.press("escape")
  expect moment(tab) == "Now" and tab.count(css(".past, .spotlight")) == 0
  expect bead_offset(tab, 9) == 17.0 and panel_title(tab) == "Gate 18"
}

test "the past has its own places, tuning and springs, and Share gives today's" {
  tab = open_page(pair)
  tap_each(tab, [1])
  slide(tab, "Prefers", 2)
  tab.click("Move")
  tab.press_in(gate(1), "shift+down")
  tab.press_in(gate(2), "delete")
  look_at_snap(tab, 1)
  expect tab.attribute(gate(1), "transform") == "translate(100 100)"
  expect tab.texts(css(".gate .bead")) == ["9", "3"] and tab.texts(css(".spring .pull")) == ["4"]
  tab.focus(gate(1))
  tab.click("Spring to 2")
  expect tab.is_visible("It's strained, and pushes both gates by 4.")
  tab.click("Share")
  expect (tab.copied() else "").ends_with("?board=1.100.110.3.2~")
}

test "the past has the frame's pull, and each way of beginning afresh returns to now" {
  way = each("Start over", "Forks", "Restore the original")
  tab = open_board(if way == "Start over" { "Brackets" } else { "One way only" })
  tab.press_in(gate(6), "delete")
  tab.click("Sweep right")
  wait(2s)
  look_at_snap(tab, 3)
  if way == "Start over" {
    expect tab.is_visible("6 snaps") and stops(tab) == "0 6" and on_right(tab) == "1 3 4"
    expect readings(tab)[1] == "Frame pulled right by 7" and tab.count(css(".play-on")) == 0
  }

  if way == "Restore the original" { confirm_restore(tab) } else { tab.click(way) }
  expect moment(tab) == "Now" and tab.is_visible("0 snaps") and readings(tab)[1] == "Frame let go"
}

test "a sweep runs on unseen, and the first Escape only leaves the past" {
  tab = open_board("Brackets")
  tab.click("Sweep right")
  wait(250ms)
  look_at_snap(tab, 1)
  wait(400ms)
  expect moment(tab) == "Snap 1 of 3" and on_right(tab) == "3"
  tab.press("escape")
  wait(1s)
  expect on_right(tab) == "1 2 3 4 5 6"
}

// What shows in the middle of each of the next beats.
fn watch(tab: BrowserTab, beats: Int, beat: Duration) -> List<Text> {
  var seen = List<Text>()
  for _ in 0..beats {
    wait(beat / 2)
    seen.push("{moment(tab)}: {on_right(tab).replace("1 2 3 4 5 6 7 8 9", "top")}")
    wait(beat / 2)
  }

  seen
}

test "from now, Replay shows the last wave a snap a beat, and ends at now" {
  (is_slow, beat) = each((false, 70ms), (true, 450ms))
  tab = open_two_waves()
  if is_slow { tab.click("Slow motion") }
  tab.click("Replay")
  expect watch(tab, 6, beat) == [
    "Snap 9 of 13: top",
    "Snap 10 of 13: top 18",
    "Snap 11 of 13: top 17 18",
    "Snap 12 of 13: top 16 17 18",
    "Snap 13 of 13: top 15 16 17 18",
    "Now: top 15 16 17 18",
  ]
  expect tab.is_visible("13 snaps") and tab.is_visible("Replay")
}

test "a replay runs from the snap that's looked at, and Pause, its key or a step holds it" {
  tab = open_two_waves()
  look_at_snap(tab, 2)
  for (way, expected) in [("Pause", 4), ("p", 6), (".", 9)] {
    tab.key_down("p")
    tab.key_repeat("p")
    tab.key_up("p")
    wait(150ms)
    if way == "Pause" { tab.click(way) } else { tab.press(way) }
    wait(1s)
    expect moment(tab) == "Snap {expected} of 13"
  }
}

test "Escape and Start over each end a replay" {
  (key, count) = each(("escape", "13 snaps"), ("r", "0 snaps"))
  tab = open_two_waves()
  tab.click("Replay")
  tab.press(key)
  wait(100ms)
  expect moment(tab) == "Now" and tab.is_visible(count) and tab.is_visible("Replay")
}

test "a replayed snap swings and glows, even if its gate had only just been added" {
  tab = open_page("/?board=1.100.100.3.6~")
  tap_each(tab, [1])
  for label in ["Draw", "Add a gate", "Slow motion"] { tab.click(label) }
  wait(1s)
  look_at_snap(tab, 0)
  tab.set_frame_rate(60)
  tab.click("Replay")
  wait(10ms)
  for number in [1, 2] {
    wait(if number == 1 { 450ms } else { 150ms })
    expect tab.count(css("#gate-{number} .side-right")) == 1 and bead_offset(tab, number) < 0.0
    wait(300ms)
    expect bead_offset(tab, number) > 0.0 and tab.count(css("#gate-{number} .glow")) == 1
  }
}

test "a replay follows a wave that's still running, and leaves it alone" {
  set_time_limit(120s)
  tab = open_board("One way only")
  tab.click(gate(1))
  wait(250ms)
  tab.click("Replay")
  wait(150ms)
  expect moment(tab) == "Snap 2 of 6" and on_right(tab) == "1 2"
  wait(1s)
  expect moment(tab) == "Now" and on_right(tab) == "1 2 3 4 5 6 7 8 9" and stops(tab) == "0 9"
}

test "looking back lets go of a dragged gate at once, which makes a stop" {
  tab = open_page(pair)
  drag_from(tab, 100.0, 100.0, 40.0)
  wait(1s)
  expect order(tab) == "1→ 2→" and stops(tab) == "0"
  tab.press(",")
  expect moment(tab) == "Snap 2 of 2" and stops(tab) == "0 2"
  expect tab.is_visible("Play on from here drops 0 snaps")
}

test "looking back takes back a stroke, even if its pointer then lifts in the past" {
  tab = open_page(pair)
  tap_each(tab, [1])
  tab.click("Draw")
  drag_from(tab, 100.0, 300.0, 150.0)
  expect tab.count(css(".gate")) == 5
  tab.press(",")
  tab.pointer_up()
  tab.click("Back to now")
  expect tab.count(css(".gate")) == 2 and tab.is_disabled("Undo")
  expect tab.stored(:local, "saved") is none
}

fn offer(tab: BrowserTab) -> Text { tab.texts(css(".play-on")).join("") }

test "Take back drops one wave at a time, and new snaps are numbered on from the stop" {
  tab = open_two_waves()
  tab.click("Take back")
  expect tab.is_visible("9 snaps") and on_right(tab) == "1 2 3 4 5 6 7 8 9" and stops(tab) == "0 9"
  expect bead_offset(tab, 18) == -17.0 and moment(tab) == "Now"
  tap_each(tab, [18])
  expect history(tab).has("10 | 18 → | 0 | 4 | 3")
  for _ in 0..2 { tab.click("Take back") }
  expect on_right(tab) == "" and tab.is_visible("0 snaps")
  expect tab.is_disabled("Take back") and tab.is_disabled("Replay")
  tab.press("b")
  expect stops(tab) == "0"
}

test "Play on from here is offered only at a stop, and says how many snaps it drops" {
  tab = open_two_waves()
  expect offer(tab) == ""
  for snap in 0..=13 {
    look_at_snap(tab, snap)
    expected = if snap is 0 | 9 | 13 { "Play on from here drops {13 - snap} snaps" } else { "" }
    expect offer(tab) == expected
  }

  for key in [",", "h"] { tab.press(key) }
  expect moment(tab) == "Snap 12 of 13"
  for key in ["<", "h"] { tab.press(key) }
  expect moment(tab) == "Now" and order(tab) == "1→ 2→ 3→ 4→ 5→ 6→ 7→ 8→ 9→"
}

test "playing on keeps today's design and Undo's steps" {
  tab = open_page(pair)
  tap_each(tab, [1])
  tab.press_in(gate(2), "delete")
  tab.focus(gate(1))
  slide(tab, "Stiffness", 5)
  for label in ["Draw", "Add a gate"] { tab.click(label) }
  wait(1s)
  expect order(tab) == "1→ 2→ 2→" and tab.attribute(gate(2), "transform") == "translate(172 100)"

  tab.click("Look at snap 2")
  tab.click(gate(1))
  expect on_right(tab) == "1 2" and tab.attribute(gate(2), "transform") == "translate(200 100)"
  expect tab.value("Stiffness") == "3" and tab.is_disabled("Stiffness")
  tab.click("Play on from here drops 1 snap")
  expect tab.value("Stiffness") == "5" and on_right(tab) == "1" and order(tab) == "1→ 2→"
  wait(1s)
  expect history(tab)[2..] == ["3 | 2 → | 4 | 0 | 3"] and marked(tab) == "2"
  for _ in 0..3 { tab.click("Undo") }
  wait(1s)
  expect on_right(tab) == "1 2" and order(tab) == "1→ 2→ 2→" and marked(tab) == "3"
}

test "a wrong tap in a puzzle can be taken back, and a tick once earned stays" {
  tab = open_board("Combination lock")
  tap_each(tab, [3, 2])
  expect on_right(tab) == "2 3 6 7" and tab.is_visible("4 snaps")
  tab.click("Take back")
  expect on_right(tab) == "3 6" and tab.is_visible("2 snaps")
  tap_each(tab, [1, 2, 4])
  expect tab.is_visible("Solved in 8 snaps!") and stops(tab) == "0 2 4 7 8"
  look_at_snap(tab, 2)
  expect tab.is_visible("Leave a bead in each green ring. 1 of 5 in place.")
  for label in ["Back to now", "Take back"] { tab.click(label) }
  expect tab.is_visible("7 snaps") and tab.count(css(".tick")) == 1
  expect tab.is_visible("Leave a bead in each green ring. 4 of 5 in place.")
}

test "going back in the middle of a sweep ends it" {
  set_time_limit(120s)
  keys = each("b", "<h")
  tab = open_page()
  tab.click("Slow motion")
  tab.click(gate(1))
  wait(24s)
  tab.click("Sweep left")
  expect becomes_true(20s, () => readings(tab)[0] != "0 left") and readings(tab)[2] != "0 right"
  for key in keys.chars { tab.press("{key}") }
  for _ in 0..2 {
    expect readings(tab) == ["0 left", "Frame let go", "50 right"] and tab.is_visible("50 snaps")
    wait(10s)
  }
}

test "Take back ends a tap's wave, and a drag that's still held" {
  is_dragged = each(false, true)
  tab = open_board("One way only")
  if is_dragged { drag_from(tab, 80.0, 170.0, 40.0) } else { tab.click(gate(1)) }
  wait(100ms)
  expect on_right(tab) == "1 2"
  tab.press("b")
  expect tab.count(css(".finger")) == 0
  if is_dragged { tab.pointer_up() }
  wait(1s)
  expect on_right(tab) == "" and tab.is_visible("0 snaps")
}

test "a key that's held down, or a double click on a button that goes, drops no more" {
  tab = open_two_waves()
  tap_each(tab, [10])
  look_at_snap(tab, 9)
  tab.double_click("Back to now")
  expect moment(tab) == "Now" and stops(tab) == "0 9 13 18"
  tab.key_down("b")
  tab.key_repeat("b")
  tab.key_up("b")
  expect stops(tab) == "0 9 13"
  look_at_snap(tab, 9)
  tab.double_click(css(".play-on"))
  wait(1s)
  expect stops(tab) == "0 9" and tab.is_visible("9 snaps")
}

test "Take back can't get past a stop that today's springs snap a gate after, but Play on can" {
  tab = open_page("/?board=1.100.100.3.6~")
  tap_each(tab, [1])
  for label in ["Draw", "Add a gate", "Take back", "Take back"] {
    tab.click(label)
    wait(1s)
  }

  expect order(tab) == "1→ 2→" and stops(tab) == "0 1 2"
  look_at_snap(tab, 0)
  tab.click("Play on from here drops 2 snaps")
  wait(1s)
  expect on_right(tab) == "" and tab.is_visible("0 snaps")
}

// This is the size that a long session reaches.
test "any of 6,400 snaps can be looked at, dragged through and gone back to" {
  set_time_limit(300s)
  tab = open_page("/?board={code.write(loose_gates(64))}")
  tab.set_frame_rate(1)
  for _ in 0..50 {
    for key in ["d", "a"] {
      tab.press(key)
      wait(1s)
    }
  }

  tab.set_frame_rate(10)
  tab.point_at("Timeline", 10.0, 15.0)
  tab.pointer_down()
  for x in [250.0, 40.0, 150.0] {
    tab.point_at("Timeline", x, 15.0)
    wait(100ms)
    snap = tab.value("Timeline").to_int() else panic("the timeline has no value")
    expect (F64(snap) / 6400.0 - x / tab.bounding_box("Timeline").width).abs() < 0.03
    expect moment(tab) == "Snap {snap.with_commas()} of 6,400" and is_in_view(tab, snap)
    expect tab.is_visible("from snap {snap - 74}")
    expect not tab.overflows_horizontally(css(".timeline, .snaps, .snaps td"))
  }

  tab.pointer_up()
  look_at_snap(tab, 70)
  wait(100ms)
  expect tab.texts(css(".gate .side-left .gate-number")).join(" ") == "1 2 3 4 5 6"
  expect readings(tab)[1] == "Frame pulled left by 10"
  expect is_in_view(tab, 70) and history(tab).has("70 | 6 ← | 0 | 10 | 9")
  tab.click("Back a stop")
  expect moment(tab) == "Snap 64 of 6,400"
  tab.click("Play on from here drops 6,336 snaps")
  wait(1s)
  expect readings(tab) == ["0 left", "Frame let go", "64 right"] and tab.is_visible("64 snaps")
  expect history(tab).last() == "64 | 64 → | 0 | 4 | 3"
}
