import test_tabs { css, wait }
import ../helpers { board, look_at_snap, moment, open_two_waves }

with test_tabs

test "in any window the timeline is just under the board, holds still, and nothing in it overlaps" {
  set_time_limit(120s)
  tab = open_two_waves(device: each(:desktop, :touch_screen))
  for (width, height) in [
    (1920, 1080), (1280, 720), (1210, 640), (1000, 600), (660, 900), (360, 640),
  ] {
    tab.resize(width, height)
    look_at_snap(tab, 14)
    (picture, bar) = (tab.bounding_box(board()), tab.bounding_box(css(".timeline")))
    expect (picture.width / picture.height - 888.0 / 560.0).abs() < 0.01
    expect 0.0 <= bar.y - picture.y - picture.height < 10.0
    expect not tab.bounding_box(css(".caption p")).overlaps(tab.bounding_box(css(".toolbar")))

    places = tab.bounding_boxes(css(".timeline, .track, .actions button, .frame-controls"))
    for snap in [8, 9] {
      look_at_snap(tab, snap)
      expect tab.bounding_boxes(css(".timeline, .track, .actions button, .frame-controls"))
        == places
    }

    expect not tab.overflows_horizontally(css("html, .timeline, .timeline button, .timeline p"))
    parts = tab.bounding_boxes(css(".timeline :is(button, input, p)"))
    for i, part in parts {
      expect (width, i, parts[..i].any(other => other.overlaps(part))) == (width, i, false)
    }
  }
}

test "a finger drags the timeline, and each stop's mark is where the thumb finds it" {
  tab = open_two_waves(device: :touch_screen)
  tab.resize(390, 800)
  tab.focus("Timeline")
  (track, marks) = (tab.bounding_box("Timeline"), tab.bounding_box(css(".track svg")))
  tab.finger_down("Timeline", track.width - 5.0, 15.0)
  for stop in [13, 9, 0] {
    tab.finger_move("Timeline", marks.x - track.x + marks.width * F64(stop) / 14.0, 15.0)
    expect moment(tab) == "Snap {stop} of 13"
  }

  tab.finger_move("Timeline", track.width, 15.0)
  tab.finger_up()
  expect moment(tab) == "Now"
}

test "the timeline's own keys work, and Keys lists the rest, in a puzzle too" {
  tab = open_two_waves()
  for (key, expected) in [("left", "Snap 13 of 13"), ("home", "Snap 0 of 13"), ("end", "Now")] {
    tab.press_in("Timeline", key)
    expect moment(tab) == expected
  }

  for label in ["Brackets", "Keys"] { tab.click(label) }
  expect tab.bounding_box(css("dialog h2")).y > tab.bounding_box(css("dialog")).y
  expect tab.has_text(css("dialog p"), "Coming back to 0 lets go")
  for words in Step.all.map(step => step.label)
      + ["Back to now", "Replay", "Play on", "Take back"] {
    expect tab.has_text(css("dl.shortcuts"), words)
  }
}

test "one Escape returns to now, even while the pointer rests on a step's button" {
  tab = open_two_waves()
  tab.click("Back a snap")
  tab.hover("Back a stop")
  wait(1s)
  tab.press("escape")
  expect moment(tab) == "Now"
}
