import test_tabs { BoundingBox, BrowserTab, css, wait }
import ../helpers { bead_offset, gate, open_board, open_page, slide }
import ../rules/design { Design }
import ../scenes/scene { Scene }

with test_tabs

fn path_of(tab: BrowserTab, selector: Str) -> Text { tab.attribute(css(selector), "d") else "" }

test "a strip bulges to its side, and a spring runs from bead to bead" {
  tab = open_board("One way only")
  expect path_of(tab, "#gate-1 .strip") == "M 0 -29 C 0 -24 -17 -18 -17 0 C -17 18 0 24 0 29"
  expect path_of(tab, "#spring-1-2 .coil").starts_with("M 63 170 ")
  tab.press_in(gate(1), "enter")
  wait(2s)
  expect path_of(tab, "#gate-1 .strip") == "M 0 -29 C 0 -24 17 -18 17 0 C 17 18 0 24 0 29"
  expect path_of(tab, "#spring-1-2 .coil").starts_with("M 97 170 ")
  expect path_of(tab, "#spring-1-2 .coil").ends_with(" 177 170")
}

test "the frame slides with the pull, and the selected gate's bar fills toward its mark" {
  tab = open_board("One way only")
  tab.focus(gate(5))
  slide(tab, "Pull the frame", 2)
  expect (tab.attribute(css(".sliding"), "style") else "").contains("translate: 2px")
  expect (tab.attribute(css(".filled"), "style") else "").contains("width: 30%")
}

test "a board's thumbnail shows the gates and springs that it has now" {
  tab = open_board("Your own")
  for _ in 0..2 { tab.click("Add a gate") }
  expect path_of(tab, "[aria-current=true] .dots") == "M 76 76 h 0 M 148 76 h 0"
  expect path_of(tab, "[aria-current=true] .lines") == "M 76 76 L 148 76"
}

test "on Fifty in a row alone, a ring invites a poke at gate 1 until anything has snapped" {
  tab = open_board("Fifty in a row")
  expect tab.count(css(".beckon")) == 1
  expect tab.attribute(css("#gate-1 .beckon"), "cx") == "{bead_offset(tab, 1)}"
  tab.click(gate(50))
  expect tab.count(css(".beckon")) == 0
  tab.click("Start over")
  expect tab.count(css("#gate-1 .beckon")) == 1
  tab.click("Forks")
  expect tab.count(css(".beckon")) == 0
}

// Each spring's number is on the felt and touches no gate, and two can't be read as one.
fn expect_clear_numbers(tab: BrowserTab) {
  numbers = tab.bounding_boxes(css(".spring .pull"))
  gates = tab.bounding_boxes(css(".gate .gate-picture > *, .gate .glass, .gate .goal"))
  felt = tab.bounding_box(css(".felt"))
  for i, box in numbers {
    expect gates.filter(other => other.overlaps(box)).is_empty()
    spaced = BoundingBox { ..box, x: box.x - box.width / 2.0, width: 2.0 * box.width }
    expect numbers[..i].filter(other => other.overlaps(spaced)).is_empty()
    expect felt.x <= box.x <= felt.x + felt.width - box.width
    expect felt.y <= box.y <= felt.y + felt.height - box.height
  }
}

test "the springs' numbers on the rings and the counter all show whole" {
  (title, count) = each(("Two rings", 24), ("Counting pokes", 15))
  tab = open_board(title)
  expect tab.count(css(".spring .pull")) == count
  expect_clear_numbers(tab)
}

// How far a point is from the zigzag that's drawn for a spring, whose corners are close together.
fn distance_to_coil(path: Str, point: Point) -> F64 {
  numbers = path.words().list().filter_map(word => word.to_float())
  distances = numbers.chunks(2).map(pair => (Point { x: pair[0], y: pair[1] } - point).length())
  distances.min() else panic("the coil is empty")
}

// Each number is close to its own spring, and at least a third further from any other.
fn expect_numbers_by_their_springs(tab: BrowserTab, design: Design) {
  ids = design.springs.map(spring => "#spring-{spring.ends.low}-{spring.ends.high}")
  coils = ids.map(id => path_of(tab, "{id} .coil"))
  for i, id in ids {
    if tab.count(css("{id} .pull")) == 0 { continue }
    [x, y] = ["x", "y"].filter_map(name => tab.attribute(css("{id} .pull"), name)?.to_float())
      else panic("the number has no place")
    distances = coils.map(path => distance_to_coil(path, Point { x, y }))
    expect 8.0 < distances[i] < 18.0
    expect (id, distances.count(distance => distance < distances[i] * 4.0 / 3.0)) == (id, 1)
  }
}

test "on every board as it opens, each spring's number is clear, and plainly that spring's" {
  set_time_limit(120s)
  tab = open_page()
  var checked = 0
  for scene in Scene.all.filter(it => it != :shared) {
    tab.click(scene.title)
    if tab.count(css(".spring .pull")) == 0 { continue }
    expect_numbers_by_their_springs(tab, scene.original())

    // A phone has larger numbers.
    for width in [360, 1280] {
      tab.resize(width, 800)
      expect_clear_numbers(tab)
    }

    checked += 1
  }

  expect checked == 6
}

test "the numbers are still clear once a wave has moved the springs" {
  scene = each(Scene.rings, Scene.counter)
  tab = open_board(scene.title)
  tab.click(gate(1))
  wait(2s)
  expect_clear_numbers(tab)
  expect_numbers_by_their_springs(tab, scene.original())
}

test "on a phone, each gate's number is wholly on its clamp, so it can be read when that's white" {
  set_time_limit(120s)
  tab = open_page()
  tab.resize(each(360, 390), 800)
  for target in ["Move", gate(25)] { tab.click(target) }
  expect tab.texts(css(".selected .gate-number")) == ["25"]
  clamps = tab.bounding_boxes(css(".gate .strip + .clamp"))
  for i, number in tab.bounding_boxes(css(".gate .gate-number")) {
    // The text's box has room above and below the digits, and is rounded to whole pixels.
    clamp = clamps[i]
    expect clamp.y - 1.0 <= number.y and number.y + number.height <= clamp.y + clamp.height + 1.0
    expect clamp.x <= number.x and number.x + number.width <= clamp.x + clamp.width
  }
}
