import test_tabs { BrowserTab, css, wait }
import ../helpers { board, confirm_restore, gate, open_page }

with test_tabs

// No edit below snaps a gate. The springs differ, so each shows its strength.
const link = "/?board=1.100.100.6.6_2.300.100.6.6_3.500.100.6.6~1.2.2.0_2.3.1.0"

fn drawing(tab: BrowserTab) -> List<Text> {
  places = tab.texts(css(".gate .gate-number"))
    .map(number => tab.attribute(css("#gate-{number}"), "transform") else "")
  places + tab.texts(css(".gate")) + tab.texts(css(".spring .pull"))
}

// Leaves a finger down, partway through an edit.
fn begin_edit(tab: BrowserTab, way: Str) {
  tab.focus(gate(1))
  if way is "Draw" | "Move" {
    tab.click(way)
    tab.finger_down(board(), 100.0, 70.0)
    return tab.finger_move(board(), 100.0, 300.0)
  }

  if way == "Strength" { tab.click("Spring to 2") }
  width = tab.bounding_box(way).width
  tab.finger_down(way, 0.5 * width, 10.0)
  tab.finger_move(way, (if way == "Strength" { 0.65 } else { 0.97 }) * width, 10.0)
}

test "however an edit ends, the board that shows is the one that's saved" {
  set_time_limit(120s)
  way = each("Stiffness", "Prefers", "Strength", "Draw", "Move")
  (tab, other) = (open_page(link), open_page(link))
  original = drawing(tab)
  for ending in ["lift", "cancel", "another gate", "escape", "delete", "ctrl+z", "r", "1"] {
    begin_edit(tab, way)
    expect drawing(tab) != original
    match ending {
      "lift" | "cancel" => {}
      "another gate" => tab.focus(gate(3))
      else => tab.press(ending)
    }

    if ending == "cancel" { tab.cancel_touch() } else { tab.finger_up() }
    wait(100ms)
    expect (ending, drawing(other)) == (ending, drawing(tab))
    if drawing(tab) != original { confirm_restore(tab) }
    tab.focus("Start over")
  }
}
