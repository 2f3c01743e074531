import test_tabs { BrowserTab, css, wait }
import ../helpers { bead_offset, drag_from, gate, open_board, open_page, tap_each }

type Percent = Int where -115 <= it <= 115
type FrameMs = Int where 1 <= it <= 100

test "a strip comes exactly to rest, at any frame rate and however its target has jumped about" (
  jumps: List<(Percent, FrameMs)>,
  percent: Percent,
  frame_ms: FrameMs,
) {
  var strip = Wobble {}
  for (passing, ms) in jumps { strip = strip.toward(F64(passing) / 100.0, F64(ms)) }
  target = F64(percent) / 100.0
  for _ in 0..1500 / frame_ms { strip = strip.toward(target, F64(frame_ms)) }
  expect strip == Wobble { bend: target }
}

// How far each of the first six gates bulges to the right. Its bead has to be on its strip.
fn bulges(tab: BrowserTab) -> List<F64> {
  List<F64>.filled_by(6, i => {
    path = tab.attribute(css("#gate-{i + 1} .strip"), "d") else ""
    expect path.contains(" {bead_offset(tab, i + 1)} 0 C")
    bead_offset(tab, i + 1)
  })
}

test "each strip is drawn on its own side, with or without reduced motion" with test_tabs {
  set_time_limit(120s)
  tab = open_board("Stiff gates")
  tab.set_reduced_motion(each(false, true))
  tab.press_in(gate(1), "enter")
  wait(2s)

  // The wave has stalled, and its last spring flattens gates 4 and 5.
  expect bulges(tab) == [17.0, 17.0, 17.0, 12.6, -8.8, -17.0]

  // Gate 6 is pushed right up to its threshold, and gate 1 further into its own side.
  drag_from(tab, 480.0, 110.0, 17.0)
  wait(1s)
  expect bulges(tab) == [17.0, 17.0, 17.0, 12.6, -8.8, -6.8]
  tab.pointer_up()
  drag_from(tab, 80.0, 110.0, 130.0)
  wait(1s)
  expect bulges(tab) == [19.5, 17.0, 17.0, 12.6, -8.8, -17.0]
}

test "with reduced motion, a strip goes straight from one side to the other" with test_tabs {
  tab = open_board("One way only")
  tab.set_reduced_motion(true)
  tab.set_frame_rate(60)
  tab.press_in(gate(1), "enter")
  for _ in 0..20 {
    wait(16ms)
    expect bead_offset(tab, 2).abs() >= 6.8 and tab.count(css(".glow")) == 0
  }

  expect bead_offset(tab, 2) == 17.0
}

test "a gate that comes onto the board is drawn on its own side at once, and doesn't seem to snap"
    with test_tabs {
  tab = open_page("/?board=1.100.100.3.6~")
  tap_each(tab, [1])
  pause = each(0s, 1s)
  for (labels, offset) in [
    ("Remove,Draw,Add a gate", -17.0),
    ("Undo,Undo", 17.0),
    ("Redo,Redo", -17.0),
  ] {
    for label in labels.split(',') {
      wait(pause)
      tab.click(label)
    }

    for _ in 0..3 {
      expect bead_offset(tab, 1) == offset and tab.count(css(".glow")) == 0
      wait(100ms)
    }
  }
}
