// A stretch of the history as a chart, which keeps the snap that's being looked at in view.
import ../rules/history { Labels, Snap }
import ../state/bench

const most_charted = 150
const plot_width = 264.0
const plot_height = 90.0

// The chart has the latest snaps, unless the one that's being looked at is older. That one is then
// in the middle, or as near as it can be.
fn first_charted(count: Size, viewed: Size?) -> Size {
  latest = max(count - most_charted, 0)
  snap = viewed else return latest
  if snap > latest { latest } else { (snap - most_charted / 2).clamp(0, latest) }
}

// Time runs across and gates run down, so a wave makes a slope and a scattered reset makes a cloud.
pub view HistoryChart(snaps: [Snap], labels: Labels, viewed: Size?) {
  live highest_gate: Int = bench.machine.design.gates.keys().max() else 1
  live first = first_charted(snaps.size, viewed)
  live end = min(@first + most_charted, snaps.size)
  live charted = snaps[@first..@end].map(snap => labels[snap.serial])
  live columns = max(@end - @first, 2 * @highest_gate)

  // A snap of a gate that has since been removed still needs its row. There are at least two, since
  // a single row's number would be level with the word "gate".
  live rows = max(max(@highest_gate, 2), @charted.map(label => Int(label.number)).max() else 1)
  live removed = @charted.count(label => label.is_removed)
  live remark = if @removed == 0 {
    ""
  } else {
    ", with {@removed.with_noun("snap", "snaps")} marked as a removed gate's"
  }

  <svg
    class="chart"
    viewBox="-30 -6 300 116"
    role="img"
    aria-label="Which gate snapped when{@remark}"
  >
    <rect class="plot" x="-5" y="-5" width={plot_width + 10.0} height={plot_height + 10.0} rx="5"/>
    <text class="end" x="-9" y={plot_height / F64(2 * @rows) + 3.0}>"1"</text>
    <text class="end" x="-9" y={plot_height / 2.0 + 3.0}>"gate"</text>
    <text class="end" x="-9" y={plot_height - plot_height / F64(2 * @rows) + 3.0}>"{@rows}"</text>
    <text y="107">"from snap {@first + 1}"</text>
    <text class="end" x={plot_width} y="107">"a ring marks a poke"</text>
    if viewed is some(snap) {
      <path
        class="cursor"
        d="M {(F64(snap - @first) - 0.5) * plot_width / F64(@columns)} -5 v 100"
      />
    }

    // A dot stays with its column, so a drag through a long history makes no new ones.
    for i in @first..@end key i - @first {
      label = labels[snaps[i].serial]
      <Dot
        snap={snaps[i]}
        x={((F64(i - @first) + 0.5) * plot_width / F64(@columns)).round_to(1)}
        y={((F64(label.number) - 0.5) * plot_height / F64(@rows)).round_to(1)}
        radius={if snaps[i].is_poke or @columns < 50 { 3.0 } else { 1.7 }}
        is_removed={label.is_removed}
        is_viewed={viewed == i + 1}
      />
    }
  </svg>
}

view Dot(snap: Snap, x: F64, y: F64, radius: F64, is_removed: Bool, is_viewed: Bool) {
  if is_viewed { <circle class="viewed" cx={x} cy={y} r="6.5"/> }
  <circle
    class="dot to-{snap.to.name}"
    class.poke={snap.is_poke}
    class.removed={is_removed}
    cx={x}
    cy={y}
    r={radius}
  />
  if is_removed {
    <path class="cross to-{snap.to.name}" d="M {x} {y} m -2.5 -2.5 l 5 5 m -5 0 l 5 -5"/>
  }
}
