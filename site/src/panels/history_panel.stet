// Every snap so far, as a table, and a stretch of them as a chart. Both keep the snap that's being
// looked at in view.
import fields
import page
import extra/data_table
import ../rules/history { Labels, Snap }
import ../rules/parts { Side }
import ../state/bench
import ../state/timeline
import ../state/viewer

data Entry {
  order: Int,
  gate: Int,
  to: Side,
  springs: Int,
  hand: Int,
  threshold: Int,
  is_marked: Bool,
}

Entry is fields.Fields

fn newest_first(snaps: [Snap], labels: Labels) -> List<Entry> {
  // The table is given every snap once, with its place in the history and its own pushes.
  claim result.size == snaps.size
  claim every i, snap in snaps {
    entry = result[snaps.size - 1 - i]
    (entry.order, entry.to) == (i + 1, snap.to)
      and (entry.springs, entry.hand, entry.threshold) == (snap.springs, snap.hand, snap.threshold)
  }

  // Its number and its mark are its own gate's, which History claims are true of today's board.
  claim every i, snap in snaps {
    entry = result[snaps.size - 1 - i]
    labels.get(snap.serial) is some(label)
      and (entry.gate, entry.is_marked) == (Int(label.number), label.is_removed)
  }

  var entries = List<Entry>()
  for i, snap in reverse snaps {
    Snap { serial, to, springs, hand, threshold, .. } = snap
    (gate, is_marked) = (labels[serial].number, labels[serial].is_removed)
    entries.push(Entry { order: i + 1, gate, to, springs, hand, threshold, is_marked })
  }

  entries
}

pub view HistoryPanel() {
  live snaps = bench.machine.history.snaps
  live labels = bench.machine.history.labels
  live columns = [
    data_table.column("order", "#", sortable: false, width: 48),
    data_table.column("gate", "Gate", sortable: false, width: 54),
    data_table.column("springs", "Springs", sortable: false, width: 58),
    data_table.column("hand", "Hand", sortable: false, width: 48),
    data_table.column("threshold", "Threshold", sortable: false, width: 74),
  ]
  live table = data_table.table(
    newest_first(@snaps, @labels),
    entry => "{entry.order}",
    @columns,
    is_paged: false,
  )

  // New rows come in at the top, and push the one that's being looked at down.
  task follow_viewer {
    run while viewer.is_past

    loop {
      followed = (viewer.snap, timeline.newest)
      await next_draw()
      order = max(viewer.snap else 1, 1)
      if not is_row_in_view(order) {
        scroll_to_snap(order)

        // A jump draws every row afresh, which would slow a drag if it came with each move.
        await sleep(100ms)
      }

      await until (viewer.snap, timeline.newest) != followed
    }
  }

  task return_to_newest {
    run while not viewer.is_past

    Window.scroll("snaps", 0, 0)
  }

  <section class="panel history" aria-label="History">
    <header>
      <h2>"History"</h2>
      <span class="snap-count muted">{@snaps.size.with_noun("snap", "snaps")}</span>
    </header>
    <Chart snaps={@snaps} labels={@labels} viewed={viewer.snap}/>
    if @snaps.any(snap => @labels[snap.serial].is_removed) {
      <p class="key muted">"× marks the snap of a removed gate."</p>
    }
    <NumberingKey labels={@labels}/>
    <data_table.Table
      table={@table}
      label="Snaps, newest first"
      empty="Nothing has snapped yet."
      cards={false}
      id="snaps"
      class="snaps"
    >
      view cell(entry, field) {
        match field {
          "order" => <PickButton order={entry.order}/>
          "gate" => {
            <b class="to-{entry.to.name}" class.removed={entry.is_marked}>
              "{entry.gate} {entry.to.arrow}"
            </b>
            if entry.is_marked { <span class="sr-only">" (removed gate)"</span> }
          }
          else => "{@table.cell_text(entry, field)}"
        }
      }
    </data_table.Table>
  </section>
}

// The board of the past has the numbers of then, which may not be the rows'.
view NumberingKey(labels: Labels) {
  if viewer.machine.history.roster.serials.any(
    (number, serial) => labels[serial].number != number
  ) {
    <p class="key numbering muted">
      "These are today's numbers."
      if viewer.entry is some(snap) and labels[snap.serial].number != snap.gate {
        " Gate {snap.gate} became {labels[snap.serial].number}."
      }
    </p>
  }
}

// It takes a click anywhere in its row.
view PickButton(order: Int) {
  <button
    class="plain row-link"
    aria-label="Look at snap {order}"
    aria-current={if viewer.snap == order { "true" }}
    on.click={timeline.go_to(order)}
  >
    "{order}"
  </button>
}

fn is_row_in_view(order: Int) -> Bool {
  row = page.rect("#snaps tr:has([aria-label='Look at snap {order}'])") else return false
  (some(box), some(head)) = (page.rect("#snaps"), page.rect("#snaps th")) else return false
  head.y + head.height <= row.y <= box.y + box.height - row.height
}

// Unlike `reveal_row`, this doesn't scroll the page, which would take a phone's board away. But it
// does if the table has room for all its rows, so it's only for a row that's out of view.
fn scroll_to_snap(order: Int) {
  Window.scroll_to_row("snaps", "{order}", -(page.rect("#snaps")?.height else 0.0) / 2.0)
}

const most_charted = 150
const plot_width = 264.0
const plot_height = 90.0

// The chart has the latest snaps, unless the one that's being looked at is older. That one is then
// in the middle, or as near as it can be.
fn first_charted(count: Size, viewed: Size?) -> Size {
  latest = max(count - most_charted, 0)
  snap = viewed else return latest
  if snap > latest { latest } else { (snap - most_charted / 2).clamp(0, latest) }
}

// Time runs across and gates run down, so a wave makes a slope and a scattered reset makes a cloud.
view Chart(snaps: [Snap], labels: Labels, viewed: Size?) {
  live highest_gate: Int = bench.machine.design.gates.keys().max() else 1
  live first = first_charted(snaps.size, viewed)
  live end = min(@first + most_charted, snaps.size)
  live charted = snaps[@first..@end].map(snap => labels[snap.serial])
  live columns = max(@end - @first, 2 * @highest_gate)

  // A snap of a gate that has since been removed still needs its row. There are at least two, since
  // a single row's number would be level with the word "gate".
  live rows = max(max(@highest_gate, 2), @charted.map(label => Int(label.number)).max() else 1)
  live marked = @charted.count(label => label.is_removed)
  live remark = if @marked == 0 {
    ""
  } else {
    ", with {@marked.with_noun("snap", "snaps")} marked as a removed gate's"
  }

  <svg
    class="chart"
    viewBox="-30 -6 300 116"
    role="img"
    aria-label="Which gate snapped when{@remark}"
  >
    <rect class="plot" x="-5" y="-5" width={plot_width + 10.0} height={plot_height + 10.0} rx="5"/>
    <text class="end" x="-9" y={plot_height / F64(2 * @rows) + 3.0}>"1"</text>
    <text class="end" x="-9" y={plot_height / 2.0 + 3.0}>"gate"</text>
    <text class="end" x="-9" y={plot_height - plot_height / F64(2 * @rows) + 3.0}>"{@rows}"</text>
    <text y="107">"from snap {@first + 1}"</text>
    <text class="end" x={plot_width} y="107">"a ring marks a poke"</text>
    if viewed is some(snap) {
      <path
        class="cursor"
        d="M {(F64(snap - @first) - 0.5) * plot_width / F64(@columns)} -5 v 100"
      />
    }

    // A dot stays with its column, so a drag through a long history makes no new ones.
    for i in @first..@end key i - @first {
      label = labels[snaps[i].serial]
      <Dot
        snap={snaps[i]}
        x={((F64(i - @first) + 0.5) * plot_width / F64(@columns)).round_to(1)}
        y={((F64(label.number) - 0.5) * plot_height / F64(@rows)).round_to(1)}
        radius={if snaps[i].is_poke or @columns < 50 { 3.0 } else { 1.7 }}
        is_marked={label.is_removed}
        is_viewed={viewed == i + 1}
      />
    }
  </svg>
}

view Dot(snap: Snap, x: F64, y: F64, radius: F64, is_marked: Bool, is_viewed: Bool) {
  if is_viewed { <circle class="viewed" cx={x} cy={y} r="6.5"/> }
  <circle
    class="dot to-{snap.to.name}"
    class.poke={snap.is_poke}
    class.removed={is_marked}
    cx={x}
    cy={y}
    r={radius}
  />
  if is_marked {
    <path class="cross to-{snap.to.name}" d="M {x} {y} m -2.5 -2.5 l 5 5 m -5 0 l 5 -5"/>
  }
}
