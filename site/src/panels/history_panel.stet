// Every snap so far, as a table, and the latest of them as a chart.
import fields
import extra/data_table
import ../rules/history { Snap }
import ../rules/parts { Side }
import ../state/bench

data Entry { order: Int, gate: Int, to: Side, springs: Int, hand: Int, threshold: Int }
Entry is fields.Fields

fn newest_first(snaps: [Snap]) -> List<Entry> {
  // The table is given every snap once, with its place in the history and its own pushes.
  claim result.size == snaps.size
  claim every i, snap in snaps {
    entry = result[snaps.size - 1 - i]
    (entry.order, entry.gate, entry.to) == (i + 1, Int(snap.gate), snap.to)
      and (entry.springs, entry.hand, entry.threshold) == (snap.springs, snap.hand, snap.threshold)
  }

  var entries = List<Entry>()
  for i, snap in reverse snaps {
    Snap { gate, to, springs, hand, threshold, .. } = snap
    entries.push(Entry { order: i + 1, gate, to, springs, hand, threshold })
  }

  entries
}

pub view HistoryPanel() {
  live snaps = bench.machine.history.snaps
  live columns = [
    data_table.column("order", "#", sortable: false, width: 48),
    data_table.column("gate", "Gate", sortable: false, width: 54),
    data_table.column("springs", "Springs", sortable: false, width: 58),
    data_table.column("hand", "Hand", sortable: false, width: 48),
    data_table.column("threshold", "Threshold", sortable: false, width: 74),
  ]
  live table =
    data_table.table(newest_first(@snaps), entry => "{entry.order}", @columns, is_paged: false)

  <section class="panel history" aria-label="History">
    <header>
      <h2>"History"</h2>
      <span class="snap-count muted">{@snaps.size.with_noun("snap", "snaps")}</span>
    </header>
    <Chart snaps={@snaps} highest_gate={bench.machine.design.gates.keys().max() else 1}/>
    <data_table.Table
      table={@table}
      label="Snaps, newest first"
      empty="Nothing has snapped yet."
      cards={false}
      class="snaps"
    >
      view cell(entry, field) {
        match field {
          "gate" => <b class="to-{entry.to.name}">"{entry.gate} {entry.to.arrow}"</b>
          else => "{@table.cell_text(entry, field)}"
        }
      }
    </data_table.Table>
  </section>
}

const most_charted = 150
const plot_width = 264.0
const plot_height = 90.0

// Time runs across and gates run down, so a wave makes a slope and a scattered reset makes a cloud.
view Chart(snaps: [Snap], highest_gate: Int) {
  live first = max(snaps.size - most_charted, 0)
  live columns = max(snaps.size - @first, 2 * highest_gate)

  // A snap of a gate that has since been removed still needs its row.
  live rows = max(highest_gate, snaps[@first..].map(snap => Int(snap.gate)).max() else 1)

  <svg class="chart" viewBox="-30 -6 300 116" role="img" aria-label="Which gate snapped when">
    <rect class="plot" x="-5" y="-5" width={plot_width + 10.0} height={plot_height + 10.0} rx="5"/>
    <text class="end" x="-9" y={plot_height / F64(2 * @rows) + 3.0}>"1"</text>
    <text class="end" x="-9" y={plot_height / 2.0 + 3.0}>"gate"</text>
    if @rows > 1 {
      <text class="end" x="-9" y={plot_height - plot_height / F64(2 * @rows) + 3.0}>"{@rows}"</text>
    }
    <text y="107">"from snap {@first + 1}"</text>
    <text class="end" x={plot_width} y="107">"a ring marks a poke"</text>
    for i in @first..snaps.size {
      <circle
        class="dot to-{snaps[i].to.name}"
        class.poke={snaps[i].is_poke}
        cx={((F64(i - @first) + 0.5) * plot_width / F64(@columns)).round_to(1)}
        cy={((F64(snaps[i].gate) - 0.5) * plot_height / F64(@rows)).round_to(1)}
        r={if snaps[i].is_poke or @columns < 50 { 3.0 } else { 1.7 }}
      />
    }
  </svg>
}
