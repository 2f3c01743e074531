// Every snap so far, newest first.
import fields
import extra/data_table
import ../rules/history { Labels, Snap }
import ../rules/parts { Side }
import ../state/timeline
import ../state/viewer
import ./history_scrolling { HistoryScrolling }

data Entry {
  order: Int,
  gate: Int,
  to: Side,
  springs: Int,
  hand: Int,
  threshold: Int,
  is_removed: Bool,
}

Entry is fields.Fields

fn newest_first(snaps: [Snap], labels: Labels) -> List<Entry> {
  // The table is given every snap once, with its place in the history and its own pushes.
  claim result.size == snaps.size
  claim every i, snap in snaps {
    entry = result[snaps.size - 1 - i]
    (entry.order, entry.to) == (i + 1, snap.to)
      and (entry.springs, entry.hand, entry.threshold) == (snap.springs, snap.hand, snap.threshold)
  }

  // Its number and its mark are its own gate's, which History claims are true of today's board.
  claim every i, snap in snaps {
    entry = result[snaps.size - 1 - i]
    labels.get(snap.serial) is some(label)
      and (entry.gate, entry.is_removed) == (Int(label.number), label.is_removed)
  }

  var entries = List<Entry>()
  for i, snap in reverse snaps {
    Snap { serial, to, springs, hand, threshold, .. } = snap
    (gate, is_removed) = (labels[serial].number, labels[serial].is_removed)
    entries.push(Entry { order: i + 1, gate, to, springs, hand, threshold, is_removed })
  }

  entries
}

pub view HistoryTable(snaps: [Snap], labels: Labels) {
  live columns = [
    data_table.column("order", "#", sortable: false, width: 48),
    data_table.column("gate", "Gate", sortable: false, width: 54),
    data_table.column("springs", "Springs", sortable: false, width: 58),
    data_table.column("hand", "Hand", sortable: false, width: 48),
    data_table.column("threshold", "Threshold", sortable: false, width: 74),
  ]
  live table = data_table.table(
    newest_first(snaps, labels),
    entry => "{entry.order}",
    @columns,
    is_paged: false,
  )

  <data_table.Table
    table={@table}
    label="Snaps, newest first"
    empty="Nothing has snapped yet."
    cards={false}
    id="snaps"
    class="snaps"
  >
    view cell(entry, field) {
      match field {
        "order" => <PickButton order={entry.order}/>
        "gate" => {
          <b class="to-{entry.to.name}" class.removed={entry.is_removed}>
            "{entry.gate} {entry.to.arrow}"
          </b>
          if entry.is_removed { <span class="sr-only">" (removed gate)"</span> }
        }
        else => "{@table.cell_text(entry, field)}"
      }
    }
  </data_table.Table>
  <HistoryScrolling/>
}

// It takes a click anywhere in its row.
view PickButton(order: Int) {
  <button
    class="plain row-link"
    aria-label="Look at snap {order}"
    aria-current={if viewer.snap == order { "true" }}
    on.click={timeline.go_to(order)}
  >
    "{order}"
  </button>
}
