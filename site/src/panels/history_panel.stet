// The history: its chart, its table, and the lines that explain their marks and numbers.
import ../rules/history { Labels }
import ../state/bench
import ../state/viewer
import ./history_chart { HistoryChart }
import ./history_table { HistoryTable }

pub view HistoryPanel() {
  live snaps = bench.machine.history.snaps
  live labels = bench.machine.history.labels

  <section class="panel history" aria-label="History">
    <header>
      <h2>"History"</h2>
      <span class="snap-count muted">{@snaps.size.with_noun("snap", "snaps")}</span>
    </header>
    <HistoryChart snaps={@snaps} labels={@labels} viewed={viewer.snap}/>
    if @snaps.any(snap => @labels[snap.serial].is_removed) {
      <p class="key muted">"× marks the snap of a removed gate."</p>
    }
    <NumberingKey labels={@labels}/>
    <HistoryTable snaps={@snaps} labels={@labels}/>
  </section>
}

// The board of the past has the numbers of then, which may not be the rows'.
view NumberingKey(labels: Labels) {
  if viewer.machine.history.roster.serials.any(
    (number, serial) => labels[serial].number != number
  ) {
    <p class="key numbering muted">
      "These are today's numbers."
      if viewer.entry is some(snap) and labels[snap.serial].number != snap.gate {
        " Gate {snap.gate} became {labels[snap.serial].number}."
      }
    </p>
  }
}
