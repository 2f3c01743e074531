// Scrolls the history's table to the snap that's being looked at, and in the present to its top.
import page
import ../state/timeline
import ../state/viewer

// It draws nothing, and goes beside the table.
pub view HistoryScrolling() {
  // New rows come in at the top, and push the one that's being looked at down.
  task follow_viewer {
    run while viewer.is_past

    loop {
      followed = (viewer.snap, timeline.newest)
      await next_draw()
      order = max(viewer.snap else 1, 1)
      if not is_row_in_view(order) {
        scroll_to_snap(order)

        // A jump draws every row afresh, which would slow a drag if it came with each move.
        await sleep(100ms)
      }

      await until (viewer.snap, timeline.newest) != followed
    }
  }

  task return_to_newest {
    run while not viewer.is_past

    Window.scroll("snaps", 0, 0)
  }
}

fn is_row_in_view(order: Int) -> Bool {
  row = page.rect("#snaps tr:has([aria-label='Look at snap {order}'])") else return false
  (some(box), some(head)) = (page.rect("#snaps"), page.rect("#snaps th")) else return false
  head.y + head.height <= row.y <= box.y + box.height - row.height
}

// Unlike `reveal_row`, this doesn't scroll the page, which would take a phone's board away. But it
// does if the table has room for all its rows, so it's only for a row that's out of view.
fn scroll_to_snap(order: Int) {
  Window.scroll_to_row("snaps", "{order}", -(page.rect("#snaps")?.height else 0.0) / 2.0)
}
