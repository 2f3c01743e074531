import ./panels/frame_controls { FrameControls }
import ./panels/history_panel { HistoryPanel }
import ./picture/board { Board }
import ./state/bench

view Page() {
  <div class="page dark">
    <header class="masthead">
      <h1>"A Row of Snapping Gates"</h1>
      <button aria-pressed={bench.is_slow} on.click={bench.set_slow(not bench.is_slow)}>
        "Slow motion"
      </button>
    </header>
    <main class="stage"><Board/><FrameControls/></main>
    <aside class="sidebar"><HistoryPanel/></aside>
  </div>
}
