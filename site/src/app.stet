import icons { Icon }
import widgets/toasts
import widgets/tooltips
import ./panels/caption { Caption }
import ./panels/frame_controls { FrameControls }
import ./panels/history_panel { HistoryPanel }
import ./panels/inspector { Inspector }
import ./panels/puzzle_bar { PuzzleBar }
import ./panels/shelf { Shelf }
import ./panels/toolbar { Toolbar }
import ./picture/board { Board }
import ./state/bench
import ./state/challenge
import ./state/session

view Page() {
  <div class="page dark">
    <Masthead/>
    <Shelf/>
    <main class="stage">
      <Caption/>
      if challenge.puzzle is some(puzzle) { <PuzzleBar puzzle={puzzle}/> } else { <Toolbar/> }
      <Board/>
      <FrameControls/>
    </main>
    <aside class="sidebar"><Inspector/><HistoryPanel/></aside>
    <toasts.ToastList/>
    <tooltips.Tooltips/>
  </div>
}

view Masthead() {
  <header class="masthead">
    <h1>"A Row of Snapping Gates"</h1>
    <button class="ghost" on.click={session.start_over()}>
      <Icon name={icons.rotate_ccw}/>"Start over"
    </button>
    <button class="ghost" aria-pressed={bench.is_slow} on.click={bench.set_slow(not bench.is_slow)}>
      <Icon name={icons.snail}/>"Slow motion"
    </button>
    <button class="ghost" on.click={session.share()}><Icon name={icons.share_2}/>"Share"</button>
  </header>
}
