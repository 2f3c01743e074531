import ./picture/board { Board }

view Page() {
  <div class="page dark">
    <header class="masthead"><h1>"A Row of Snapping Gates"</h1></header>
    <main class="stage"><Board/></main>
  </div>
}
