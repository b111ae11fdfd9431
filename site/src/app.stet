import ./views/stage { Stage }

view Page() {
  <div class="page dark">
    <header class="masthead"><h1>"Where the Edges Meet"</h1></header>
    <main class="desk">
      <div class="play-area"><Stage/></div>
    </main>
  </div>
}
