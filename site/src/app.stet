import widgets/tooltips
import ./views/stage { Stage }
import ./views/toolbar { Toolbar }

view Page() {
  <div class="page light">
    <header class="masthead"><h1>"Where the Edges Meet"</h1></header>
    <main class="desk">
      <div class="play-area"><Stage/><Toolbar/></div>
    </main>
    <tooltips.Tooltips/>
  </div>
}
