import widgets/tooltips
import ./state/play
import ./views/atlas { Atlas, Witnesses }
import ./views/stage { Stage }
import ./views/toolbar { Toolbar }

view Page() {
  <div class="page light">
    <header class="masthead"><h1>"Where the Edges Meet"</h1></header>
    <main class="desk">
      <div class="play-area"><Stage/><Toolbar/></div>
      <div class="notebook">
        <p class="remark" role="status">{play.remark.text}</p>
        <Atlas/>
        <Witnesses/>
      </div>
    </main>
    <tooltips.Tooltips/>
  </div>
}
