import icons { Icon }
import widgets/tooltips
import ./state/play
import ./views/atlas { Atlas, Witnesses }
import ./views/finale { Finale }
import ./views/shelf { Heading, Shelf }
import ./views/stage { Stage }
import ./views/toolbar { Toolbar }

view Page() {
  var shows_shelf = false

  <div class="page light">
    <header class="masthead">
      <h1>"Where the Edges Meet"</h1>
      <button class="ghost" on.click={@shows_shelf = true}>
        <Icon name={icons.map}/>"Puzzles"
      </button>
    </header>
    <main class="desk">
      <Heading/>
      <div class="play-area"><Stage/><Toolbar/></div>
      <div class="notebook">
        <p class="remark" class.solved={play.is_solved} role="status">{play.remark.text}</p>
        if play.is_solved {
          <Finale on.browse={@shows_shelf = true}/>
        } else {
          <Atlas/>
          <Witnesses/>
        }
      </div>
    </main>
    if @shows_shelf { <Shelf on.close={@shows_shelf = false}/> }
    <tooltips.Tooltips/>
  </div>
}
