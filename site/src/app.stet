import icons { Icon }
import widgets/dialog
import widgets/toasts
import widgets/tooltips
import ./state/arrival
import ./state/commands
import ./state/play
import ./state/saves
import ./views/atlas { Atlas, Witnesses }
import ./views/finale { Finale }
import ./views/help { Help }
import ./views/pencil { PencilBar }
import ./views/seams { SeamBar }
import ./views/share { BrowserCopier, Copier }
import ./views/shelf { Heading, Shelf }
import ./views/stage { Stage }
import ./views/toolbar { Toolbar }

with Copier = BrowserCopier {}

// Nothing on the page gives up a puzzle for the player, unless they've said yes.
claim before saves.add_uncharted(_, given_up) {
  given_up.is_empty() or dialog.confirm returned true
}

view Page() {
  task arrive { await arrival.follow_link() }

  <div class="page light" on.keydown={commands.press(event)}>
    <header class="masthead">
      <h1>"Where the Edges Meet"</h1>
      <p class="tagline">"Each color is one region. The edges are secretly glued."</p>
      <button class="ghost" on.click={commands.show(:puzzles)}>
        <Icon name={icons.map}/>"Puzzles"
      </button>
      <button class="ghost" aria-label="How to play" on.click={commands.show(:help)}>
        <Icon name={icons.book_open}/><span class="wide-only">"How to play"</span>
      </button>
    </header>
    <main class="desk">
      <Heading/>
      <div class="play-area"><Stage/><SeamBar/><Toolbar/></div>
      <div class="notebook">
        if not play.is_solved { <PencilBar/> }
        <p class="remark" class.solved={play.is_solved} role="status">{play.remark.text}</p>
        if play.is_solved {
          <Finale on.browse={commands.show(:puzzles)}/>
        } else {
          <Atlas/>
          <Witnesses/>
        }
      </div>
    </main>
    if commands.screen == :puzzles { <Shelf on.close={commands.show(none)}/> }
    if commands.screen == :help { <Help on.close={commands.show(none)}/> }
    <dialog.ConfirmDialog/>
    <toasts.ToastList/>
    <tooltips.Tooltips/>
  </div>
}
