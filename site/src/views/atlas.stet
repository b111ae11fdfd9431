import icons { Icon }
import ../rules/board { Region }
import ../rules/gluing { Gluing, worlds }
import ../state/play
import ../words/gluings { describe }
import ./seams { SeamArrows }

// The twelve worlds, to try on.
pub view Atlas() {
  live left = play.game.worlds_left()

  <section>
    <header>
      <h2>"Atlas of worlds"</h2>
      <p class="tally">"{@left.size} of {worlds.size} left"</p>
    </header>
    <div class="worlds">
      for world in worlds key world { <WorldCard world={world} is_last={@left == [world]}/> }
    </div>
  </section>
}

view WorldCard(world: Gluing, is_last: Bool) {
  ruling = play.game.ruling_against(world)
  is_on = play.gluing == world
  is_doubtful = play.game.is_out_by_drawing(world)
  reason = if ruling is some(it) { ", ruled out by {it.region.color.title}" } else { "" }
  doubt = if is_doubtful { ", which rests on your drawing" } else { "" }
  has_sketch = play.game.sketches.has(world)
  sketch = if has_sketch { ", with a sketch" } else { "" }

  <button
    class="plain world"
    class.ruled-out={ruling is not none}
    class.doubtful={is_doubtful}
    class.suspect={play.suspects.has(world)}
    class.last={is_last}
    aria-label="{world.shape().title}: {describe(world)}{reason}{doubt}{sketch}"
    aria-pressed={is_on}
    data-tip="Glue {describe(world)}"
    on.click={play.glue(if play.gluing == world { Gluing {} } else { world })}
  >
    <svg viewBox="-105 -105 210 210" aria-hidden="true">
      <rect x="-80" y="-80" width="160" height="160"/>
      <SeamArrows gluing={world} length={160}/>
    </svg>
    <span class="shape">{world.shape().title}</span>
    if has_sketch { <span class="sketched"><Icon name={icons.pencil}/></span> }
    if ruling?.region.color is some(color) {
      <span class="stamp {color.name}">
        {color.letter} if is_doubtful { "?" }
      </span>
    }
  </button>
}

// The regions, any of which can be named against the gluing that's on the board.
pub view Witnesses() {
  <section>
    <header>
      <h2>"Rule it out"</h2>
      <p class="prompt">
        if play.gluing.is_unglued() {
          "Choose a gluing first."
        } else if play.suspects.is_empty() {
          "This gluing is already out."
        } else if play.suspects.all(world => play.game.is_out_by_drawing(world)) {
          "Which region breaks it for certain?"
        } else {
          "Which region does this gluing break?"
        }
      </p>
    </header>
    <div class="witnesses">
      for region in play.game.puzzle.regions { <Witness region={region}/> }
    </div>
  </section>
}

view Witness(region: Region) {
  <button
    class="plain witness {region.color.name}"
    aria-label="It breaks {region.color.title}"
    disabled={play.suspects.is_empty()}
    on.click={play.challenge(region)}
  >
    <b>{region.color.letter}</b>
    <span class="count">"{play.drawing.count(region.color)}/{region.size}"</span>
  </button>
}
