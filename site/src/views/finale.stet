import icons { Icon }
import ../picture/globe { Globe, Feature, Pose }
import ../rules/gluing { Shape }
import ../rules/levels { level_of, levels }
import ../state/play
import ./keys { arrow_side, is_chord }

const show_seconds = 9.0
const radians_per_key = 0.25

table portrait(shape: Shape) -> Str {
  :torus            => "Walk off any edge, and you come back by the opposite one, just as you were."
  :sphere           => "Fold the square along a diagonal, sew up both sides, and blow it up like a balloon."
  :klein_bottle     => "It has no inside or outside, and has to pass through itself to fit in our space."
  :projective_plane => "Go once round it, and you come home as your mirror image. It's drawn here as a cross-cap."
}

// What takes the atlas's place once the puzzle is solved.
pub view Finale(on.browse) {
  live shape = play.game.puzzle.world().shape()
  live next = if level_of(play.game.puzzle) is some(index) {
    levels.get(index + 1)?.puzzle
  } else {
    none
  }

  <section class="finale">
    <h2>"This world is a " <em>{@shape.title}</em></h2>
    <p>"{portrait(@shape)} Drag to turn it."</p>
    <FoldedBoard shape={@shape} key={play.game.puzzle.to_text()}/>
    <button
      class="primary"
      on.click={if @next is some(puzzle) { play.open(puzzle) } else { on.browse() }}
    >
      if @next is none { "Choose another puzzle" } else { "Next puzzle" }
      <Icon name={icons.arrow_right}/>
    </button>
  </section>
}

view FoldedBoard(shape: Shape) {
  var is_playing = not Window.matches_media("(prefers-reduced-motion: reduce)")
  var is_held = false
  var is_moving = true
  var pose = pose_at(shape, if @is_playing { 0.0 } else { show_seconds })

  // A smooth surface has too many facets to draw in every frame.
  var rough = Globe(play.game.puzzle.answer, 25)
  var smooth = Globe(play.game.puzzle.answer, 56)
  live patches = if @is_moving { @rough.patches(@pose) } else { @smooth.patches(@pose) }

  task notice_rest {
    restart on @pose, @is_playing

    @is_moving = true
    await sleep(300ms)
    @is_moving = @is_playing
  }

  task fold_up {
    run while @is_playing

    start = await Window.next_frame()
    while @is_playing {
      seconds = ((await Window.next_frame()) - start) / 1000.0
      @pose = pose_at(shape, seconds)
      @is_playing = seconds < show_seconds
    }
  }

  fn turn(event: PointerEvent) {
    if not @is_held { return }
    @pose.spin += event.dx / 90.0
    @pose.tilt += event.dy / 90.0
  }

  fn turn_by_key(event: KeyEvent) {
    if is_chord(event) { return }
    side = arrow_side(event.key) else return
    @is_playing = false
    @pose.spin += F64(side.across) * radians_per_key
    @pose.tilt += F64(side.down) * radians_per_key
    event.prevent_default()
  }

  <svg
    class="globe"
    viewBox="-1030 -1030 2060 2060"
    role="application"
    tabindex="0"
    aria-label="The board, folded up so that its edges meet"
    on.pointerdown={
      @is_held = true
      @is_playing = false
    }
    on.pointermove={turn(event)}
    on.pointerup={@is_held = false}
    on.pointercancel={@is_held = false}
    on.keydown={turn_by_key(event)}
  >
    for index, patch in @patches key index {
      <path
        class={feature_class(patch.feature)}
        d={patch.path}
        pathLength="10"
        style.--brightness="{patch.brightness}%"
      />
    }
  </svg>
  <label class="fold">
    "Flat"
    <input
      type="range"
      aria-label="Fold"
      min="0"
      max="1"
      step="0.01"
      value={@pose.fold}
      on.input={
        @pose.fold = value
        @is_playing = false
      }
    />
    "Folded"
  </label>
}

fn feature_class(feature: Feature) -> Literal {
  match feature {
    :land(color) => color.name
    :border => "frontier"
    :first_seam => "first-seam"
    :second_seam => "second-seam"
  }
}

// The board folds up, turns about once, and comes to rest. A bottle is then seen from the side,
// with its neck turned a little toward the player.
fn pose_at(shape: Shape, seconds: F64) -> Pose {
  tilt = if shape == :klein_bottle { 0.15 } else { 0.6 }
  Pose {
    fold: ease((seconds - 0.4) / 3.0),
    spin: 6.7 * ease(seconds / show_seconds),
    tilt: tilt * ease(seconds / 3.0),
  }
}

fn ease(progress: F64) -> F64 {
  share = progress.clamp(0.0, 1.0)
  share * share * (3.0 - 2.0 * share)
}
