import icons { Icon }
import ../rules/gluing { Gluing, Side }
import ../state/play

// The threads and arrows along a square's edges. Two edges are glued so that their matching arrows
// lie together.
pub view SeamArrows(gluing: Gluing, length: Int) {
  for side in Side.all {
    is_first = gluing.pairing.is_first(side)
    <g
      class="seam {side.name}"
      class.open={gluing.seam(side) == :open}
      class.first={is_first}
      transform="rotate({90 * Int(side)}) translate(0 {-length / 2})"
    >
      <path class="thread" d="M{-length / 2} 0h{length}"/>
      if gluing.seam(side) != :open {
        <path
          class="arrow"
          d={if is_first { "M20 0l-36 18 8-18-8-18z" } else { "M30 0l-28 17v-34zM2 0l-28 17v-34z" }}
          transform="scale({if gluing.runs_clockwise(side) { 1 } else { -1 }} 1)"
        />
      }
    </g>
  }
}

// The question mark that stands where an open edge's ghost would be.
pub view EdgeControl(side: Side) {
  <div class="edge-control {side.name}" tabindex="-1">
    if play.gluing.seam(side) == :open {
      <button
        class="unknown"
        aria-label="Glue the {side.name} edge"
        aria-pressed={play.picked_edge == side}
        on.click={play.pick_edge(side)}
      >
        "?"
      </button>
    }
  </div>
}

// The buttons for the seams that are glued. Ghosts can fill the whole stage, so these go below it.
pub view SeamBar() {
  pairing = play.gluing.pairing

  <div class="seam-bar" tabindex="-1">
    if not play.is_solved {
      <SeamControls side={pairing.first.0} other_seam={pairing.second.0}/>
      <SeamControls side={pairing.second.0} other_seam={pairing.first.0}/>
    }
  </div>
}

view SeamControls(side: Side, other_seam: Side) {
  seam = play.gluing.seam(side)

  if seam == :open { return }

  name = "{side.name} to {play.gluing.pairing.partner(side).name}"

  <div class="seam-controls" class.first={play.gluing.pairing.is_first(side)}>
    <svg class="key" viewBox="-72 -72 144 144" aria-hidden="true">
      <SeamArrows gluing={play.gluing.with_seam(other_seam, :open)} length={100}/>
    </svg>
    <span class="seam-name">{name}</span>
    <button
      aria-label="Twist {name}"
      aria-pressed={seam == :twisted}
      data-tip={if seam == :twisted { "Untwist this seam" } else { "Twist this seam" }}
      on.click={play.glue(
        play.gluing.with_seam(side, if seam == :plain { :twisted } else { :plain })
      )}
    >
      <Icon name={icons.shuffle}/>
    </button>
    <button
      aria-label="Cut {name}"
      data-tip="Cut this seam open"
      on.click={play.glue(play.gluing.with_seam(side, :open))}
    >
      <Icon name={icons.scissors}/>
    </button>
  </div>
}
