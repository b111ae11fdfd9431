import icons { Icon }
import ../rules/gluing { Gluing, Side }
import ../state/play

// The marks along a square's edges. Two edges are glued so that their matching arrows lie together.
pub view SeamMarks(gluing: Gluing, length: Int) {
  for side in Side.all {
    is_first = gluing.pairing.is_first(side)
    <g
      class="seam {side.name}"
      class.open={gluing.seam(side) == :open}
      class.first={is_first}
      transform="rotate({90 * Int(side)}) translate(0 {-length / 2})"
    >
      <path class="thread" d="M{-length / 2} 0h{length}"/>
      if gluing.seam(side) != :open {
        <path
          class="arrow"
          d={if is_first { "M20 0l-36 18 8-18-8-18z" } else { "M30 0l-28 17v-34zM2 0l-28 17v-34z" }}
          transform="scale({if gluing.runs_clockwise(side) { 1 } else { -1 }} 1)"
        />
      }
    </g>
  }
}

pub view EdgeControls(side: Side) {
  live seam = play.gluing.seam(side)
  live retwisted = play.gluing.with_seam(side, if @seam == :plain { :twisted } else { :plain })

  <div
    class="edge-controls {side.name}"
    class.first={play.gluing.pairing.is_first(side)}
    tabindex="-1"
  >
    if @seam == :open {
      <button
        class="unknown"
        aria-label="Glue the {side.name} edge"
        aria-pressed={play.picked_edge == side}
        on.click={play.pick_edge(side)}
      >
        "?"
      </button>
    } else {
      <button
        aria-label="Twist the {side.name} edge"
        aria-pressed={@seam == :twisted}
        data-tip={if @seam == :twisted { "Untwist this seam" } else { "Twist this seam" }}
        on.click={play.glue(@retwisted)}
      >
        <Icon name={icons.shuffle}/>
      </button>
      <button
        aria-label="Cut the {side.name} edge"
        data-tip="Cut this seam open"
        on.click={play.glue(play.gluing.with_seam(side, :open))}
      >
        <Icon name={icons.scissors}/>
      </button>
    }
  </div>
}
