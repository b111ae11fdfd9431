import ../picture/paths { unit }
import ../rules/ghosts { Ghost, ghosts_of }
import ../rules/gluing { Side }
import ../state/camera
import ../state/play
import ./seams { EdgeControls, SeamMarks }
import ./square { Square }

// The board, with its ghosts and the controls for its edges round it.
pub view Stage() {
  live length = play.grid.width * unit
  live scale = 1000.0 / (camera.cells_across * F64(unit))

  <div class="stage">
    <svg id="sheet" viewBox="-500 -500 1000 1000" role="img" aria-label="The board">
      <g class="camera" style.transform="scale({@scale})">
        for ghost in ghosts_of(play.gluing) key ghost {
          <GhostCopy ghost={ghost} length={@length}/>
        }
        <Square/>
        <SeamMarks gluing={play.gluing} length={@length}/>
      </g>
    </svg>
    for side in Side.all { <EdgeControls side={side}/> }
  </div>
}

view GhostCopy(ghost: Ghost, length: Int) {
  (x, y) = (ghost.place.column * length, ghost.place.row * length)
  degrees = if ghost.turns == 3 { -90 } else { 90 * ghost.turns }
  flip = if ghost.is_mirrored { -1 } else { 1 }

  <use
    class="ghost-copy"
    href="#square"
    style.transform="translate({x}px, {y}px) rotate({degrees}deg) scaleX({flip})"
  />
}
