import ../picture/paths { unit }
import ../state/play
import ./square { Square }

pub view Stage() {
  live scale = 1000.0 / F64((play.game.puzzle.width() + 4) * unit)

  <div class="stage">
    <svg id="sheet" viewBox="-500 -500 1000 1000" role="img" aria-label="The board">
      <g class="camera" style.transform="scale({@scale})"><Square/></g>
    </svg>
  </div>
}
