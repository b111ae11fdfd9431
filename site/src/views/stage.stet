import ../picture/paths { unit }
import ../picture/placement { Placement, placement_of }
import ../rules/ghosts { ghosts_of }
import ../rules/gluing { Side }
import ../rules/stroke { Spot }
import ../state/camera
import ../state/cursor
import ../state/play
import ../words/screen_reader
import ./keys { arrow_side, is_chord }
import ./seams { EdgeControl, SeamArrows }
import ./square { Square }

// The board, with its ghosts and the controls for its open edges round it.
pub view Stage() {
  <div class="stage" style.--clear="{camera.clear_percent}%">
    <Sheet/>
    <p class="sr-only whereabouts" aria-live="polite">
      if cursor.cell is some(cell) { {screen_reader.whereabouts(play.game, play.remark, cell)} }
    </p>
    if not play.is_solved {
      for side in Side.all { <EdgeControl side={side}/> }
    }
  </div>
}

view Sheet() {
  // Only the pointer that began a stroke can move it or end it.
  var pointer_id = 0

  live length = play.grid.width * unit
  live scale = 1000.0 / (camera.cells_across * F64(unit))

  fn press(event: PointerEvent) {
    if event.button != 0 or play.is_stroking { return }
    @pointer_id = event.id
    play.begin_stroke(spot_under(event))
  }

  fn move(event: PointerEvent) {
    spot = spot_under(event)
    cursor.point_at(if camera.viewport.has(spot) { spot.cell() } else { none })
    if event.id == @pointer_id { play.continue_stroke(spot) }
  }

  <svg
    id="sheet"
    viewBox="-500 -500 1000 1000"
    role="application"
    tabindex="0"
    aria-label="The board"
    on.pointerdown={press(event)}
    on.pointermove={move(event)}
    on.pointerup={if event.id == @pointer_id { play.finish_stroke() }}
    on.pointercancel={if event.id == @pointer_id { play.cancel_stroke() }}
    on.keydown={press_key(event)}
    on.pointerleave={cursor.point_at(none)}
  >
    <g class="camera" class.solved={play.is_solved} style.transform="scale({@scale})">
      for ghost in ghosts_of(play.gluing) key ghost {
        <GhostCopy placement={placement_of(ghost, play.grid.width)}/>
      }
      <rect class="shadow" x={-@length / 2} y={-@length / 2} width={@length} height={@length}/>
      <Square/>
      <SeamArrows gluing={play.gluing} length={@length}/>
    </g>
  </svg>
}

fn press_key(event: KeyEvent) {
  if is_chord(event) { return }
  match arrow_side(event.key) {
    some(side) => if event.shift { cursor.drag(side) } else { cursor.step(side) }
    none if event.key is " " | "Enter" => cursor.tap()
    none => return
  }

  event.prevent_default()
}

fn spot_under(event: PointerEvent) -> Spot {
  camera.spot_at(event.x / event.width, event.y / event.height)
}

view GhostCopy(placement: Placement) {
  Placement { x, y, degrees, flip } = placement

  <use
    class="ghost-copy"
    href="#square"
    style.transform="translate({x}px, {y}px) rotate({degrees}deg) scaleX({flip})"
  />
}
