// How much of the sheet is in view.
import ../rules/grid { Cell }
import ../rules/stroke { Spot, Viewport, middle }
import ./play

const usual_margin = 2

// Beyond the margin, this much of one more row of cells shows on each side, where the ghosts fade.
const rim = 0.25

pub var is_zoomed_out = false

// How many whole rows of ghost cells show beyond each edge.
pub live margin: Int = if @is_zoomed_out { play.grid.width } else { usual_margin }
pub live cells_across = cells_across_with(@margin)

// All that's in view, with the rim. A drag acts anywhere in it.
pub live viewport = Viewport { low: spot_at(0.0, 0.0).x, high: spot_at(1.0, 1.0).x }

// How far in from its sides the view is always a quarter of a cell clear of the board, in percent.
pub live clear_percent = 100.0 * F64(usual_margin) / cells_across_with(usual_margin)

fn cells_across_with(ghost_rows: Int) -> F64 { F64(play.grid.width + 2 * ghost_rows) + 2.0 * rim }

pub fn toggle_zoom() {
  // The sheet would jump under the pointer, which a stroke would take for a drag.
  play.finish_stroke()
  @is_zoomed_out = not @is_zoomed_out
}

// `x` and `y` run from 0 to 1 across the view, so the board's center is halfway.
pub fn spot_at(x: F64, y: F64) -> Spot {
  center = F64(play.grid.width) / 2.0
  Spot { x: center + (x - 0.5) * @cells_across, y: center + (y - 0.5) * @cells_across }
}

// The keys act at the middle of a cell, so they can't use one that only shows in the rim.
pub fn shows_middle_of(cell: Cell) -> Bool { @viewport.has(middle(cell)) }
