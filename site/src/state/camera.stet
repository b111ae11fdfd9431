// How much of the sheet is in view.
import ../rules/grid { Cell }
import ../rules/stroke { Picture, Spot }
import ./play

const usual_margin = 2

pub var is_zoomed_out = false

// How many rows of ghost cells show beyond each edge.
pub live margin: Int = if @is_zoomed_out { play.grid.width } else { usual_margin }
pub live cells_across = cells_across_with(@margin)
pub live picture = Picture { low: spot_at(0.0, 0.0).x, high: spot_at(1.0, 1.0).x }

// How far in from its sides the view is always a quarter of a cell clear of the board, in percent.
pub live clear_percent = 100.0 * F64(usual_margin) / cells_across_with(usual_margin)

fn cells_across_with(ghost_rows: Int) -> F64 { F64(play.grid.width + 2 * ghost_rows) + 0.5 }

pub fn toggle_zoom() {
  // The sheet would jump under the pointer, which a stroke would take for a drag.
  play.finish_stroke()
  @is_zoomed_out = not @is_zoomed_out
}

// `x` and `y` run from 0 to 1 across the view.
pub fn spot_at(x: F64, y: F64) -> Spot {
  center = F64(play.grid.width) / 2.0
  Spot { x: center + (x - 0.5) * @cells_across, y: center + (y - 0.5) * @cells_across }
}

pub fn can_see(cell: Cell) -> Bool {
  end = play.grid.width + @margin
  -@margin <= cell.row < end and -@margin <= cell.column < end
}
