// The cell that's being pointed at, which is ringed on the board and on every ghost.
import ../rules/ghosts { shown_cell }
import ../rules/grid { Cell }
import ./play

// This is a cell of the sheet, so it may be on a ghost.
var place: Cell? = none

pub live cell = if @place is some(place) { shown_cell(play.grid, place) } else { none }

pub fn point_at(pointed: Cell?) { @place = pointed }
