// The cell that the pointer or the keyboard is on, which is shaded on the board and on every ghost.
import ../rules/ghosts { shown_cell }
import ../rules/gluing { Side }
import ../rules/grid { Cell, Door }
import ../rules/stroke { Spot, middle, middle_of_line }
import ./camera
import ./play

// This is a cell of the sheet, so the cursor walks on into a ghost. However that ghost is turned,
// the opposite arrow then brings it back.
var last_place: Cell? = none

pub live cell = if @last_place is some(last_place) {
  shown_cell(play.grid, last_place)
} else {
  none
}

// Where the keys go on from. If the cursor's ghost has gone, that's nowhere, and if it's only out
// of view, it's the same cell on the board.
live place = if @cell is not none
    and @last_place is some(last_place)
    and camera.shows_middle_of(last_place) {
  @last_place
} else {
  @cell
}

pub fn point_at(pointed: Cell?) { @last_place = pointed }

pub fn step(side: Side) {
  next = @place?.beside(side) else Cell { row: 0, column: 0 }
  if camera.shows_middle_of(next) and shown_cell(play.grid, next) is not none { @last_place = next }
}

// Draws the border on that side, or else drags the tool to the next cell.
pub fn drag(side: Side) {
  from = copy @place else return
  if play.tool == :border {
    line = middle_of_line(Door { cell: from, side })
    stroke(line, line)
  } else {
    step(side)
    if @place != from { stroke(middle(from), middle(from.beside(side))) }
  }
}

pub fn tap() {
  if play.tool != :border and @place is some(place) { stroke(middle(place), middle(place)) }
}

fn stroke(from: Spot, to: Spot) {
  if play.is_stroking { return }
  play.begin_stroke(from)
  play.continue_stroke(to)
  play.finish_stroke()
}
