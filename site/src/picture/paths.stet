// SVG path data for what's on a board.
import ../rules/board { Board }
import ../rules/gluing { Side }
import ../rules/grid { Cell, Door, Grid }

// The width of a cell, in SVG units.
pub const unit = 100

pub fn squares(cells: [Cell]) -> Text {
  cells.map(cell => "M{cell.column * unit} {cell.row * unit}h{unit}v{unit}h-{unit}z").join("")
}

pub fn dots(cells: [Cell]) -> Text {
  circle = "m34 50a16 16 0 0 0 32 0a16 16 0 0 0-32 0"
  cells.map(cell => "M{cell.column * unit} {cell.row * unit}{circle}").join("")
}

pub fn hatching(cells: [Cell]) -> Text {
  strokes = "m10 62l52-52m-48 76l72-72m-48 76l52-52m-28 52l28-28"
  cells.map(cell => "M{cell.column * unit} {cell.row * unit}{strokes}").join("")
}

pub fn diamond(cell: Cell) -> Text {
  "M{cell.column * unit} {cell.row * unit}m50 12l38 38-38 38-38-38z"
}

pub fn lines(doors: [Door]) -> Text { doors.map(line).join("") }

fn line(door: Door) -> Text {
  (x, y) = (door.cell.column * unit, door.cell.row * unit)
  match door.side {
    :top => "M{x} {y}h{unit}"
    :bottom => "M{x} {y + unit}h{unit}"
    :left => "M{x} {y}v{unit}"
    :right => "M{x + unit} {y}v{unit}"
  }
}

// A door for each line of the grid. A line between two cells is only listed once.
pub fn grid_lines(grid: Grid) -> List<Door> {
  doors_of(grid.cells())
    .filter(door => door.side is :top | :left or not grid.has(door.cell.beside(door.side)))
}

fn doors_of(cells: [Cell]) -> List<Door> {
  cells.flat_map(cell => Side.all.map(side => Door { cell, side }))
}

// The borders that were drawn, and those that appear wherever two colors meet.
pub fn borders(board: Board) -> List<Door> {
  grid_lines(board.grid).filter(door => board.has_border(door) or parts_colors(board, door))
}

fn parts_colors(board: Board, door: Door) -> Bool {
  arrival = board.grid.cross(door) else return false
  here = board.paint.get(door.cell) else return false
  not board.is_free_for(arrival.cell, here)
}
