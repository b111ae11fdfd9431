// The cells of a square, and the steps between them.
import json { Json }
import ./gluing { Gluing, Side }

pub type Width = Int where 2 <= it <= 8

pub data Cell { row: Int, column: Int }

// One side of one cell. A step leaves by one door and arrives by another.
pub data Door { cell: Cell, side: Side }

pub data Grid { width: Width, gluing: Gluing = Gluing {} }

Cell is Json
Door is Json

// The next cell on an endless flat sheet, which may be off the grid.
pub fn Cell.beside(self, side: Side) -> Cell {
  Cell { row: @row + side.down, column: @column + side.across }
}

pub fn Grid.has(self, cell: Cell) -> Bool { 0 <= cell.row < @width and 0 <= cell.column < @width }

pub spec fn is_read_before(one: Cell, other: Cell) -> Bool {
  one.row < other.row or (one.row == other.row and one.column < other.column)
}

// Every cell, in reading order.
pub fn Grid.cells(self) -> List<Cell> {
  claim every cell: Cell { result.has(cell) == @has(cell) }
  claim result.all_distinct(cell => cell) and result.size == @width * @width
  claim every later in 0..result.size {
    every earlier in 0..later { is_read_before(result[earlier], result[later]) }
  }

  var cells = List<Cell>()
  for row in 0..@width {
    for column in 0..@width { cells.push(Cell { row, column }) }
  }

  cells
}

// The door that a step through `door` arrives by.
pub fn Grid.cross(self, door: Door) -> Door? {
  require @has(door.cell)

  // Only an edge that hasn't been glued stops a step.
  claim if result is none { @gluing.seam(door.side) == :open }
  claim if result is some(arrival) { @has(arrival.cell) }

  next = door.cell.beside(door.side)
  if @has(next) { return Door { cell: next, side: door.side.opposite } }

  // Two edges that meet with no twist run in opposite directions round the square.
  place = @place_on_edge(door)
  partner = @gluing.pairing.partner(door.side)
  match @gluing.seam(door.side) {
    :open => none
    :plain => @edge_door(partner, @width - 1 - place)
    :twisted => @edge_door(partner, place)
  }
}

pub proof fn stepping_back_returns(grid: Grid, door: Door) {
  require grid.has(door.cell)
  claim if grid.cross(door) is some(arrival) { grid.cross(arrival) == door }
}

// A seam joins the two edges that it names, so that their arrows lie together.
pub proof fn a_seam_follows_its_arrows(grid: Grid, door: Door) {
  require grid.has(door.cell) and not grid.has(door.cell.beside(door.side))
  claim (grid.cross(door) is none) == (grid.gluing.seam(door.side) == :open)
  claim if grid.cross(door) is some(arrival) {
    arrival.side == grid.gluing.pairing.partner(door.side)
      and not grid.has(arrival.cell.beside(arrival.side))
      and way_along_arrow(grid, arrival) == way_along_arrow(grid, door)
  }
}

spec fn way_along_arrow(grid: Grid, door: Door) -> Int {
  from_top_or_left = if door.side is :top | :bottom { door.cell.column } else { door.cell.row }
  points_right_or_down = grid.gluing.runs_clockwise(door.side) == (door.side is :top | :right)
  if points_right_or_down { from_top_or_left } else { grid.width - 1 - from_top_or_left }
}

// Places along an edge are counted clockwise, from zero.
fn Grid.edge_door(self, side: Side, place: Int) -> Door {
  last = @width - 1
  cell = match side {
    :top => Cell { row: 0, column: place }
    :right => Cell { row: place, column: last }
    :bottom => Cell { row: last, column: last - place }
    :left => Cell { row: last - place, column: 0 }
  }

  Door { cell, side }
}

fn Grid.place_on_edge(self, door: Door) -> Int {
  match door.side {
    :top => door.cell.column
    :right => door.cell.row
    :bottom => @width - 1 - door.cell.column
    :left => @width - 1 - door.cell.row
  }
}
