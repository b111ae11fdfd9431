// A grid with colors and borders drawn on it, and what it means for a region to fit there.
import json { Json }
import ./gluing { Gluing, Side }
import ./grid { Cell, Door, Grid, stepping_back_returns }

// Each region has a color of its own. The letter is for people who can't tell two colors apart.
pub table Color | letter: Str | title: Str {
  red           | "R"         | "Red"
  blue          | "B"         | "Blue"
  yellow        | "Y"         | "Yellow"
  green         | "G"         | "Green"
  violet        | "V"         | "Violet"
  orange        | "O"         | "Orange"
  teal          | "T"         | "Teal"
  pink          | "P"         | "Pink"
  lime          | "L"         | "Lime"
  slate         | "S"         | "Slate"
}

Color is Json

pub fn Color.from_letter(letter: Str) -> Color? {
  Color.all.first_where(color => color.letter == letter.upper_ascii())
}

pub data Painted { cell: Cell, color: Color }

Painted is Json

// `home` is one cell that the region is known to have.
pub data Region { key color: Color, size: Size, home: Cell }

pub data Board { grid: Grid, paint: Map<Cell, Color> = Map(), borders: Set<Door> = Set() }

pub fn Board.glued(self, gluing: Gluing) -> Board {
  claim result.grid.gluing == gluing and result.grid.width == @grid.width
  claim identical(result.paint, @paint) and identical(result.borders, @borders)

  Board { ..self, grid: Grid { width: @grid.width, gluing } }
}

// A border counts whichever side it was drawn from, even if that's across a seam.
pub fn Board.has_border(self, door: Door) -> Bool {
  require @grid.has(door.cell)

  @borders.has(door) or (@grid.cross(door) is some(arrival) and @borders.has(arrival))
}

// The cell that's one step away, unless a border or an open edge is in between.
pub fn Board.neighbor(self, cell: Cell, side: Side) -> Cell? {
  claim if @grid.has(cell) {
    result
      == if @has_border(Door { cell, side }) {
        none
      } else {
        @grid.cross(Door { cell, side })?.cell
      }
  }

  if not @grid.has(cell) { return none }
  door = Door { cell, side }
  arrival = try @grid.cross(door)
  if @borders.has(door) or @borders.has(arrival) { none } else { arrival.cell }
}

pub fn Board.is_free_for(self, cell: Cell, color: Color) -> Bool {
  (@paint.get(cell) else color) == color
}

// The board with these colors too, on those of the cells that are blank.
pub fn Board.with_paint(take self, added: [Painted]) -> Board {
  claim result.grid == @grid and identical(result.borders, @borders) and keeps_paint(self, result)
  claim every painted in added { result.paint.has(painted.cell) }
  claim every cell, color in result.paint {
    @paint.get(cell) == color or added.has(Painted { cell, color })
  }

  var paint = @paint
  for painted in added {
    if not paint.has(painted.cell) { paint[painted.cell] = painted.color }
  }

  Board { ..self, paint }
}

// The colored cells in reading order, whatever order they were drawn in.
pub fn Board.painted(self) -> List<Painted> {
  claim every it: Painted {
    result.has(it) == (@grid.has(it.cell) and @paint.get(it.cell) == it.color)
  }

  @grid.cells().filter_map(cell => Painted { cell, color: try @paint.get(cell) })
}

pub fn Board.count(self, color: Color) -> Int { @paint.values().count(other => other == color) }

pub spec fn painted_count(board: Board, color: Color) -> Int {
  board.paint.values().count(other => other == color)
}

// Whether `later` has all of the board's paint, and perhaps more.
pub spec fn keeps_paint(board: Board, later: Board) -> Bool {
  every cell, color in board.paint { later.paint.get(cell) == color }
}

pub proof fn every_count_grows(board: Board, later: Board) {
  require keeps_paint(board, later)
  claim every color: Color { painted_count(board, color) <= painted_count(later, color) }

  prove every color: Color { painted_count(board, color) <= painted_count(later, color) } by {
    pigeonhole(painted_cells(board, color), cell => cell, painted_cells(later, color))
  }
}

pub spec fn painted_cells(board: Board, color: Color) -> [Cell] {
  claim result.all_distinct(cell => cell) and result.size == painted_count(board, color)
  claim every cell: Cell { result.has(cell) == (board.paint.get(cell) == color) }

  board.paint.entry_list().filter(entry => entry.value == color).map(entry => entry.key)
}

pub fn Board.cells_of(self, color: Color) -> List<Cell> {
  claim result.all_distinct(cell => cell)
  claim every cell: Cell { result.has(cell) == (@paint.get(cell) == color) }

  var cells = List<Cell>()
  for cell, painted in @paint {
    if painted == color { cells.push(cell) }
  }

  cells
}

pub spec fn touches(board: Board, from: Cell, to: Cell) -> Bool {
  any side: Side { board.neighbor(from, side) == to }
}

// A border blocks a step both ways or neither, so any step can be taken back.
pub proof fn touching_is_mutual(board: Board, from: Cell, to: Cell) {
  require touches(board, from, to)
  claim touches(board, to, from)

  prove every side: Side {
    if board.neighbor(from, side) == to {
      board.grid.cross(Door { cell: from, side }) is some(arrival)
        and board.neighbor(to, arrival.side) == from
    }
  } by {
    stepping_back_returns(board.grid, Door { cell: from, side })
  }
}

// Cells are in one piece if they can be listed so that each touches an earlier one.
pub spec fn grows_from(board: Board, home: Cell, cells: [Cell]) -> Bool {
  cells.first() == home and every later in 1..cells.size {
    any earlier in 0..later { touches(board, cells[earlier], cells[later]) }
  }
}

// A fit is a way to finish one region. It's in one piece, has exactly the region's size, has all
// the cells of the region's color, and has none of any other color.
pub spec fn is_fit(board: Board, region: Region, cells: [Cell]) -> Bool {
  grows_from(board, region.home, cells)
    and cells.size == region.size
    and cells.all_distinct(cell => cell)
    and (every cell: Cell {
      if board.paint.get(cell) == region.color { cells.has(cell) }
    })
    and every cell in cells { board.is_free_for(cell, region.color) }
}

pub spec fn is_broken(board: Board, region: Region) -> Bool {
  every cells: List<Cell> { not is_fit(board, region, cells) }
}

// The region can't be finished without the cell.
pub spec fn needs(board: Board, region: Region, cell: Cell) -> Bool {
  every cells: List<Cell> {
    if is_fit(board, region, cells) { cells.has(cell) }
  }
}

// The region can't be finished with the cell.
pub spec fn shuns(board: Board, region: Region, cell: Cell) -> Bool {
  every cells: List<Cell> {
    if is_fit(board, region, cells) { not cells.has(cell) }
  }
}

// More colors, or more borders, can only take away ways to finish a region.
pub proof fn a_fit_stays_a_fit(plain: Board, drawn: Board) {
  require drawn.grid == plain.grid and keeps_paint(plain, drawn)
  require plain.borders.size == 0 or identical(plain.borders, drawn.borders)
  claim every region: Region {
    every cells: List<Cell> {
      not is_fit(drawn, region, cells) or is_fit(plain, region, cells)
    }
  }

  prove every from: Cell {
    every to: Cell { not touches(drawn, from, to) or touches(plain, from, to) }
  }
}
