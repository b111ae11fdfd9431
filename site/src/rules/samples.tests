// Boards and puzzles that the tests share.
import ./board { Board, Color }
import ./gluing { Gluing, Side }
import ./grid { Cell, Door, Grid }

pub const torus = Gluing { first: :plain, second: :plain }

pub fn cell_at(row: Int, column: Int) -> Cell { Cell { row, column } }

pub fn door_at(row: Int, column: Int, side: Side) -> Door {
  Door { cell: cell_at(row, column), side }
}

pub fn board_of(rows: [Str], gluing: Gluing) -> Board {
  var board = Board { grid: Grid { width: rows.size, gluing } }
  for cell in board.grid.cells() {
    letter = "{Char(rows[cell.row][cell.column])}"
    if Color.from_letter(letter) is some(color) { board.paint[cell] = color }
  }

  board
}
