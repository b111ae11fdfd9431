import ./gluing { Gluing }
import ./grid { Door, Grid }

const corner = Cell { row: 0, column: 0 }
const torus = Gluing { first: :plain, second: :plain }

fn board_of(rows: [Str], gluing: Gluing) -> Board {
  var board = Board { grid: Grid { width: rows.size, gluing } }
  for cell in board.grid.cells() {
    letter = "{Char(rows[cell.row][cell.column])}"
    if Color.from_letter(letter) is some(color) { board.paint[cell] = color }
  }

  board
}

fn red_fits(board: Board, size: Size) -> Bool {
  find_fit(board, Region { color: :red, size, home: corner }) is not none
}

test "clues on opposite edges only fit by crossing the right seam" {
  rows = ["R...", "....", "....", "R..."]
  expect red_fits(board_of(rows, torus), 2)
  expect not red_fits(board_of(rows, Gluing {}), 3)
  expect not red_fits(board_of(rows, Gluing { ..torus, first: :twisted }), 2)
  expect red_fits(board_of(rows, Gluing { ..torus, first: :twisted }), 3)
}

test "a border on the far side of a seam blocks it" {
  var board = board_of(["R...", "....", "....", "R..."], torus)
  board.borders.add(Door { cell: Cell { row: 3, column: 0 }, side: :bottom })
  expect not red_fits(board, 2)
}

test "a region that's boxed in only fits if there's room" {
  board = board_of(["R.B", "BB.", "..."], Gluing {})
  expect red_fits(board, 2) and not red_fits(board, 3)
}
