import ./gluing { Gluing }
import ./samples { board_of, cell_at, door_at, torus }

fn red_fits(board: Board, size: Size) -> Bool {
  find_fit(board, Region { color: :red, size, home: cell_at(0, 0) }) is not none
}

test "clues on opposite edges only fit by crossing the right seam" {
  rows = ["R...", "....", "....", "R..."]
  expect red_fits(board_of(rows, torus), 2)
  expect not red_fits(board_of(rows, Gluing {}), 3)
  expect not red_fits(board_of(rows, Gluing { ..torus, first: :twisted }), 2)
  expect red_fits(board_of(rows, Gluing { ..torus, first: :twisted }), 3)
}

test "a border on the far side of a seam blocks it" {
  var board = board_of(["R...", "....", "....", "R..."], torus)
  board.borders.add(door_at(3, 0, :bottom))
  expect not red_fits(board, 2)
}

test "a region that's boxed in only fits if there's room" {
  board = board_of(["R.B", "BB.", "..."], Gluing {})
  expect red_fits(board, 2) and not red_fits(board, 3)
}
