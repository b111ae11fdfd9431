import ./samples { board_of, cell_at, one_twist, torus }

const red = Region { color: :red, size: 3, home: cell_at(0, 0) }

test "a cell is only forced if it's forced in every world that's left" {
  board = board_of(["R.R.", "....", "....", "...."], Gluing {})
  expect forced_cell(board, [red], [one_twist])
    == Forced { cell: cell_at(0, 1), region: red, reason: :needed }

  // On a torus, the two clues can also meet round the back.
  expect needed_cell([board.glued(one_twist), board.glued(torus)], [red], []) is none
}

test "a cell that just one region can reach goes to it" {
  blue = Region { color: :blue, size: 2, home: cell_at(0, 2) }
  board = board_of(["R.B", "...", "..."], Gluing {})
  expect lonely_cell([board], [Region { ..red, size: 2 }, blue], [])?.cell == cell_at(1, 0)
}

test "a puzzle whose answer fits two worlds isn't solved" {
  puzzle = Puzzle.parse("top_bottom plain plain RBB/BBB/RBB") else panic("it should parse")
  expect not can_solve(puzzle, 12)
}
