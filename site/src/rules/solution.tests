import ./gluing { Gluing }
import ./samples { board_of, cell_at, door_at, torus }

const regions = [
  Region { color: :red, size: 2, home: cell_at(0, 0) },
  Region { color: :blue, size: 7, home: cell_at(1, 1) },
]

test "a solution needs the right sizes, no blank cell and the right seams" {
  rows = ["RBB", "BBB", "RBB"]
  expect solves(board_of(rows, torus), regions)
  expect not solves(board_of(rows, Gluing { ..torus, second: :open }), regions)
  expect not solves(board_of(rows, Gluing { ..torus, first: :twisted }), regions)
  expect not solves(board_of(["RRB", "BBB", "RBB"], torus), regions)
  expect not solves(board_of(["R.B", "BBB", "RBB"], torus), regions)
}

test "a room across a seam is filled once its last border is drawn" {
  var board = board_of(["R..", ".B.", "..."], torus)
  fence = [
    door_at(0, 0, :left), door_at(0, 0, :right), door_at(0, 0, :bottom),
    door_at(2, 0, :top), door_at(2, 1, :left), door_at(2, 2, :right),
  ]
  for door in fence {
    expect with_rooms_filled(board, regions).count(:red) == 1
    board.borders.add(door)
  }

  expect with_rooms_filled(board, regions).paint == board_of(["RBB", "BBB", "RBB"], torus).paint

  // An open edge is a leak, and not a wall.
  expect with_rooms_filled(board.glued(Gluing { first: :plain }), regions).paint == board.paint
}

test "a room isn't filled if it leaves out a cell of its color" {
  var board = board_of(["R.B", "BBB", "BBR"], torus)
  for side in [Side.top, :right, :bottom] { board.borders.add(door_at(0, 1, side)) }
  expect with_rooms_filled(board, regions).paint == board.paint
}
