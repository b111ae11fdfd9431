import ../rules/gluing { Gluing }
import ../rules/samples { board_of, door_at }

test "a border shows where two colors meet, and at both ends of a seam" {
  var board = board_of(["RB.", "...", "..B"], Gluing { first: :twisted, second: :plain })
  board.borders.add(door_at(1, 0, :left))
  expect lines(borders(board)) == "M0 0h100M100 0v100M0 100v100M300 100v100M200 300h100"
  expect lines(borders(board.glued(Gluing {}))) == "M100 0v100M0 100v100"
}
