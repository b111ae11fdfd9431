import ./gluing { Gluing }
import ./samples { board_of, cell_at }

const red = Region { color: :red, size: 3, home: cell_at(0, 0) }

test "a region reaches as far as its spare cells go, and through its own for free" {
  board = board_of(["RRB.", "B...", "....", "...."], Gluing { first: :twisted })
  expect Set.of(reach(board, red))
    == Set.of([cell_at(0, 0), cell_at(0, 1), cell_at(1, 1), cell_at(3, 3), cell_at(3, 2)])
}

test "a region is only boxed in if it's all in the box, and the box is too small" {
  board = board_of(["R.B", "BB.", "..."], Gluing {})
  expect too_small_box(board, red) == [cell_at(0, 0), cell_at(0, 1)]
  expect too_small_box(board, Region { ..red, size: 2 }) is none
  expect too_small_box(board_of(["R.B", "BB.", "..R"], Gluing {}), red) is none
}
