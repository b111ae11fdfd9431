import ./deduce { can_solve }
import ./model { count_answers, has_to_cross_an_edge }
import ./solution { solves }

test "every level has one answer, which can be found without a guess" {
  set_time_limit(120s)
  puzzle = levels[each(0..levels.size)].puzzle
  expect solves(puzzle.answer, puzzle.regions)
  expect count_answers(puzzle) == 1
  expect has_to_cross_an_edge(puzzle)
  expect can_solve(puzzle, 4)
}
