import ./game { Game }
import ./link { clues_of }
import ./model { count_answers, count_standing_worlds, has_to_cross_an_edge }
import ./progress { Progress }
import ./samples { linked }

fn generate(difficulty: Difficulty, seed: Int) -> Puzzle {
  var draft = Draft(difficulty, seed)
  while draft.thin() {}
  draft.puzzle
}

test "a new puzzle has exactly one answer, and some cells to fill" (
  difficulty: Difficulty,
  seed: Int,
) {
  set_time_limit(120s)
  puzzle = generate(difficulty, seed)
  expect count_answers(puzzle) == 1
  expect has_to_cross_an_edge(puzzle)
  expect difficulty is :gentle | :steady or count_standing_worlds(puzzle) >= 2
  expect puzzle.width() == difficulty.width and puzzle.clues.size < puzzle.answer.paint.size
  expect puzzle.regions.all(region => 2 <= region.size <= difficulty.largest)
  expect Puzzle.parse(puzzle.to_text()) == puzzle
  expect linked(clues_of(puzzle).to_text()) == puzzle

  var progress = Progress()
  progress.save(Game(puzzle))
  expect progress.current_puzzle() == puzzle
}

test "the model notices a second answer, and a puzzle that needs no seam" {
  puzzle = Puzzle.parse("top_bottom plain plain Rr/Bb") else panic("it should parse")
  expect count_answers(puzzle) > 12
  expect not has_to_cross_an_edge(puzzle)
}
