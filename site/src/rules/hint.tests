import ./generate { Draft }
import ./gluing { Side }
import ./levels { levels }
import ./puzzle { Puzzle }
import ./samples { cell_at, door_at, torus }

type Move = paint(u8, u8) | erase(u8) | border(u8, Side) | glue(Gluing) | challenge(u8)

fn make_move(edit game: Game, move: Move) {
  cells = game.board.grid.cells()
  regions = copy game.puzzle.regions
  gluing = game.board.grid.gluing
  match move {
    :paint(cell, region) => game.paint(cells[cell % cells.size], regions[region % regions.size])
    :erase(cell) => game.erase(cells[cell % cells.size])
    :border(cell, side) => game.set_border(Door { cell: cells[cell % cells.size], side }, true)
    :glue(chosen) => game.glue(chosen)
    :challenge(region) => if gluing.is_world() {
      _ = game.challenge(gluing, regions[region % regions.size])
    }
  }
}

fn expect_hints_to_finish(puzzle: Puzzle, moves: [Move]) {
  var game = Game(puzzle)
  for move in moves { make_move(edit game, move) }

  // There's at most one hint for each mistake, each world and each cell.
  for _ in 0..moves.size + 12 + 49 {
    hint = next_hint(game) else break
    hint.apply(edit game)
  }

  expect game.is_solved() and game.board.grid == game.puzzle.answer.grid
  expect game.drawing().paint == game.puzzle.answer.paint
}

test "hints lead to the answer from any position" (level: u8, moves: List<Move>) {
  set_time_limit(120s)
  expect_hints_to_finish(levels[level % levels.size].puzzle, moves)
}

test "hints lead to the answer of a new puzzle too" (seed: Int, moves: List<Move>) {
  set_time_limit(120s)
  var draft = Draft(:steady, seed)
  while draft.thin() {}
  expect_hints_to_finish(draft.puzzle, moves)
}

test "a mistake is put right before anything else" {
  var game = Game(levels[0].puzzle)
  game.set_border(door_at(0, 1, :top), true)
  expect next_hint(game) is some(:rule_out(_))
  game.set_border(door_at(0, 2, :top), true)
  expect next_hint(game) == :wrong_border(door_at(0, 2, :top))
}

test "in the right world, hints go straight to the cells" {
  var game = Game(levels[0].puzzle)
  game.glue(torus)
  expect next_hint(game) is some(:color(_, 1))
}
