import ./generate { Draft }
import ./gluing { worlds }
import ./levels { levels }
import ./puzzle { Puzzle }
import ./samples { Move, after_hints, door_at, make_move, top_twist, torus }

fn expect_hints_to_finish(puzzle: Puzzle, moves: [Move]) {
  game = after_hints(puzzle, moves: moves)
  expect game.is_solved() and game.board.grid == game.puzzle.answer.grid
  expect game.drawing().paint == game.puzzle.answer.paint
}

test "hints lead to the answer from any position" (level: u8, moves: List<Move>) {
  set_time_limit(120s)
  expect_hints_to_finish(levels[level % levels.size].puzzle, moves)
}

test "hints lead to the answer of a new puzzle too" (seed: Int, moves: List<Move>) {
  set_time_limit(120s)
  var draft = Draft(:steady, seed)
  while draft.thin() {}
  expect_hints_to_finish(draft.puzzle, moves)
}

test "a mistake is put right before anything else" {
  var game = Game(levels[0].puzzle)
  game.set_border(door_at(0, 1, :top), true)
  expect next_hint(game) is some(:rule_out(_, _))
  game.set_border(door_at(0, 2, :top), true)
  expect next_hint(game) == :wrong_border(door_at(0, 2, :top))
}

test "in the right world, hints go straight to the cells" {
  var game = Game(levels[0].puzzle)
  game.glue(torus)
  expect next_hint(game) is some(:color(_, 1))
}

test "a wrong border is rubbed out alone, even if a wrong seam lays it on a right one" {
  var game = Game(levels[0].puzzle)
  (wrong, right) = (door_at(0, 2, :top), door_at(3, 1, :bottom))
  for door in [wrong, right] { game.set_border(door, true) }
  game.glue(top_twist)
  expect next_hint(game) == :wrong_border(wrong)
  Hint.wrong_border(wrong).apply(edit game)
  expect game.board.has_border(right) and not game.board.has_border(wrong)
}

test "hints take the same steps whatever has been sketched" (level: u8, marks: List<(u8, u8)>) {
  set_time_limit(120s)
  var plain = Game(levels[level % levels.size].puzzle), sketched = copy plain
  for index, (cell, region) in marks {
    for world in worlds[index % 2..] {
      sketched.glue(world)
      make_move(edit sketched, :mark(cell, region))
    }
  }

  sketched.glue(plain.board.grid.gluing)
  while next_hint(plain) is some(hint) {
    expect next_hint(sketched) == hint
    hint.apply(edit plain)
    hint.apply(edit sketched)
  }

  expect sketched.is_solved() and sketched.board == plain.board
}
