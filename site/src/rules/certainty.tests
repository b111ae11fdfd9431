import ./board { Painted }
import ./gluing { worlds }
import ./levels { levels }
import ./model { cells_that_follow, ways_to_finish }
import ./samples { Move, cell_at, door_at, make_move, one_twist }

test "a verdict is certain just when its region breaks with the cells that follow" (
  level: u8,
  moves: List<Move>,
) {
  set_time_limit(120s)
  puzzle = levels[level % levels.size].puzzle
  region = puzzle.regions[level / 16 % puzzle.regions.size]
  var game = Game(puzzle), blank = Game(puzzle)
  for move in moves {
    if move is not :challenge(_) { make_move(edit game, move) }
  }

  for world in worlds {
    game.glue(world)
    outcome = game.challenge(world, region)
    known = cells_that_follow(puzzle, world, game.drawing().paint)
    is_certain = ways_to_finish(puzzle, world, region, known).is_empty()
    expect (outcome == :certain) == is_certain and is_certainly_out(game, world) == is_certain
    expect verdict_on(game, world)?.region == if outcome is :fits(_) { none } else { some(region) }

    // What the clues alone break needs no other grounds.
    if blank.challenge(world, region) == :certain {
      expect verdict_on(game, world) == Ruling { world, region, grounds: [] }
    }
  }
}

test "of two rulings against a world, the certain one is shown" {
  var game = Game(levels[0].puzzle)
  (red, violet) = (game.puzzle.regions[0], game.puzzle.regions[4])
  game.set_border(door_at(0, 2, :top), true)
  expect game.challenge(one_twist, violet) == :by_drawing
  expect verdict_on(game, one_twist) == Ruling { world: one_twist, region: violet }
  expect game.challenge(one_twist, red) == :certain
  game.reinstate(one_twist, violet, [])
  expect verdict_on(game, one_twist) == Ruling { world: one_twist, region: red, grounds: [] }
}

test "a certain ruling keeps just the cells that it needs, whatever is drawn next" (
  moves: List<Move>,
) {
  var game = Game(levels[5].puzzle)
  (red, yellow, green) = (game.puzzle.regions[0], game.puzzle.regions[2], game.puzzle.regions[3])
  for cell in [cell_at(4, 4), cell_at(0, 0)] { game.paint(cell, red) }
  game.paint(cell_at(3, 0), yellow)
  expect game.challenge(one_twist, green) == :certain
  for move in moves { make_move(edit game, move) }
  expect verdict_on(game, one_twist)?.grounds == [
    Painted { cell: cell_at(0, 0), color: :red },
    Painted { cell: cell_at(3, 0), color: :yellow },
  ]
}
