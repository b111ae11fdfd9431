import ./gluing { worlds }
import ./levels { levels }
import ./samples { Move, door_at, make_move }

test "a verdict is certain just when a game with nothing drawn could rule the same" (
  level: u8,
  moves: List<Move>,
) {
  set_time_limit(120s)
  puzzle = levels[level % levels.size].puzzle
  region = puzzle.regions[level / 16 % puzzle.regions.size]
  var game = Game(puzzle), blank = Game(puzzle)
  for move in moves {
    if move is not :challenge(_) { make_move(edit game, move) }
  }

  for world in worlds {
    is_out = game.challenge(world, region) is none
    is_certain = blank.challenge(world, region) is none
    expect verdict_on(game, world)
      == if is_out { some(Verdict { region, is_certain }) } else { none }
  }
}

test "of two rulings against a world, the certain one is shown" {
  var game = Game(levels[0].puzzle)
  world = Gluing { first: :plain, second: :twisted }
  (red, violet) = (game.puzzle.regions[0], game.puzzle.regions[4])
  game.set_border(door_at(0, 2, :top), true)
  expect game.challenge(world, violet) is none
  expect verdict_on(game, world) == Verdict { region: violet, is_certain: false }
  expect game.challenge(world, red) is none
  expect verdict_on(game, world) == Verdict { region: red, is_certain: true }
}
