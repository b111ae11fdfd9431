import ../board { Board, Painted }
import ../fit { find_fit }
import ../gluing { worlds }
import ../levels { levels }
import ../model { cells_that_follow, ways_to_finish }
import ../samples { Move, cell_at, door_at, make_move, one_twist }

// Marks these cells with the answer's colors in every world, so that there's plenty to judge.
fn sketch_everywhere(edit game: Game, cells: [u8]) {
  for number in 0..worlds.size {
    make_move(edit game, :try_on(u8(number)))
    for cell in cells {
      color = game.puzzle.answer.paint.value_at(cell % game.puzzle.answer.paint.size)
      region = game.puzzle.regions.find_where(it => it.color == color) else panic("it has one")
      make_move(edit game, :mark(cell, u8(region)))
    }
  }
}

test "naming a region gives the first outcome that applies, as a plain model has it" (
  level: u8,
  marked: List<u8>,
  moves: List<Move>,
) {
  set_time_limit(120s)
  puzzle = levels[level % levels.size].puzzle
  region = puzzle.regions[level / 16 % puzzle.regions.size]
  var game = Game(puzzle), blank = Game(puzzle)
  sketch_everywhere(edit game, marked)
  for move in moves {
    if move is not :challenge(_) { make_move(edit game, move) }
  }

  for world in worlds {
    game.glue(world)
    var colored = game.drawing().paint
    for cell, color in game.sketch(world).marks { colored[cell] = color }
    known = cells_that_follow(puzzle, world, colored)
    is_certain = ways_to_finish(puzzle, world, region, known).is_empty()
    breaks_with_ink = find_fit(game.board, region) is none
    breaks_with_marks = find_fit(Board { ..game.board, paint: colored }, region) is none
    match game.challenge(world, region) {
      :certain => expect is_certain and world != puzzle.world()
      :by_drawing => expect not is_certain and breaks_with_ink
      :unproved(cells) => {
        expect not is_certain and not breaks_with_ink and breaks_with_marks
        expect Set.of(cells) == Set.of(
          colored.keys().filter(cell => not known.has(cell) and not puzzle.clues.has(cell))
        )
      }
      :fits(cells) => {
        expect not breaks_with_marks and cells.size == region.size
        expect colored.all((cell, color) => cells.has(cell) == (color == region.color))
      }
    }

    expect game.is_certainly_out(world) == is_certain
    expect game.ruling_against(world)?.region
      == if is_certain or breaks_with_ink { some(region) } else { none }

    // What the clues alone break needs no other grounds.
    if blank.challenge(world, region) == :certain {
      expect game.ruling_against(world) == Ruling { world, region, basis: :certain([]) }
    }
  }
}

test "of two rulings against a world, the certain one is shown" {
  var game = Game(levels[0].puzzle)
  (red, violet) = (game.puzzle.regions[0], game.puzzle.regions[4])
  game.set_border(door_at(0, 2, :top), true)
  expect game.challenge(one_twist, violet) == :by_drawing
  expect game.ruling_against(one_twist)
    == Ruling { world: one_twist, region: violet, basis: :by_drawing }
  expect game.challenge(one_twist, red) == :certain
  game.reinstate(one_twist, violet, [])
  expect game.ruling_against(one_twist)
    == Ruling { world: one_twist, region: red, basis: :certain([]) }
}

test "a certain ruling keeps its grounds, whatever is drawn next" (moves: List<Move>) {
  var game = Game(levels[5].puzzle)
  (red, yellow, green) = (game.puzzle.regions[0], game.puzzle.regions[2], game.puzzle.regions[3])
  for cell in [cell_at(4, 4), cell_at(0, 0)] { game.paint(cell, red) }
  game.paint(cell_at(3, 0), yellow)
  expect game.challenge(one_twist, green) == :certain
  for move in moves { make_move(edit game, move) }
  expect game.ruling_against(one_twist)?.basis == :certain([
    Painted { cell: cell_at(0, 0), color: :red },
    Painted { cell: cell_at(3, 0), color: :yellow },
  ])
}
