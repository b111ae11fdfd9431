import ./generate { Draft }
import ./samples { Move, cell_at, door_at, linked, make_move, torus }

test "a game comes back as it was saved" {
  puzzle = levels[1].puzzle
  var game = Game(puzzle), progress = Progress()
  game.paint(cell_at(1, 1), puzzle.regions[0])
  game.set_border(door_at(0, 0, :top), true)
  game.set_border(door_at(3, 0, :bottom), true)
  game.glue(torus)
  expect game.challenge(torus, puzzle.regions[2]) is not :fits(_)
  progress.save(game)

  loaded = json.decode<Progress>(json.encode(progress))
  expect loaded.resume(loaded.current_puzzle()) == game
}

test "any position comes back as it was saved" (level: u8, moves: List<Move>) {
  var game = Game(levels[level % levels.size].puzzle), progress = Progress()
  for move in moves { make_move(edit game, move) }
  progress.save(game)

  loaded = json.decode<Progress>(json.encode(progress))
  expect loaded.resume(loaded.current_puzzle()) == game
}

test "a damaged save can't rule out a world, or mark a cell that isn't there" {
  puzzle = levels[0].puzzle
  var progress = Progress()
  progress.games[puzzle.to_text()] = SavedGame {
    gluing: Gluing {},
    paint: [
      Painted { cell: cell_at(9, 0), color: :blue },
      Painted { cell: cell_at(0, 0), color: :lime },
    ],
    borders: [door_at(-1, 0, :top)],
    rulings: [
      SavedRuling { world: torus, color: :red },
      SavedRuling { world: Gluing {}, color: :red },
    ],
    has_been_solved: false,
    sketches: [
      SavedSketch { world: Gluing {}, marks: [Painted { cell: cell_at(0, 0), color: :blue }] },
      SavedSketch {
        world: torus,
        marks: [
          Painted { cell: cell_at(9, 0), color: :blue },
          Painted { cell: cell_at(1, 1), color: :blue },
          Painted { cell: cell_at(0, 0), color: :violet },
        ],
      },
    ],
  }

  expect progress.resume(puzzle) == Game(puzzle)
}

test "only the last new puzzle is kept, beside the levels, and it opens again" {
  var progress = Progress()
  (first, second) = (Draft(:gentle, 1).puzzle, Draft(:gentle, 2).puzzle)
  progress.save(Game(levels[3].puzzle))
  for puzzle in [first, second] { expect progress.add_uncharted(puzzle, []) }
  expect progress.current_puzzle() == second
  progress.save(Game(levels[4].puzzle))
  expect progress.uncharted() == [second] and progress.games.size == 3
  expect progress.has_game(levels[3].puzzle) and not progress.has_game(first)
}

test "a saved puzzle with many answers isn't offered" {
  var progress = Progress()
  progress.save(Game(Puzzle.parse("top_bottom plain plain Rr/Bb") else panic("it should parse")))
  expect progress.uncharted().is_empty() and progress.current_puzzle() == levels[0].puzzle
}

test "a saved puzzle that's wide enough for a link still has to be fair" {
  var progress = Progress()
  text =
    each("top_bottom plain plain Rrrr/Bbbb/Yyyy/Gggg", "top_bottom plain plain VrrV/rRbb/rrBb/rbbb")
  progress.save(Game(Puzzle.parse(text) else panic("it should parse")))
  expect progress.uncharted().is_empty() and progress.current_puzzle() == levels[0].puzzle
}

test "a setter's puzzle opens again, however many worlds its clues leave standing" {
  var progress = Progress()
  puzzle = linked("xB3B3x-R6G4B3x-xxG4x-R6V2Y1x")
  expect progress.add_uncharted(puzzle, [])

  loaded = json.decode<Progress>(json.encode(progress))
  expect loaded.current_puzzle() == puzzle and loaded.uncharted() == [puzzle]
}

test "clues find their level, or their saved puzzle even if it's an earlier one, and no other" {
  var progress = Progress()
  saved = [Draft(:gentle, 1).puzzle, Draft(:gentle, 2).puzzle]
  for puzzle in saved { progress.save(Game(puzzle)) }
  for puzzle in levels.map(level => level.puzzle) + saved {
    expect progress.puzzle_with(clues_of(puzzle)) == puzzle
  }

  unfair = Puzzle.parse("top_bottom plain plain Rrrr/Bbbb/Yyyy/Gggg") else panic("it should parse")
  progress.save(Game(unfair))
  expect progress.puzzle_with(clues_of(each(unfair, Draft(:gentle, 3).puzzle))) is none
}

test "a puzzle is at stake if it's new and unsolved, and has more than clues and seams" (
  moves: List<Move>,
) {
  puzzle = Draft(:gentle, 1).puzzle
  var game = Game(puzzle), level = Game(levels[0].puzzle), progress = Progress()
  var was_solved = false
  for move in moves {
    make_move(edit game, move)
    make_move(edit level, move)
    progress.save(game)
    progress.save(level)
    was_solved = was_solved or game.is_solved()

    var untouched = Game(puzzle)
    untouched.glue(game.board.grid.gluing)
    expect progress.at_stake().size == if was_solved or game == untouched { 0 } else { 1 }
  }
}

test "a new puzzle is refused until each one at stake has been given up" {
  var progress = Progress()
  for seed in [1, 2] {
    var game = Game(Draft(:gentle, seed).puzzle)
    game.set_border(door_at(0, 0, :top), true)
    progress.save(game)
  }

  (at_stake, next) = (progress.at_stake(), Draft(:gentle, 3).puzzle)
  expect not progress.add_uncharted(next, at_stake[1..]) and progress.uncharted().size == 2
  expect progress.add_uncharted(next, at_stake) and progress.uncharted() == [next]
}

test "a new puzzle that happens to be a level leaves that level's work alone" {
  var game = Game(levels[1].puzzle), progress = Progress()
  game.set_border(door_at(0, 0, :top), true)
  progress.save(game)
  progress.save(Game(levels[0].puzzle))
  expect progress.add_uncharted(game.puzzle, [])
  expect progress.resume(progress.current_puzzle()) == game
}

test "a save's grounds only count if they follow" {
  puzzle = levels[5].puzzle
  var progress = Progress()
  progress.save(Game(puzzle))
  grounds = [
    Painted { cell: cell_at(0, 2), color: :red },
    Painted { cell: cell_at(7, 7), color: :red },
  ]
  progress.games[puzzle.to_text()].rulings = [
    SavedRuling { world: puzzle.world(), color: :blue, grounds },
  ]
  expect progress.resume(puzzle) == Game(puzzle)
}
