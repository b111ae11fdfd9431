import ./samples { cell_at, door_at, torus }

test "a game comes back as it was saved" {
  puzzle = levels[1].puzzle
  var game = Game(puzzle), progress = Progress()
  game.paint(cell_at(1, 1), puzzle.regions[0])
  game.set_border(door_at(0, 0, :top), true)
  game.set_border(door_at(3, 0, :bottom), true)
  game.glue(torus)
  expect game.challenge(torus, puzzle.regions[2]) is none
  progress.save(game)

  loaded = json.decode<Progress>(json.encode(progress))
  expect loaded.resume(loaded.current_puzzle()) == game
}

test "a damaged save can't rule out a world, or mark a cell that isn't there" {
  puzzle = levels[0].puzzle
  var progress = Progress()
  progress.games[puzzle.to_text()] = SavedGame {
    gluing: Gluing {},
    paint: [
      Painted { cell: cell_at(9, 0), color: :blue },
      Painted { cell: cell_at(0, 0), color: :lime },
    ],
    borders: [door_at(-1, 0, :top)],
    charges: [Charge { world: torus, color: :red }, Charge { world: Gluing {}, color: :red }],
    has_been_solved: false,
  }

  expect progress.resume(puzzle) == Game(puzzle)
}
