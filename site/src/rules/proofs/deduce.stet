// Why the solver's steps lose no answer.
part of deduce

// Every answer has the board's colors, and is in one of these worlds.
spec fn loses_no_answer(puzzle: Puzzle, board: Board, possible: [Gluing]) -> Bool {
  board.grid.width == puzzle.width()
    and board.borders.size == 0
    and has_homes(board, puzzle.regions)
    and every answer: Board {
      if is_answer(puzzle, answer) {
        keeps_paint(board, answer) and possible.has(answer.grid.gluing)
      }
    }
}

proof fn leads_to_each_answer(puzzle: Puzzle, board: Board, possible: [Gluing], answer: Board) {
  require loses_no_answer(puzzle, board, possible) and is_answer(puzzle, answer)
  claim leads_to(board.glued(answer.grid.gluing), answer)
}

proof fn ruling_out_loses_none(puzzle: Puzzle, board: Board, possible: [Gluing]) {
  require loses_no_answer(puzzle, board, possible)
  claim every answer: Board {
    if is_answer(puzzle, answer) { breaks_none(board.glued(answer.grid.gluing), puzzle.regions) }
  }

  prove every answer: Board {
    every region in puzzle.regions {
      if is_answer(puzzle, answer) { not is_broken(board.glued(answer.grid.gluing), region) }
    }
  } by {
    the_answer_fits(puzzle, board.glued(answer.grid.gluing), answer, region)
  }
}

proof fn coloring_loses_none(puzzle: Puzzle, board: Board, possible: [Gluing], forced: Forced) {
  require loses_no_answer(puzzle, board, possible)
  require is_forced(board, puzzle.regions, possible, forced)
  claim every answer: Board {
    if is_answer(puzzle, answer) { answer.paint.get(forced.cell) == forced.region.color }
  }

  prove every answer: Board {
    if is_answer(puzzle, answer) { answer.paint.get(forced.cell) == forced.region.color }
  } by {
    leads_to_each_answer(puzzle, board, possible, answer)
    a_forced_color_is_right(puzzle, board.glued(answer.grid.gluing), answer, forced)
  }
}

proof fn a_full_board_leaves_one(puzzle: Puzzle, board: Board, world: Gluing) {
  require loses_no_answer(puzzle, board, [world])
  require every cell: Cell {
    if board.grid.has(cell) { board.paint.has(cell) }
  }

  claim has_one_answer(puzzle)

  // Every answer matches the board, and the puzzle's own is one of them.
  prove is_answer(puzzle, puzzle.answer)
}

// Gluing only adds steps, so what fits between four open edges fits in all twelve worlds.
proof fn a_flat_puzzle_breaks_no_world(puzzle: Puzzle, possible: [Gluing]) {
  require every world in worlds {
    if breaks_none(puzzle.start().glued(world), puzzle.regions) { possible.has(world) }
  }

  claim needs_a_seam(puzzle) or possible.size >= 12

  if needs_a_seam(puzzle) { return }
  prove every world in worlds {
    every region in puzzle.regions { not is_broken(puzzle.start().glued(world), region) }
  } by {
    gluing_breaks_nothing(puzzle.start(), world, region)
  }

  pigeonhole(worlds, world => world, possible)
}

proof fn gluing_breaks_nothing(flat: Board, world: Gluing, region: Region) {
  require flat.grid.gluing.is_unglued() and not is_broken(flat, region)
  claim not is_broken(flat.glued(world), region)
}
