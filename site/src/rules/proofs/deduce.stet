// Why the solver's steps lose no answer.
part of deduce

// Every answer has the board's colors, and is in one of these worlds.
spec fn loses_no_answer(puzzle: Puzzle, board: Board, possible: [Gluing]) -> Bool {
  board.grid.width == puzzle.width()
    and board.borders.size == 0
    and has_homes(board, puzzle.regions)
    and every answer: Board {
      if is_answer(puzzle, answer) {
        keeps_paint(board, answer) and possible.has(answer.grid.gluing)
      }
    }
}

// The solver sees only the clues, so what it knows is true of any puzzle that has them.
spec fn keeps_all_answers(
  start: Board,
  regions: [Region],
  board: Board,
  possible: [Gluing],
) -> Bool {
  every puzzle: Puzzle {
    if poses(start, regions, puzzle) { loses_no_answer(puzzle, board, possible) }
  }
}

proof fn the_clues_lose_none(start: Board, regions: [Region]) {
  claim keeps_all_answers(start, regions, start, worlds)
  claim every puzzle: Puzzle {
    if poses(start, regions, puzzle) { needs_a_seam(puzzle) == not breaks_none(start, regions) }
  }

  prove every puzzle: Puzzle {
    if poses(start, regions, puzzle) { needs_a_seam(puzzle) == not breaks_none(start, regions) }
  } by {
    if poses(start, regions, puzzle) {
      a_fit_stays_a_fit(start, puzzle.start())
      a_fit_stays_a_fit(puzzle.start(), start)
    }
  }
}

proof fn leads_to_each_answer(puzzle: Puzzle, board: Board, possible: [Gluing], answer: Board) {
  require loses_no_answer(puzzle, board, possible) and is_answer(puzzle, answer)
  claim leads_to(board.glued(answer.grid.gluing), answer)
}

proof fn ruling_out_loses_none(start: Board, regions: [Region], board: Board, possible: [Gluing]) {
  require keeps_all_answers(start, regions, board, possible)
  claim every puzzle: Puzzle {
    every answer: Board {
      if poses(start, regions, puzzle) and is_answer(puzzle, answer) {
        breaks_none(board.glued(answer.grid.gluing), regions)
      }
    }
  }

  prove every puzzle: Puzzle {
    every answer: Board {
      every region in regions {
        if poses(start, regions, puzzle) and is_answer(puzzle, answer) {
          not is_broken(board.glued(answer.grid.gluing), region)
        }
      }
    }
  } by {
    the_answer_fits(puzzle, board.glued(answer.grid.gluing), answer, region)
  }
}

proof fn coloring_loses_none(
  start: Board,
  regions: [Region],
  board: Board,
  possible: [Gluing],
  forced: Forced,
) {
  require keeps_all_answers(start, regions, board, possible)
  require not has_homes(board, regions) or is_forced(board, regions, possible, forced)
  claim every puzzle: Puzzle {
    every answer: Board {
      if poses(start, regions, puzzle) and is_answer(puzzle, answer) {
        answer.paint.get(forced.cell) == forced.region.color
      }
    }
  }

  prove every puzzle: Puzzle {
    every answer: Board {
      if poses(start, regions, puzzle) and is_answer(puzzle, answer) {
        answer.paint.get(forced.cell) == forced.region.color
      }
    }
  } by {
    prove has_homes(board, regions)
    leads_to_each_answer(puzzle, board, possible, answer)
    a_forced_color_is_right(puzzle, board.glued(answer.grid.gluing), answer, forced)
  }
}

proof fn a_full_board_leaves_one(start: Board, regions: [Region], board: Board, world: Gluing) {
  require keeps_all_answers(start, regions, board, [world])
  require every cell: Cell {
    if board.grid.has(cell) { board.paint.has(cell) }
  }

  claim every puzzle: Puzzle {
    if poses(start, regions, puzzle) {
      has_one_answer(puzzle) and has_same_world_and_colors(board.glued(world), puzzle.answer)
    }
  }

  prove every puzzle: Puzzle {
    if poses(start, regions, puzzle) {
      has_one_answer(puzzle) and has_same_world_and_colors(board.glued(world), puzzle.answer)
    }
  } by {
    // Every answer matches the board, and the puzzle's own is one of them.
    prove is_answer(puzzle, puzzle.answer)
  }
}
