// Why a cell that follows has that color in any answer.
part of follow

proof fn the_answer_is_a_way(puzzle: Puzzle, answer: Board, known: [Painted], region: Region) {
  require solves_clues(puzzle, answer) and are_on(answer, known) and puzzle.regions.has(region)
  claim any cells: List<Cell> {
    is_way(puzzle, answer.grid.gluing, known, region, cells)
      and every cell: Cell { cells.has(cell) == (answer.paint.get(cell) == region.color) }
  }

  the_answer_fits(puzzle, puzzle.start().glued(answer.grid.gluing), answer, region)
}

spec fn cells_of_all(answer: Board, regions: [Region]) -> [Cell] {
  decreases regions.size

  last = regions.last() else return []
  cells_of_all(answer, regions[..regions.size - 1]) + painted_cells(answer, last.color)
}

proof fn regions_lie_apart(puzzle: Puzzle, answer: Board, count: Int) {
  require solves_clues(puzzle, answer) and 0 <= count <= puzzle.regions.size

  spec regions = puzzle.regions[..count]
  spec cells = cells_of_all(answer, regions)
  claim cells.all_distinct(cell => cell) and cells.size == regions.sum(region => region.size)
  claim every cell in cells {
    answer.grid.has(cell) and any region in regions { answer.paint.get(cell) == region.color }
  }

  if count == 0 { return }
  regions_lie_apart(puzzle, answer, count - 1)
  spec last = puzzle.regions[count - 1]
  prove cells
    == cells_of_all(answer, puzzle.regions[..count - 1]) + painted_cells(answer, last.color)
  prove every fit: List<Cell> {
    if is_fit(answer, last, fit) {
      every cell in fit { answer.grid.has(cell) }
    }
  }
}

// The regions' sizes add up to the board, so a solution has no room for any other color.
proof fn every_cell_has_a_region(puzzle: Puzzle, answer: Board, cell: Cell) {
  require solves_clues(puzzle, answer) and answer.grid.has(cell)
  claim any region in puzzle.regions { answer.paint.get(cell) == region.color }

  regions_lie_apart(puzzle, answer, puzzle.regions.size)
  pigeonhole(cells_of_all(answer, puzzle.regions), it => it, answer.grid.cells())
}

proof fn a_step_is_right(puzzle: Puzzle, answer: Board, known: [Painted], step: Painted) {
  require solves_clues(puzzle, answer) and are_on(answer, known)
  require follows(puzzle, answer.grid.gluing, known, step)
  claim answer.paint.get(step.cell) == step.color

  every_cell_has_a_region(puzzle, answer, step.cell)
  prove every region in puzzle.regions {
    if bears_out(puzzle, answer.grid.gluing, known, region, step) {
      (answer.paint.get(step.cell) == region.color) == (step.color == region.color)
    }
  } by {
    the_answer_is_a_way(puzzle, answer, known, region)
  }
}

proof fn a_chain_is_right(puzzle: Puzzle, answer: Board, chain: [Painted], count: Int) {
  require solves_clues(puzzle, answer) and is_chain(puzzle, answer.grid.gluing, chain)
  require 0 <= count <= chain.size
  claim are_on(answer, chain[..count])

  if count == 0 { return }
  a_chain_is_right(puzzle, answer, chain, count - 1)
  a_step_is_right(puzzle, answer, chain[..count - 1], chain[count - 1])
}
