// What counts as an answer to a puzzle's clues, and why a deduction holds for every answer.
import ./board { Board, Region, is_broken, is_fit, keeps_paint, painted_cells, touches }
import ./grid { Cell }
import ./puzzle { Puzzle }
import ./reach { can_reach, no_fit_is_out_of_reach }
import ./solution { has_homes, has_no_stray_paint, is_solution }

// Whether this board and these regions are just what the puzzle gives a player to start from.
pub spec fn poses(start: Board, regions: [Region], puzzle: Puzzle) -> Bool {
  start.grid == puzzle.start().grid
    and start.borders.size == 0
    and (every cell: Cell { start.paint.get(cell) == puzzle.clues.get(cell) })
    and has_homes(start, regions)
    and every region: Region { regions.has(region) == puzzle.regions.has(region) }
}

// Any solution that keeps the clues, in any world and with any borders.
pub spec fn is_answer(puzzle: Puzzle, answer: Board) -> Bool {
  solves_clues(puzzle, answer) and has_no_stray_paint(answer, puzzle.regions)
}

pub spec fn solves_clues(puzzle: Puzzle, answer: Board) -> Bool {
  answer.grid.width == puzzle.width()
    and is_solution(answer, puzzle.regions)
    and every cell, color in puzzle.clues { answer.paint.get(cell) == color }
}

pub spec fn has_same_world_and_colors(one: Board, other: Board) -> Bool {
  one.grid == other.grid and every cell: Cell { one.paint.get(cell) == other.paint.get(cell) }
}

pub spec fn is_same_puzzle(one: Puzzle, other: Puzzle) -> Bool {
  has_same_world_and_colors(one.answer, other.answer)
    and (every cell: Cell { one.clues.get(cell) == other.clues.get(cell) })
    and every region: Region { one.regions.has(region) == other.regions.has(region) }
}

pub spec fn has_one_answer(puzzle: Puzzle) -> Bool {
  every answer: Board {
    if is_answer(puzzle, answer) { has_same_world_and_colors(answer, puzzle.answer) }
  }
}

// Some region can only fit by continuing across an edge.
pub spec fn needs_a_seam(puzzle: Puzzle) -> Bool {
  any region in puzzle.regions { is_broken(puzzle.start(), region) }
}

pub spec fn is_fair(puzzle: Puzzle) -> Bool { has_one_answer(puzzle) and needs_a_seam(puzzle) }

// The board is in the answer's world, has no wrong color, and has no border inside a region.
pub spec fn leads_to(board: Board, answer: Board) -> Bool {
  board.grid == answer.grid and keeps_paint(board, answer) and every from: Cell {
    every to: Cell {
      if touches(answer, from, to) and answer.paint.get(from) == answer.paint.get(to) {
        touches(board, from, to)
      }
    }
  }
}

// Each region of an answer is a fit on a board that leads to it, so what's true of all fits is true
// of it.
pub proof fn the_answer_fits(puzzle: Puzzle, board: Board, answer: Board, region: Region) {
  require solves_clues(puzzle, answer) and leads_to(board, answer) and puzzle.regions.has(region)
  claim any cells: List<Cell> { is_fit_in(board, region, cells, answer) }

  prove every cells: List<Cell> {
    if is_fit(answer, region, cells) { is_fit_in(board, region, cells, answer) }
  } by {
    // The fit has all the cells of its color, and they're as many as it has room for.
    pigeonhole(painted_cells(answer, region.color), cell => cell, cells)
    prove every cell in cells { answer.paint.get(cell) == region.color }
    prove is_fit(board, region, cells)
    no_fit_is_out_of_reach(board, region, cells)
  }
}

spec fn is_fit_in(board: Board, region: Region, cells: [Cell], answer: Board) -> Bool {
  is_fit(board, region, cells)
    and (every cell: Cell { cells.has(cell) == (answer.paint.get(cell) == region.color) })
    and every cell in cells { can_reach(board, region, cell) }
}
