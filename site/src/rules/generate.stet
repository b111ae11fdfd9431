// Making new puzzles. Chance proposes each one, and the solver decides whether it's fair.
import random { Rng }
import ./answers { is_fair }
import ./board { Board, Color }
import ./deduce { breaks_none, can_solve, unbroken_worlds }
import ./gluing { Side, worlds }
import ./grid { Cell, Grid, Width }
import ./puzzle { Puzzle }

// `standing` is the fewest and the most worlds that may be left once the clues alone have ruled out
// all they can.
pub table Difficulty | title: Str | width: Width | regions: Size | largest: Int
    | standing: (Int, Int) {
  gentle   | "Gentle"   | 4 | 5  | 4 | (1, 1)
  steady   | "Steady"   | 5 | 6  | 6 | (1, 2)
  tricky   | "Tricky"   | 6 | 8  | 6 | (2, 3)
  fiendish | "Fiendish" | 7 | 10 | 7 | (2, 4)
}

// A puzzle that starts with every cell as a clue, and loses them one at a time. It's made in steps
// so that a page can keep drawing meanwhile, and it can be solved after each one.
pub type Draft {
  pub readonly puzzle: Puzzle,
  untried: List<Cell>,
  difficulty: Difficulty,
  next_seed: Int,
}
  claim is_fair(@puzzle)

pub fn Draft.new(difficulty: Difficulty, seed: Int) -> Draft {
  claim result.difficulty == difficulty

  var rng = random.new(seed)
  grid = Grid { width: difficulty.width, gluing: worlds[rng.below(worlds.size)] }
  var untried = grid.cells()
  rng.shuffle(edit untried)
  loop {
    answer = random_answer(grid, difficulty, edit rng) else continue
    puzzle = Puzzle(answer, untried) else continue
    if can_solve(puzzle, 1) {
      return Draft { puzzle, untried, difficulty, next_seed: rng.below(Int.max_value()) }
    }
  }
}

// Takes out one more clue, if the puzzle can do without it. Once all have been tried, it starts
// again if the rest leave too few worlds standing, and otherwise returns false.
pub fn Draft.thin(edit self) -> Bool {
  claim @difficulty == old @difficulty
  claim result
    or @difficulty is :gentle | :steady
    or worlds.count(world => breaks_none(@puzzle.start().glued(world), @puzzle.regions)) >= 2

  (fewest, most) = @difficulty.standing
  cell = @untried.pop() else {
    if unbroken_worlds(@puzzle.start(), @puzzle.regions, worlds).size >= fewest { return false }
    self = Draft(@difficulty, @next_seed)
    return true
  }

  fewer = Puzzle(@puzzle.answer, @puzzle.clues.keys().filter(clue => clue != cell))
  if fewer is some(puzzle) and can_solve(puzzle, most) { @puzzle = puzzle }
  true
}

// Grows regions from random seeds. Returns none if they leave a gap, or one is a single cell.
fn random_answer(grid: Grid, difficulty: Difficulty, edit rng: Rng) -> Board? {
  var board = Board { grid }
  cells = grid.cells()
  for index, seed in rng.sample(cells, difficulty.regions) { board.paint[seed] = Color.all[index] }
  while board.paint.size < cells.size {
    (cell, color) = try rng.choice(growths(board, difficulty.largest))
    board.paint[cell] = color
  }

  if Color.all.any(color => board.count(color) == 1) { none } else { board }
}

// Each way to add a blank cell to a region that's beside it.
fn growths(board: Board, largest: Int) -> List<(Cell, Color)> {
  var found = List<(Cell, Color)>()
  growing = Color.all.filter(color => board.count(color) < largest)
  for cell, color in board.paint {
    if not growing.has(color) { continue }
    for side in Side.all {
      next = board.neighbor(cell, side) else continue
      if not board.paint.has(next) { found.push((next, color)) }
    }
  }

  found
}
