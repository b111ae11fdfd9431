// Which colored cells follow from the clues in a world. Nothing here looks at the answer.
import ./answers { solves_clues, the_answer_fits }
import ./board { Board, Painted, Region, is_fit, painted_cells, touches }
import ./fit { find_fit, fits_with, fits_without }
import ./gluing { Gluing }
import ./grid { Cell }
import ./puzzle { Puzzle }

part proofs/follow

// A way to finish the region in that world, given the clues and the known cells, with no borders.
pub spec fn is_way(
  puzzle: Puzzle,
  world: Gluing,
  known: [Painted],
  region: Region,
  cells: [Cell],
) -> Bool {
  is_fit(puzzle.start().glued(world), region, cells)
    and every it in known { cells.has(it.cell) == (it.color == region.color) }
}

pub spec fn breaks_with(puzzle: Puzzle, world: Gluing, known: [Painted], region: Region) -> Bool {
  every cells: List<Cell> { not is_way(puzzle, world, known, region, cells) }
}

// Whether every way to finish the region agrees with the step: it has the cell if the step gives it
// that region's color, and otherwise it doesn't.
spec fn bears_out(
  puzzle: Puzzle,
  world: Gluing,
  known: [Painted],
  region: Region,
  step: Painted,
) -> Bool {
  every cells: List<Cell> {
    if is_way(puzzle, world, known, region, cells) {
      cells.has(step.cell) == (step.color == region.color)
    }
  }
}

// The cell isn't known yet, and either its region can't be finished without it, or no other region
// can be finished with it.
pub spec fn follows(puzzle: Puzzle, world: Gluing, known: [Painted], step: Painted) -> Bool {
  puzzle.answer.grid.has(step.cell)
    and not puzzle.clues.has(step.cell)
    and (every it in known { it.cell != step.cell })
    and ((any own in puzzle.regions {
      own.color == step.color and bears_out(puzzle, world, known, own, step)
    })
      or every other in puzzle.regions {
        other.color == step.color or bears_out(puzzle, world, known, other, step)
      })
}

// Each cell follows from the clues and the cells before it.
pub spec fn is_chain(puzzle: Puzzle, world: Gluing, chain: [Painted]) -> Bool {
  every at in 0..chain.size { follows(puzzle, world, chain[..at], chain[at]) }
}

pub spec fn are_grounds(puzzle: Puzzle, world: Gluing, region: Region, grounds: [Painted]) -> Bool {
  is_chain(puzzle, world, grounds) and breaks_with(puzzle, world, grounds, region)
}

pub spec fn are_on(board: Board, cells: [Painted]) -> Bool {
  every it in cells { board.paint.get(it.cell) == it.color }
}

// None of the cells is a clue, or has two colors.
spec fn can_be_added(puzzle: Puzzle, cells: [Painted]) -> Bool {
  every one in cells {
    not puzzle.clues.has(one.cell)
      and every other in cells { other.cell != one.cell or other == one }
  }
}

// The clues and the known cells, in a world, with no borders.
pub fn clues_with(puzzle: Puzzle, world: Gluing, known: [Painted]) -> Board {
  claim result.grid == puzzle.start().glued(world).grid
  claim every cell: Cell {
    result.paint.has(cell) == (puzzle.clues.has(cell) or any it in known { it.cell == cell })
  }

  claim every region: Region {
    every cells: List<Cell> {
      if can_be_added(puzzle, known) {
        is_fit(result, region, cells) == is_way(puzzle, world, known, region, cells)
      }
    }
  }

  spec start = puzzle.start().glued(world)
  board = puzzle.start().glued(world).with_paint(known)
  prove every from: Cell {
    every to: Cell { touches(board, from, to) == touches(start, from, to) }
  }

  prove if can_be_added(puzzle, known) { are_on(board, known) }
  board
}

fn does_follow(puzzle: Puzzle, world: Gluing, known: [Painted], step: Painted) -> Bool {
  proved require can_be_added(puzzle, known)
  claim result == follows(puzzle, world, known, step)

  board = clues_with(puzzle, world, known)
  if not board.grid.has(step.cell) or board.paint.has(step.cell) { return false }
  puzzle.regions.any(own => own.color == step.color and not fits_without(board, own, step.cell))
    or puzzle.regions.all(
      other => other.color == step.color or not fits_with(board, other, step.cell)
    )
}

pub fn does_break(puzzle: Puzzle, world: Gluing, known: [Painted], region: Region) -> Bool {
  proved require can_be_added(puzzle, known)
  claim result == breaks_with(puzzle, world, known, region)

  find_fit(clues_with(puzzle, world, known), region) is none
}

// All of the colored cells that follow, apart from the clues.
pub fn following(puzzle: Puzzle, world: Gluing, colored: [Painted]) -> List<Painted> {
  claim is_chain(puzzle, world, result) and can_be_added(puzzle, result)
  claim every step in result { colored.has(step) }
  claim every step in colored { not follows(puzzle, world, result, step) }

  var chain = List<Painted>()
  loop {
    invariant is_chain(puzzle, world, chain) and can_be_added(puzzle, chain)

    found = chain.size
    for at, step in colored {
      invariant is_chain(puzzle, world, chain) and can_be_added(puzzle, chain)
      invariant chain.size > found
        or every it in colored[..at] { not follows(puzzle, world, chain, it) }

      if does_follow(puzzle, world, chain, step) { chain.push(step) }
    }

    if chain.size == found { return chain }
  }
}

// A part of the chain that breaks the region, or none if the whole chain doesn't. Each cell is only
// tried once for dropping, so the part may keep one that it doesn't need.
pub fn grounds_in(
  puzzle: Puzzle,
  world: Gluing,
  region: Region,
  chain: [Painted],
) -> List<Painted>? {
  proved require is_chain(puzzle, world, chain) and can_be_added(puzzle, chain)
  claim (result is not none) == breaks_with(puzzle, world, chain, region)
  claim if result is some(grounds) {
    are_grounds(puzzle, world, region, grounds) and every step in grounds { chain.has(step) }
  }

  if not does_break(puzzle, world, chain, region) { return none }
  var grounds: List<Painted> = chain
  for dropped in reverse 0..chain.size {
    // The cells before the dropped one still follow, so only those after it are checked again.
    invariant are_grounds(puzzle, world, region, grounds)

    fewer = grounds[..dropped] + grounds[dropped + 1..]
    if does_break(puzzle, world, fewer, region) and goes_on_from(puzzle, world, fewer, dropped) {
      grounds = fewer
    }
  }

  grounds
}

fn goes_on_from(puzzle: Puzzle, world: Gluing, chain: [Painted], from: Size) -> Bool {
  proved require can_be_added(puzzle, chain)
  claim result == every at in from..chain.size { follows(puzzle, world, chain[..at], chain[at]) }

  for at in from..chain.size {
    if not does_follow(puzzle, world, chain[..at], chain[at]) { return false }
  }

  true
}

// The harm that grounds could do is to rule out a world that has a solution.
pub proof fn grounds_spare_every_solution(
  puzzle: Puzzle,
  answer: Board,
  region: Region,
  grounds: [Painted],
) {
  require solves_clues(puzzle, answer) and puzzle.regions.has(region)
  claim not are_grounds(puzzle, answer.grid.gluing, region, grounds)

  if not is_chain(puzzle, answer.grid.gluing, grounds) { return }
  a_chain_is_right(puzzle, answer, grounds, grounds.size)
  the_answer_is_a_way(puzzle, answer, grounds, region)
}

// Once no more of the colored cells follow, taking them in another order finds no others.
pub proof fn no_order_finds_more(
  puzzle: Puzzle,
  colored: Board,
  all: [Painted],
  chain: [Painted],
  count: Int,
) {
  spec world = colored.grid.gluing

  require are_on(colored, all) and every step in chain { not follows(puzzle, world, all, step) }
  require are_on(colored, chain) and is_chain(puzzle, world, chain) and 0 <= count <= chain.size

  claim every step in chain[..count] { all.has(step) }

  if count == 0 { return }
  no_order_finds_more(puzzle, colored, all, chain, count - 1)
  prove every region: Region {
    every cells: List<Cell> {
      not is_way(puzzle, world, all, region, cells)
        or is_way(puzzle, world, chain[..count - 1], region, cells)
    }
  }
}
