// Which colored cells follow from the clues in a world. Nothing here looks at the answer.
import ./board { Board, Painted, Region, is_broken, needs, shuns }
import ./fit { find_fit, fits_with, fits_without }
import ./gluing { Gluing }
import ./puzzle { Puzzle }

// The clues and these cells, in a world, with no borders.
pub fn clues_with(puzzle: Puzzle, world: Gluing, cells: [Painted]) -> Board {
  puzzle.start().glued(world).with_paint(cells)
}

// The cell isn't known yet, and either its region can't be finished without it, or no other region
// can be finished with it.
pub spec fn follows(known: Board, regions: [Region], step: Painted) -> Bool {
  known.grid.has(step.cell)
    and not known.paint.has(step.cell)
    and ((any own in regions { own.color == step.color and needs(known, own, step.cell) })
      or every other in regions { other.color == step.color or shuns(known, other, step.cell) })
}

// Each cell follows from the clues and the cells before it.
pub spec fn is_chain(puzzle: Puzzle, world: Gluing, chain: [Painted]) -> Bool {
  every at in 0..chain.size {
    follows(clues_with(puzzle, world, chain[..at]), puzzle.regions, chain[at])
  }
}

// The grounds follow from the clues, and the region breaks with them.
pub spec fn are_grounds(puzzle: Puzzle, world: Gluing, region: Region, grounds: [Painted]) -> Bool {
  is_chain(puzzle, world, grounds) and is_broken(clues_with(puzzle, world, grounds), region)
}

fn does_follow(known: Board, regions: [Region], step: Painted) -> Bool {
  claim result == follows(known, regions, step)

  if not known.grid.has(step.cell) or known.paint.has(step.cell) { return false }
  regions.any(own => own.color == step.color and not fits_without(known, own, step.cell))
    or regions.all(other => other.color == step.color or not fits_with(known, other, step.cell))
}

// All of the colored cells that follow, apart from the clues.
pub fn following(puzzle: Puzzle, world: Gluing, colored: [Painted]) -> List<Painted> {
  claim is_chain(puzzle, world, result) and every step in result { colored.has(step) }
  claim every step in colored {
    not follows(clues_with(puzzle, world, result), puzzle.regions, step)
  }

  var chain = List<Painted>()
  loop {
    found = chain.size
    for step in colored {
      if does_follow(clues_with(puzzle, world, chain), puzzle.regions, step) { chain.push(step) }
    }

    if chain.size == found { return chain }
  }
}

// The part of a chain that it takes to break the region, or none if the whole chain doesn't.
pub fn grounds_in(
  puzzle: Puzzle,
  world: Gluing,
  region: Region,
  chain: [Painted],
) -> List<Painted>? {
  proved require is_chain(puzzle, world, chain)
  claim (result is not none) == is_broken(clues_with(puzzle, world, chain), region)
  claim if result is some(grounds) {
    are_grounds(puzzle, world, region, grounds) and every step in grounds { chain.has(step) }
  }

  if find_fit(clues_with(puzzle, world, chain), region) is not none { return none }
  var grounds: List<Painted> = chain
  for dropped in reverse 0..chain.size {
    fewer = grounds[..dropped] + grounds[dropped + 1..]
    if find_fit(clues_with(puzzle, world, fewer), region) is none
        and goes_on_from(puzzle, world, fewer, dropped) {
      grounds = fewer
    }
  }

  grounds
}

fn goes_on_from(puzzle: Puzzle, world: Gluing, chain: [Painted], from: Size) -> Bool {
  claim result == every at in from..chain.size {
    follows(clues_with(puzzle, world, chain[..at]), puzzle.regions, chain[at])
  }

  for at in from..chain.size {
    known = clues_with(puzzle, world, chain[..at])
    if not does_follow(known, puzzle.regions, chain[at]) { return false }
  }

  true
}
