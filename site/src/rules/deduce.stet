// Solving without a guess, by steps that a person could take.
import ./board { Board, Region }
import ./fit { find_fit, fits_without }
import ./gluing { Gluing, worlds }
import ./grid { Cell }
import ./puzzle { Puzzle }
import ./reach { reach }
import ./solution { solves }

// Either the region can't be finished without the cell, or no other region can get to it.
pub type Reason = needed | only_reach

pub data Forced { cell: Cell, region: Region, reason: Reason }

pub fn broken_region(board: Board, regions: [Region]) -> Region? {
  // The smallest region is the easiest for a person to check.
  regions.sorted_by(region => region.size).first_where(region => find_fit(board, region) is none)
}

// A blank cell that has the same color whichever of these worlds is the real one.
pub fn forced_cell(board: Board, regions: [Region], possible: [Gluing]) -> Forced? {
  boards = possible.map(world => board.glued(world))
  unfinished = regions.filter(region => board.count(region.color) < region.size)
  needed_cell(boards, unfinished) else lonely_cell(boards, unfinished)
}

fn needed_cell(boards: [Board], regions: [Region]) -> Forced? {
  first = try boards.first()
  for region in regions {
    // A cell that's in every fit is in this one.
    fit = find_fit(first, region) else continue
    for cell in fit {
      if not first.paint.has(cell) and not boards.any(board => fits_without(board, region, cell)) {
        return Forced { cell, region, reason: :needed }
      }
    }
  }

  none
}

fn lonely_cell(boards: [Board], regions: [Region]) -> Forced? {
  first = try boards.first()
  var takers = Map<Cell, List<Region>>()
  for region in regions {
    for cell in Set.of(boards.flat_map(board => reach(board, region))) {
      if not first.paint.has(cell) { takers.get_or_insert(cell, []).push(region) }
    }
  }

  for cell, candidates in takers {
    if candidates is [region] { return Forced { cell, region, reason: :only_reach } }
  }

  none
}

// How a puzzle goes for someone who rules out all the worlds that they can before each cell.
pub data Course { worlds_at_first_cell: Int, cells_in_doubt: Int }

// Returns none unless those steps color every cell and leave just one world. They're all forced, so
// a puzzle that they solve has no second answer. Nobody can think about many worlds at once, so
// this also gives up if there are more than `max_worlds` when it's time to color a cell.
pub fn solve(puzzle: Puzzle, max_worlds: Int) -> Course? {
  var board = puzzle.start()
  var possible = unbroken_worlds(board, puzzle.regions, worlds)
  if possible.size > max_worlds { return none }

  var course = Course { worlds_at_first_cell: possible.size, cells_in_doubt: 0 }
  while forced_cell(board, puzzle.regions, possible) is some(forced) {
    board.paint[forced.cell] = forced.region.color
    if possible.size > 1 {
      course.cells_in_doubt += 1
      possible = unbroken_worlds(board, puzzle.regions, possible)
    }
  }

  [world] = possible else return none
  if solves(board.glued(world), puzzle.regions) { course } else { none }
}

fn unbroken_worlds(board: Board, regions: [Region], possible: [Gluing]) -> List<Gluing> {
  possible.filter(world => broken_region(board.glued(world), regions) is none)
}
