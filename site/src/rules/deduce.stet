// Solving without a guess, by steps that a person could take.
import ./answers {
  has_one_answer, has_same_world_and_colors, is_answer, is_fair, leads_to, needs_a_seam, poses,
  the_answer_fits,
}
import ./board { Board, Region, a_fit_stays_a_fit, is_broken, is_fit, keeps_paint, needs, touches }
import ./fit { find_fit, fits_without }
import ./gluing { Gluing, worlds }
import ./grid { Cell }
import ./puzzle { Puzzle }
import ./reach { can_reach, no_fit_is_out_of_reach, reach }
import ./solution { has_homes, is_solution, solves }

part proofs/deduce

// Either the region can't be finished without the cell, or no other region can get to it.
pub type Reason = needed | only_reach

pub data Forced { cell: Cell, region: Region, reason: Reason }

pub spec fn has_true_reason(board: Board, regions: [Region], forced: Forced) -> Bool {
  match forced.reason {
    :needed => needs(board, forced.region, forced.cell)
    :only_reach => every other in regions {
      other == forced.region or not can_reach(board, other, forced.cell)
    }
  }
}

// The cell is blank, and the reason for its color is true in each of these worlds.
pub spec fn is_forced(board: Board, regions: [Region], possible: [Gluing], forced: Forced) -> Bool {
  regions.has(forced.region)
    and board.grid.has(forced.cell)
    and not board.paint.has(forced.cell)
    and (any world in possible { can_reach(board.glued(world), forced.region, forced.cell) })
    and every world in possible { has_true_reason(board.glued(world), regions, forced) }
}

// The harm that a reason could do is to talk the player into a wrong color.
pub proof fn a_forced_color_is_right(puzzle: Puzzle, board: Board, answer: Board, forced: Forced) {
  require is_answer(puzzle, answer) and leads_to(board, answer)
  require puzzle.regions.has(forced.region) and board.grid.has(forced.cell)
  require has_true_reason(board, puzzle.regions, forced)
  claim answer.paint.get(forced.cell) == forced.region.color

  the_answer_fits(puzzle, board, answer, forced.region)
  prove every owner in puzzle.regions {
    if answer.paint.get(forced.cell) == owner.color { can_reach(board, owner, forced.cell) }
  } by {
    the_answer_fits(puzzle, board, answer, owner)
  }
}

pub spec fn breaks_none(board: Board, regions: [Region]) -> Bool {
  every region in regions { not is_broken(board, region) }
}

pub fn broken_region(board: Board, regions: [Region]) -> Region? {
  claim if result is some(region) {
    regions.has(region) and is_broken(board, region)
  } else {
    breaks_none(board, regions)
  }

  // The smallest region is the easiest for a person to check.
  regions.sorted_by(region => region.size).first_where(region => find_fit(board, region) is none)
}

// A blank cell that has the same color whichever of these worlds is the real one.
pub fn forced_cell(
  board: Board,
  regions: [Region],
  possible: [Gluing],
  skipped: [Cell] = [],
) -> Forced? {
  claim if has_homes(board, regions) and result is some(forced) {
    is_forced(board, regions, possible, forced) and not skipped.has(forced.cell)
  }

  boards = possible.map(world => board.glued(world))
  unfinished = regions.filter(region => board.count(region.color) < region.size)
  needed_cell(boards, unfinished, skipped) else lonely_cell(boards, unfinished, skipped)
}

spec fn is_forced_on(boards: [Board], regions: [Region], forced: Forced) -> Bool {
  regions.has(forced.region)
    and boards.first() is some(first)
    and not first.paint.has(forced.cell)
    and (any board in boards { can_reach(board, forced.region, forced.cell) })
    and every board in boards { has_true_reason(board, regions, forced) }
}

fn needed_cell(boards: [Board], regions: [Region], skipped: [Cell]) -> Forced? {
  claim if result is some(forced) {
    is_forced_on(boards, regions, forced) and not skipped.has(forced.cell)
  }

  first = try boards.first()
  for region in regions {
    // A cell that's in every fit is in this one.
    fit = find_fit(first, region) else continue
    proof no_fit_is_out_of_reach(first, region, fit)
    for cell in fit {
      if first.paint.has(cell) or skipped.has(cell) { continue }
      if not boards.any(board => fits_without(board, region, cell)) {
        return Forced { cell, region, reason: :needed }
      }
    }
  }

  none
}

fn lonely_cell(boards: [Board], regions: [Region], skipped: [Cell]) -> Forced? {
  claim if result is some(forced) {
    is_forced_on(boards, regions, forced) and not skipped.has(forced.cell)
  }

  first = try boards.first()
  var takers = Map<Cell, List<Region>>()
  for at, region in regions {
    invariant every cell, candidates in takers {
      not first.paint.has(cell) and every taker in candidates {
        regions.has(taker) and can_reach_on_any(boards, taker, cell)
      }
    }

    invariant every taker in regions[..at] {
      every cell: Cell {
        if can_reach_on_any(boards, taker, cell) and not first.paint.has(cell) {
          takers.get(cell) is some(candidates) and candidates.has(taker)
        }
      }
    }

    for cell in reach_on_any(boards, region) {
      if not first.paint.has(cell) { takers.get_or_insert(cell, []).push(region) }
    }
  }

  for cell, candidates in takers {
    if skipped.has(cell) { continue }
    if candidates is [region] { return Forced { cell, region, reason: :only_reach } }
  }

  none
}

spec fn can_reach_on_any(boards: [Board], region: Region, cell: Cell) -> Bool {
  any board in boards { can_reach(board, region, cell) }
}

fn reach_on_any(boards: [Board], region: Region) -> Set<Cell> {
  claim every cell: Cell { result.has(cell) == can_reach_on_any(boards, region, cell) }

  Set.of(boards.flat_map(board => reach(board, region)))
}

// Why the solver gives up. Clues that are `undecided` may have any number of answers.
pub type Setback = no_seam | no_answer | too_many_worlds | undecided | out_of_time

// Whether the puzzle is fair, and the solver gets from its clues to its answer.
pub fn can_solve(puzzle: Puzzle, max_worlds: Int) -> Bool {
  claim if result { is_fair(puzzle) }

  _ = deduce_answer(puzzle.start(), puzzle.regions, max_worlds, () => false) catch _ {
    return false
  }

  true
}

// Rules out all the worlds that it can before each cell, and fails unless those steps color every
// cell and leave just one world. They're all forced, so clues that they solve have no second
// answer. Nobody can think about many worlds at once, so this also gives up if there are more than
// `max_worlds` when it's time to color a cell.
pub fn deduce_answer(
  start: Board,
  regions: [Region],
  max_worlds: Int,
  is_out_of_time: fn() -> Bool,
) -> Board {
  claim if succeeds and has_homes(start, regions) {
    is_solution(result, regions)
      and result.grid.width == start.grid.width
      and keeps_paint(start, result)
  }

  claim every puzzle: Puzzle {
    if succeeds and poses(start, regions, puzzle) {
      is_fair(puzzle) and has_same_world_and_colors(result, puzzle.answer)
    }
  }

  // The harm that a refusal could do is to tell a setter something untrue.
  claim every puzzle: Puzzle {
    if fails Setback.no_seam and poses(start, regions, puzzle) { not needs_a_seam(puzzle) }
  }

  claim every puzzle: Puzzle {
    if fails Setback.no_answer { not poses(start, regions, puzzle) }
  }

  proof the_clues_lose_none(start, regions)
  if broken_region(start, regions) is none { fail Setback.no_seam }

  var board = start
  proof ruling_out_loses_none(start, regions, board, worlds)
  var possible = unbroken_worlds(board, regions, worlds)
  if possible.size > max_worlds { fail Setback.too_many_worlds }

  // Each look starts from the region that gave the last cell, as those before it have just failed.
  var first = 0
  while forced_cell(board, regions[first..] + regions[..first], possible) is some(forced) {
    invariant keeps_all_answers(start, regions, board, possible)
    invariant if has_homes(start, regions) { keeps_paint(start, board) }

    if is_out_of_time() { fail Setback.out_of_time }
    proof coloring_loses_none(start, regions, board, possible, forced)
    board.paint[forced.cell] = forced.region.color
    first = regions.find(forced.region) else panic("a forced cell is in one of the regions")
    if possible.size > 1 {
      proof ruling_out_loses_none(start, regions, board, possible)
      possible = unbroken_worlds(board, regions, possible)
    }
  }

  if possible.is_empty() { fail Setback.no_answer }
  [world] = possible else fail Setback.undecided
  if not solves(board.glued(world), regions) { fail Setback.undecided }
  proof a_full_board_leaves_one(start, regions, board, world)
  board.glued(world)
}

pub fn unbroken_worlds(board: Board, regions: [Region], possible: [Gluing]) -> List<Gluing> {
  claim every world: Gluing {
    result.has(world) == (possible.has(world) and breaks_none(board.glued(world), regions))
  }

  claim result.size == possible.count(world => breaks_none(board.glued(world), regions))

  possible.filter(world => broken_region(board.glued(world), regions) is none)
}
