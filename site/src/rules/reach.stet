// How far a region can get. The dots show this, and some of the reasons that the page gives rest on
// it.
import ./board {
  Board, Color, Region, grows_from, is_broken, is_fit, painted_cells, painted_count, touches,
}
import ./fit { is_shut_in }
import ./gluing { Side }
import ./grid { Cell }

part proofs/reach

// Whether a walk of no more than `steps` leads from the region's home to the cell. It keeps off the
// other colors, and takes no more than `blanks` blank cells.
spec fn walks_to(board: Board, region: Region, cell: Cell, steps: Int, blanks: Int) -> Bool {
  decreases max(0, steps)

  if blanks < 0 { return false }
  if cell == region.home { return true }
  cost = if board.paint.has(cell) { 0 } else { 1 }
  steps > 0 and board.is_free_for(cell, region.color) and any from: Cell {
    touches(board, from, cell) and walks_to(board, region, from, steps - 1, blanks - cost)
  }
}

spec data Walk { steps: Int }

spec fn is_within(board: Board, region: Region, cell: Cell, blanks: Int) -> Bool {
  any walk: Walk { walks_to(board, region, cell, walk.steps, blanks) }
}

spec fn spare_cells(board: Board, region: Region) -> Int {
  max(0, region.size - painted_count(board, region.color))
}

pub spec fn can_reach(board: Board, region: Region, cell: Cell) -> Bool {
  claim if result and cell != region.home {
    board.grid.has(cell)
      and (board.paint.has(cell) or painted_count(board, region.color) < region.size)
  }

  is_within(board, region, cell, spare_cells(board, region))
}

// The cells that a region can get to from its home, with the cells that it has left to spend.
pub fn reach(board: Board, region: Region) -> List<Cell> {
  claim result.all_distinct(cell => cell)
  claim every cell: Cell { result.has(cell) == can_reach(board, region, cell) }
  claim is_shut_in(board, region.color, result, [])
    or blank_count(board, result) >= spare_cells(board, region)

  var cells: List<Cell> = [region.home]
  add_own_neighbors(edit cells, board, region)
  proof has_all_within(board, region, cells, 0)
  for spent in 0..max(0, region.size - board.count(region.color)) {
    invariant every cell: Cell { cells.has(cell) == is_within(board, region, cell, spent) }
    invariant is_shut_in(board, region.color, cells, []) or blank_count(board, cells) >= spent

    spec before = cells
    proof walks_go_on(board, region, spent)
    add_blank_neighbors(edit cells, board)
    prove are_within(board, region, cells, spent + 1)
    add_own_neighbors(edit cells, board, region)
    proof has_all_within(board, region, cells, spent + 1)
    proof grows_unless_shut_in(board, region, before, cells, spent)
  }

  cells
}

// The cells that a region is boxed in to, if they're too few for it. A broken region that isn't
// boxed in can't join up, and those are the two reasons that the page gives.
pub fn too_small_box(board: Board, region: Region) -> List<Cell>? {
  claim if result is some(box) {
    box.size < region.size
      and box.all_distinct(cell => cell)
      and is_shut_in(board, region.color, box, [])
      and every cell: Cell {
        box.has(cell) == can_reach(board, region, cell)
          and (box.has(cell) or board.paint.get(cell) != region.color)
      }
  }

  claim if result is none and is_broken(board, region) {
    every cells: List<Cell> { not joins_up(board, region, cells) }
  }

  box = reach(board, region)
  if not board.cells_of(region.color).all(cell => box.has(cell)) {
    prove every cells: List<Cell> { not joins_up(board, region, cells) } by {
      if joins_up(board, region, cells) { no_fit_is_out_of_reach(board, region, cells) }
    }

    return none
  }

  if box.size >= region.size {
    prove every cells: List<Cell> {
      if joins_up(board, region, cells) { not is_broken(board, region) }
    } by {
      grows_into_a_fit(board, region, cells, box)
    }

    return none
  }

  proof blanks_and_own_cells(board, region.color, box)
  box
}

fn add_blank_neighbors(edit cells: List<Cell>, board: Board) {
  proved require cells.all_distinct(cell => cell)
  claim cells.all_distinct(cell => cell)
  claim every next: Cell {
    cells.has(next)
      == ((old cells).has(next)
        or (not board.paint.has(next) and any cell in old cells { touches(board, cell, next) }))
  }

  beside = cells.flat_map(cell => neighbors(board, cell))
  prove every cell in cells {
    every next in neighbors(board, cell) { beside.has(next) }
  }

  for at, next in beside {
    invariant every cell: Cell {
      cells.has(cell)
        == ((old cells).has(cell) or (not board.paint.has(cell) and beside[..at].has(cell)))
    }

    if not board.paint.has(next) and not cells.has(next) { cells.push(next) }
  }
}

// Cells that already have the region's color cost it nothing to pass through.
fn add_own_neighbors(edit cells: List<Cell>, board: Board, region: Region) {
  proved require cells.all_distinct(cell => cell)
  claim adds_for_free(board, region, old cells, cells)
  claim every cell in cells { has_own_neighbors(board, region.color, cells, cell) }

  var visited = 0
  while visited < cells.size {
    cell = cells[visited]
    around = neighbors(board, cell)
    for done, next in around {
      invariant adds_for_free(board, region, old cells, cells)
      invariant every at in 0..visited { has_own_neighbors(board, region.color, cells, cells[at]) }
      invariant every seen in around[..done] {
        board.paint.get(seen) != region.color or cells.has(seen)
      }

      if board.paint.get(next) == region.color and not cells.has(next) {
        prove every blanks: Int {
          if is_within(board, region, cell, blanks) { is_within(board, region, next, blanks) }
        } by {
          walks_go_on(board, region, blanks)
        }

        cells.push(next)
      }
    }

    visited += 1
  }
}

fn neighbors(board: Board, cell: Cell) -> List<Cell> {
  claim every next: Cell { result.has(next) == touches(board, cell, next) }

  Side.all.filter_map(side => board.neighbor(cell, side))
}

// These cells join all of the region's into one piece, as a fit does, but they may be too few.
pub spec fn joins_up(board: Board, region: Region, cells: [Cell]) -> Bool {
  grows_from(board, region.home, cells)
    and cells.size <= region.size
    and cells.all_distinct(cell => cell)
    and (every cell: Cell {
      if board.paint.get(cell) == region.color { cells.has(cell) }
    })
    and every cell in cells { board.is_free_for(cell, region.color) }
}

// The harm that `reach` could do is to leave out a cell that the region might really take.
pub proof fn no_fit_is_out_of_reach(board: Board, region: Region, cells: [Cell]) {
  require joins_up(board, region, cells)
  claim every cell in cells { can_reach(board, region, cell) }

  blanks_and_own_cells(board, region.color, cells)
  grows_within(board, region, cells, cells.size, spare_cells(board, region))
}
