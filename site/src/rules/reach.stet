// How far a region can get. The dots show this, and some of the reasons that the page gives rest on
// it.
import ./board { Board, Color, Region, grows_from, painted_cells, painted_count, touches }
import ./gluing { Side }
import ./grid { Cell }

part proofs/reach

// Whether a walk of no more than `steps` leads from the region's home to the cell. It keeps off the
// other colors, and takes no more than `blanks` blank cells.
spec fn walks_to(board: Board, region: Region, cell: Cell, steps: Int, blanks: Int) -> Bool {
  decreases max(0, steps)

  if blanks < 0 { return false }
  if cell == region.home { return true }
  cost = if board.paint.has(cell) { 0 } else { 1 }
  steps > 0 and board.is_free_for(cell, region.color) and any from: Cell {
    touches(board, from, cell) and walks_to(board, region, from, steps - 1, blanks - cost)
  }
}

spec data Walk { steps: Int }

spec fn is_within(board: Board, region: Region, cell: Cell, blanks: Int) -> Bool {
  any walk: Walk { walks_to(board, region, cell, walk.steps, blanks) }
}

spec fn spare_cells(board: Board, region: Region) -> Int {
  max(0, region.size - painted_count(board, region.color))
}

pub spec fn can_reach(board: Board, region: Region, cell: Cell) -> Bool {
  is_within(board, region, cell, spare_cells(board, region))
}

// The cells that a region can get to from its home, with the cells that it has left to spend.
pub fn reach(board: Board, region: Region) -> List<Cell> {
  claim result.all_distinct(cell => cell)
  claim every cell: Cell { result.has(cell) == can_reach(board, region, cell) }

  var cells: List<Cell> = [region.home]
  proof walk_is_within(board, region, region.home, Walk { steps: 0 }, 0)
  add_own_neighbors(edit cells, board, region)
  proof has_all_within(board, region, cells, 0)
  for spent in 0..max(0, region.size - board.count(region.color)) {
    invariant cells.has(region.home) and cells.all_distinct(cell => cell)
    invariant every cell: Cell { cells.has(cell) == is_within(board, region, cell, spent) }

    proof walks_go_on(board, region, spent)
    add_blank_neighbors(edit cells, board)
    prove are_within(board, region, cells, spent + 1)
    add_own_neighbors(edit cells, board, region)
    prove are_within(board, region, cells, spent + 1)
    proof has_all_within(board, region, cells, spent + 1)
  }

  cells
}

fn add_blank_neighbors(edit cells: List<Cell>, board: Board) {
  proved require cells.all_distinct(cell => cell)
  claim cells.all_distinct(cell => cell)
  claim every next: Cell {
    cells.has(next)
      == ((old cells).has(next)
        or (not board.paint.has(next) and any cell in old cells { touches(board, cell, next) }))
  }

  beside = cells.flat_map(cell => neighbors(board, cell))
  prove every cell in cells {
    every next in neighbors(board, cell) { beside.has(next) }
  }

  prove every cell in cells {
    every next: Cell {
      if touches(board, cell, next) { neighbors(board, cell).has(next) and beside.has(next) }
    }
  }

  prove every next in beside {
    any cell in cells { touches(board, cell, next) }
  }

  for at, next in beside {
    invariant every cell: Cell {
      cells.has(cell)
        == ((old cells).has(cell) or (not board.paint.has(cell) and beside[..at].has(cell)))
    }

    if not board.paint.has(next) and not cells.has(next) { cells.push(next) }
  }
}

// Cells that already have the region's color cost it nothing to pass through.
fn add_own_neighbors(edit cells: List<Cell>, board: Board, region: Region) {
  proved require cells.all_distinct(cell => cell)
  claim adds_for_free(board, region, old cells, cells)
  claim every cell in cells { has_own_neighbors(board, region.color, cells, cell) }

  var visited = 0
  while visited < cells.size {
    invariant 0 <= visited <= cells.size and adds_for_free(board, region, old cells, cells)
    invariant every at in 0..visited { has_own_neighbors(board, region.color, cells, cells[at]) }

    cell = cells[visited]
    around = neighbors(board, cell)
    for done, next in around {
      invariant visited < cells.size and cells[visited] == cell
      invariant adds_for_free(board, region, old cells, cells)
      invariant every at in 0..visited { has_own_neighbors(board, region.color, cells, cells[at]) }
      invariant every seen in around[..done] {
        board.paint.get(seen) != region.color or cells.has(seen)
      }

      if board.paint.get(next) == region.color and not cells.has(next) {
        prove every blanks: Int {
          if is_within(board, region, cell, blanks) { is_within(board, region, next, blanks) }
        } by {
          walks_go_on(board, region, blanks)
        }

        cells.push(next)
      }
    }

    visited += 1
  }
}

fn neighbors(board: Board, cell: Cell) -> List<Cell> {
  claim every next: Cell { result.has(next) == touches(board, cell, next) }

  Side.all.filter_map(side => board.neighbor(cell, side))
}

// These cells join all of the region's into one piece, as a fit does, but they may be too few.
pub spec fn joins_up(board: Board, region: Region, cells: [Cell]) -> Bool {
  grows_from(board, region.home, cells)
    and cells.size <= region.size
    and cells.all_distinct(cell => cell)
    and (every cell: Cell {
      if board.paint.get(cell) == region.color { cells.has(cell) }
    })
    and every cell in cells { board.is_free_for(cell, region.color) }
}

// The harm that `reach` could do is to leave out a cell that the region might really take.
pub proof fn no_fit_is_out_of_reach(board: Board, region: Region, cells: [Cell]) {
  require joins_up(board, region, cells)
  claim every cell in cells { can_reach(board, region, cell) }

  spec blank = cells.filter(cell => not board.paint.has(cell))
  pigeonhole(blank + painted_cells(board, region.color), cell => cell, cells)
  grows_within(board, region, cells, cells.size, spare_cells(board, region))
}
