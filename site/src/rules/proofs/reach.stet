// The lemmas behind reach.stet.
part of reach

spec fn are_within(board: Board, region: Region, cells: [Cell], blanks: Int) -> Bool {
  every cell in cells { is_within(board, region, cell, blanks) }
}

spec fn adds_for_free(board: Board, region: Region, before: [Cell], after: [Cell]) -> Bool {
  after.all_distinct(cell => cell)
    and (every cell in before { after.has(cell) })
    and every blanks: Int {
      if are_within(board, region, before, blanks) { are_within(board, region, after, blanks) }
    }
}

spec fn has_own_neighbors(board: Board, color: Color, cells: [Cell], cell: Cell) -> Bool {
  every next: Cell {
    if touches(board, cell, next) and board.paint.get(next) == color { cells.has(next) }
  }
}

spec fn blank_count(board: Board, cells: [Cell]) -> Int {
  cells.count(cell => not board.paint.has(cell))
}

// A walk to one of a fit's first cells needs only the blanks among those.
proof fn grows_within(board: Board, region: Region, cells: [Cell], count: Int, blanks: Int) {
  require joins_up(board, region, cells)
  require 0 <= count <= cells.size and blank_count(board, cells[..count]) <= blanks
  claim every at in 0..count { is_within(board, region, cells[at], blanks) }
  decreases count

  if count == 0 { return }
  spec fewer = if board.paint.has(cells[count - 1]) { blanks } else { blanks - 1 }
  grows_within(board, region, cells, count - 1, fewer)
  walks_go_on(board, region, fewer)
}

proof fn walk_is_within(board: Board, region: Region, cell: Cell, walk: Walk, blanks: Int) {
  require walks_to(board, region, cell, walk.steps, blanks)
  claim is_within(board, region, cell, blanks)
}

// A walk can take one more step: to its own color for nothing, or to a blank cell for one more.
proof fn walks_go_on(board: Board, region: Region, blanks: Int) {
  claim every cell: Cell {
    if is_within(board, region, cell, blanks) { goes_on_from(board, region, cell, blanks) }
  }

  prove every cell: Cell {
    every walk: Walk {
      if walks_to(board, region, cell, walk.steps, blanks) {
        goes_on_from(board, region, cell, blanks)
      }
    }
  } by {
    walk_goes_on(board, region, cell, walk.steps, blanks)
  }
}

spec fn goes_on_from(board: Board, region: Region, cell: Cell, blanks: Int) -> Bool {
  is_within(board, region, cell, blanks + 1) and every next: Cell {
    if touches(board, cell, next) and board.is_free_for(next, region.color) {
      is_within(board, region, next, if board.paint.has(next) { blanks } else { blanks + 1 })
    }
  }
}

proof fn walk_goes_on(board: Board, region: Region, cell: Cell, steps: Int, blanks: Int) {
  require walks_to(board, region, cell, steps, blanks)
  claim goes_on_from(board, region, cell, blanks)

  spec taken = max(0, steps)
  limits_can_be_raised(board, region, cell, steps, blanks, taken, blanks)
  limits_can_be_raised(board, region, cell, steps, blanks, taken, blanks + 1)
  walk_is_within(board, region, cell, Walk { steps: taken }, blanks + 1)
  prove every next: Cell {
    if touches(board, cell, next) and board.is_free_for(next, region.color) {
      is_within(board, region, next, if board.paint.has(next) { blanks } else { blanks + 1 })
    }
  } by {
    walk_is_within(
      board,
      region,
      next,
      Walk { steps: taken + 1 },
      if board.paint.has(next) { blanks } else { blanks + 1 },
    )
  }
}

proof fn limits_can_be_raised(
  board: Board,
  region: Region,
  cell: Cell,
  steps: Int,
  blanks: Int,
  more_steps: Int,
  more_blanks: Int,
) {
  require walks_to(board, region, cell, steps, blanks)
    and steps <= more_steps
    and blanks <= more_blanks
  claim walks_to(board, region, cell, more_steps, more_blanks)
  decreases max(0, steps)

  if cell == region.home { return }
  spec cost = if board.paint.has(cell) { 0 } else { 1 }
  prove every from: Cell {
    if walks_to(board, region, from, steps - 1, blanks - cost) {
      walks_to(board, region, from, more_steps - 1, more_blanks - cost)
    }
  } by {
    limits_can_be_raised(
      board,
      region,
      from,
      steps - 1,
      blanks - cost,
      more_steps - 1,
      more_blanks - cost,
    )
  }
}

// These cells have the home, each blank that's a step beyond a cheaper walk, and their own
// neighbors.
spec fn covers_walks(board: Board, region: Region, cells: [Cell], blanks: Int) -> Bool {
  cells.has(region.home)
    and (every cell in cells { has_own_neighbors(board, region.color, cells, cell) })
    and every from: Cell {
      every next: Cell {
        if is_within(board, region, from, blanks - 1) and touches(board, from, next) {
          board.paint.has(next) or cells.has(next)
        }
      }
    }
}

proof fn has_all_within(board: Board, region: Region, cells: [Cell], blanks: Int) {
  require covers_walks(board, region, cells, blanks)
  claim every cell: Cell {
    if is_within(board, region, cell, blanks) { cells.has(cell) }
  }

  prove every walk: Walk {
    every cell: Cell {
      if walks_to(board, region, cell, walk.steps, blanks) { cells.has(cell) }
    }
  } by {
    has_all_walks(board, region, cells, walk.steps, blanks)
  }
}

proof fn has_all_walks(board: Board, region: Region, cells: [Cell], steps: Int, blanks: Int) {
  require covers_walks(board, region, cells, blanks)
  claim every cell: Cell {
    if walks_to(board, region, cell, steps, blanks) { cells.has(cell) }
  }

  decreases max(0, steps)

  if steps <= 0 { return }
  has_all_walks(board, region, cells, steps - 1, blanks)
  prove every from: Cell {
    if walks_to(board, region, from, steps - 1, blanks - 1) {
      is_within(board, region, from, blanks - 1)
    }
  }
}

proof fn blanks_and_own_cells(board: Board, color: Color, cells: [Cell]) {
  require cells.all_distinct(cell => cell)
  require every cell: Cell {
    if board.paint.get(cell) == color { cells.has(cell) }
  }

  claim blank_count(board, cells) + painted_count(board, color) <= cells.size

  spec blank = cells.filter(cell => not board.paint.has(cell))
  pigeonhole(blank + painted_cells(board, color), cell => cell, cells)
}

// No walk leads out of cells that are shut in.
proof fn no_way_out(board: Board, region: Region, box: [Cell], blanks: Int) {
  require box.has(region.home) and is_shut_in(board, region.color, box, [])
  claim every cell: Cell {
    if is_within(board, region, cell, blanks) { box.has(cell) }
  }

  decreases max(0, blanks + 1)

  if blanks < 0 { return }
  no_way_out(board, region, box, blanks - 1)
  has_all_within(board, region, box, blanks)
}

// Each cell that a region spends brings another blank within its reach, until it's shut in.
proof fn grows_unless_shut_in(
  board: Board,
  region: Region,
  before: List<Cell>,
  after: List<Cell>,
  spent: Int,
) {
  require before.has(region.home) and before.all_distinct(cell => cell)
  require every cell: Cell { before.has(cell) == is_within(board, region, cell, spent) }
  require every cell: Cell { after.has(cell) == is_within(board, region, cell, spent + 1) }
  claim if is_shut_in(board, region.color, before, []) {
    is_shut_in(board, region.color, after, [])
  } else {
    blank_count(board, after) > blank_count(board, before)
  }

  walks_go_on(board, region, spent)
  if is_shut_in(board, region.color, before, []) {
    no_way_out(board, region, before, spent + 1)
    return
  }

  prove every next in after {
    if not before.has(next) and not board.paint.has(next) {
      blank_count(board, after) > blank_count(board, before)
    }
  } by {
    pigeonhole(
      before.filter(cell => not board.paint.has(cell)) + [next],
      cell => cell,
      after.filter(cell => not board.paint.has(cell)),
    )
  }
}

// With enough cells in reach, a piece that's too small can always take one more.
proof fn grows_into_a_fit(board: Board, region: Region, cells: [Cell], in_reach: List<Cell>) {
  require joins_up(board, region, cells) and in_reach.size >= region.size
  require in_reach.all_distinct(cell => cell)
    and every cell in in_reach { can_reach(board, region, cell) }
  claim not is_broken(board, region)
  decreases region.size - cells.size

  if cells.size == region.size { return }

  if is_shut_in(board, region.color, cells, []) {
    no_way_out(board, region, cells, spare_cells(board, region))
    pigeonhole(in_reach, cell => cell, cells)
  }

  prove every cell in cells {
    every next: Cell {
      if touches(board, cell, next)
          and not cells.has(next)
          and board.is_free_for(next, region.color) {
        not is_broken(board, region)
      }
    }
  } by {
    grows_into_a_fit(board, region, cells + [next], in_reach)
  }
}
