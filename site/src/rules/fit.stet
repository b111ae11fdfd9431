// The search for a way to finish a region. It's proved to miss none, so when it finds nothing,
// the region really is broken.
import ./board {
  Board, Color, Region, grows_from, is_broken, is_fit, needs, shuns, touches, touching_is_mutual,
}
import ./gluing { Side }
import ./grid { Cell }

pub fn find_fit(board: Board, region: Region) -> List<Cell>? {
  claim if result is some(cells) { is_fit(board, region, cells) } else { is_broken(board, region) }

  if not board.is_free_for(region.home, region.color) { return none }
  search(board, region, board.cells_of(region.color), [region.home], [])
}

pub fn fits_without(board: Board, region: Region, cell: Cell) -> Bool {
  claim result == not needs(board, region, cell)

  if cell == region.home or not board.is_free_for(region.home, region.color) { return false }
  search(board, region, board.cells_of(region.color), [region.home], [cell]) is not none
}

pub fn fits_with(board: Board, region: Region, cell: Cell) -> Bool {
  claim result == not shuns(board, region, cell)

  if not board.is_free_for(cell, region.color) { return false }
  var given = board
  given.paint[cell] = region.color
  prove every from: Cell {
    every to: Cell { touches(given, from, to) == touches(board, from, to) }
  }

  prove every cells: List<Cell> {
    is_fit(given, region, cells) == (is_fit(board, region, cells) and cells.has(cell))
  }

  find_fit(given, region) is not none
}

// Looks for a fit that has all of `grown` and none of `barred`. It picks a cell beside those that
// it has, and tries first with that cell and then without it.
fn search(
  board: Board,
  region: Region,
  painted: [Cell],
  grown: [Cell],
  barred: [Cell],
) -> List<Cell>? {
  proved require painted.all_distinct(cell => cell) and grown.all_distinct(cell => cell)
  proved require every cell: Cell { painted.has(cell) == (board.paint.get(cell) == region.color) }
  proved require grows_from(board, region.home, grown)
  proved require every cell in grown {
    board.is_free_for(cell, region.color) and not barred.has(cell)
  }

  claim if result is some(cells) {
    is_fit(board, region, cells) and agrees(cells, grown, barred)
  }

  claim if result is none { is_dead_end(board, region, grown, barred) }

  stranded = painted.filter(cell => not grown.has(cell))
  if grown.size + stranded.size > region.size {
    proof too_many_cells(board, region, grown, barred, stranded)
    return none
  }

  if grown.size == region.size { return copy grown }

  // With no blank cell to spare, only a stranded one can come next. Most dead ends are like this.
  if grown.size + stranded.size == region.size
      and not stranded.any(cell => is_beside(board, cell, grown)) {
    proof nothing_to_spare(board, region, grown, barred, stranded)
    return none
  }

  next = next_cell(board, region.color, grown, barred) else {
    proof too_little_room(board, region, grown, barred)
    return none
  }

  if search(board, region, painted, grown + [next], barred) is some(cells) { return cells }

  // No fit leaves out a cell of its own color. Trying to would take ages on a large region.
  if board.paint.has(next) { return none }
  search(board, region, painted, grown, barred + [next])
}

fn next_cell(board: Board, color: Color, grown: [Cell], barred: [Cell]) -> Cell? {
  claim if result is some(next) {
    can_add(board, color, grown, barred, next) and any cell in grown { touches(board, cell, next) }
  } else {
    is_shut_in(board, color, grown, barred)
  }

  for cell in grown {
    for side in Side.all {
      if board.neighbor(cell, side) is some(next) and can_add(board, color, grown, barred, next) {
        return next
      }
    }
  }

  none
}

fn is_beside(board: Board, cell: Cell, others: [Cell]) -> Bool {
  claim result == any other in others { touches(board, cell, other) }

  Side.all.any(side => board.neighbor(cell, side) is some(next) and others.has(next))
}

fn can_add(board: Board, color: Color, grown: [Cell], barred: [Cell], cell: Cell) -> Bool {
  not grown.has(cell) and not barred.has(cell) and board.is_free_for(cell, color)
}

spec fn agrees(cells: [Cell], grown: [Cell], barred: [Cell]) -> Bool {
  (every cell in grown { cells.has(cell) }) and every cell in barred { not cells.has(cell) }
}

spec fn is_dead_end(board: Board, region: Region, grown: [Cell], barred: [Cell]) -> Bool {
  every cells: List<Cell> {
    not (is_fit(board, region, cells) and agrees(cells, grown, barred))
  }
}

// No step leads from the grown cells to another that the color could take.
pub spec fn is_shut_in(board: Board, color: Color, grown: [Cell], barred: [Cell]) -> Bool {
  every cell in grown {
    every next: Cell {
      not (touches(board, cell, next) and can_add(board, color, grown, barred, next))
    }
  }
}

// A fit would need all the grown cells and all the stranded ones, which is more than its size.
proof fn too_many_cells(
  board: Board,
  region: Region,
  grown: [Cell],
  barred: [Cell],
  stranded: [Cell],
) {
  require (grown + stranded).all_distinct(cell => cell) and grown.size + stranded.size > region.size
  require every cell in stranded { board.paint.get(cell) == region.color }
  claim is_dead_end(board, region, grown, barred)

  prove every cells: List<Cell> {
    if is_fit(board, region, cells) and agrees(cells, grown, barred) { cells.size > region.size }
  } by {
    pigeonhole(grown + stranded, cell => cell, cells)
  }
}

// A fit would be just the grown cells and the stranded ones, and no step joins those.
proof fn nothing_to_spare(
  board: Board,
  region: Region,
  grown: [Cell],
  barred: [Cell],
  stranded: [Cell],
) {
  require (grown + stranded).all_distinct(cell => cell)
    and grown.size + stranded.size == region.size
  require grown.has(region.home) and grown.size < region.size
  require every cell in stranded {
    board.paint.get(cell) == region.color
      and every other in grown { not touches(board, cell, other) }
  }

  claim is_dead_end(board, region, grown, barred)

  spec outside = board.grid.cells().filter(cell => not (grown + stranded).has(cell))
  prove every cell in grown {
    every next in stranded { not touches(board, cell, next) }
  } by {
    if touches(board, cell, next) { touching_is_mutual(board, cell, next) }
  }

  too_little_room(board, region, grown, outside)
  prove every cells: List<Cell> {
    every extra in outside {
      not (is_fit(board, region, cells) and agrees(cells, grown, barred) and cells.has(extra))
    }
  } by {
    if is_fit(board, region, cells) and agrees(cells, grown, barred) and cells.has(extra) {
      pigeonhole(grown + stranded + [extra], cell => cell, cells)
    }
  }
}

// A fit would have to lie within the grown cells, and there are too few of those.
proof fn too_little_room(board: Board, region: Region, grown: [Cell], barred: [Cell]) {
  require grown.has(region.home) and grown.size < region.size
  require is_shut_in(board, region.color, grown, barred)
  claim is_dead_end(board, region, grown, barred)

  prove every cells: List<Cell> {
    if is_fit(board, region, cells) and agrees(cells, grown, barred) { cells.size <= grown.size }
  } by {
    stays_inside(board, region, grown, barred, cells, cells.size)
    pigeonhole(cells, cell => cell, grown)
  }
}

pub proof fn fit_lies_within(board: Board, region: Region, pen: [Cell], cells: [Cell]) {
  require is_fit(board, region, cells)
  require pen.has(region.home) and is_shut_in(board, region.color, pen, [])
  claim cells.size <= pen.size and every cell in cells { pen.has(cell) }

  stays_inside(board, region, pen, [], cells, cells.size)
  pigeonhole(cells, cell => cell, pen)
}

// A fit starts at home and grows a cell at a time, so it can't get out of cells that are shut in.
proof fn stays_inside(
  board: Board,
  region: Region,
  grown: [Cell],
  barred: [Cell],
  cells: [Cell],
  count: Int,
) {
  require is_fit(board, region, cells) and every cell in barred { not cells.has(cell) }
  require grown.has(region.home) and is_shut_in(board, region.color, grown, barred)
  require 0 <= count <= cells.size
  claim every at in 0..count { grown.has(cells[at]) }

  if count > 0 { stays_inside(board, region, grown, barred, cells, count - 1) }
}
