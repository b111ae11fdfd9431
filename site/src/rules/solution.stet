// When a drawing solves a puzzle.
import ./board {
  Board, Color, Region, grows_from, is_broken, is_fit, painted_cells, painted_count, touches,
  touching_is_mutual,
}
import ./fit { find_fit, fit_lies_within, is_shut_in }
import ./gluing { Side }
import ./grid { Cell, Door }

part proofs/solution

// Both seams are glued, every cell has a color, and every region is whole.
pub spec fn is_solution(board: Board, regions: [Region]) -> Bool {
  board.grid.gluing.is_world()
    and (every cell: Cell {
      if board.grid.has(cell) { board.paint.has(cell) }
    })
    and every region in regions { has_its_size(board, region) and not is_broken(board, region) }
}

pub spec fn has_its_size(board: Board, region: Region) -> Bool {
  board.paint.values().count(color => color == region.color) == region.size
}

// All the paint is on the grid, and in the colors of these regions.
pub spec fn has_no_stray_paint(board: Board, regions: [Region]) -> Bool {
  every cell, color in board.paint {
    board.grid.has(cell) and any region in regions { region.color == color }
  }
}

pub fn solves(board: Board, regions: [Region]) -> Bool {
  claim result == is_solution(board, regions)

  if not board.grid.gluing.is_world() or not is_covered(board) { return false }
  for region in regions {
    if not is_whole(board, region) { return false }
  }

  true
}

pub fn is_covered(board: Board) -> Bool {
  claim result == every cell: Cell {
    if board.grid.has(cell) { board.paint.has(cell) }
  }

  board.grid.cells().all(cell => board.paint.has(cell))
}

// Whether the region has exactly its stated number of cells, in one piece.
pub fn is_whole(board: Board, region: Region) -> Bool {
  claim result == (has_its_size(board, region) and not is_broken(board, region))

  board.count(region.color) == region.size and find_fit(board, region) is not none
}

// Each region has a color of its own, and its home already has that color.
pub spec fn has_homes(board: Board, regions: [Region]) -> Bool {
  regions.all_distinct(region => region.color) and every region in regions {
    board.grid.has(region.home) and board.paint.get(region.home) == region.color
  }
}

// A fence is a border that was drawn, or one that shows where two colors meet. An open edge isn't
// one.
spec fn has_fence(board: Board, color: Color, cell: Cell, side: Side) -> Bool {
  board.grid.has(cell)
    and (board.has_border(Door { cell, side })
      or (board.paint.has(cell)
        and board.neighbor(cell, side) is some(next)
        and not board.is_free_for(next, color)))
}

spec fn keeps_in(board: Board, color: Color, room: [Cell], cell: Cell, side: Side) -> Bool {
  has_fence(board, color, cell, side)
    or (board.neighbor(cell, side) is some(next) and room.has(next))
}

// A room is a way to finish a region that has a fence all the way round it.
spec fn is_room(board: Board, region: Region, room: [Cell]) -> Bool {
  is_fit(board, region, room) and every cell in room {
    every side: Side { keeps_in(board, region.color, room, cell, side) }
  }
}

pub spec fn is_fenced_in(board: Board, region: Region, cell: Cell) -> Bool {
  any room: List<Cell> { is_room(board, region, room) and room.has(cell) }
}

// Whether `filled` is the board with each room colored in, and nothing else changed.
pub spec fn fills_rooms(board: Board, regions: [Region], filled: Board) -> Bool {
  filled.grid == board.grid
    and identical(filled.borders, board.borders)
    and (every cell, color in board.paint { filled.paint.get(cell) == color })
    and (every region in regions {
      every cell: Cell {
        if is_fenced_in(board, region, cell) { filled.paint.get(cell) == region.color }
      }
    })
    and every cell, color in filled.paint {
      board.paint.get(cell) == color
        or any region in regions { region.color == color and is_fenced_in(board, region, cell) }
    }
}

// Colors in each region that has been fenced off at exactly its size, so that a puzzle can be
// solved with borders alone.
pub fn with_rooms_filled(board: Board, regions: [Region]) -> Board {
  claim result.grid == board.grid and identical(result.borders, board.borders)
  claim every cell, color in board.paint { result.paint.get(cell) == color }
  claim if has_homes(board, regions) { fills_rooms(board, regions, result) }

  var paint = board.paint
  for at, region in regions {
    invariant every cell, color in board.paint { paint.get(cell) == color }
    invariant if has_homes(board, regions) {
      fills_rooms(board, regions[..at], Board { ..board, paint })
    }

    room = closed_room(board, region) else continue
    prove every other in regions[..at] {
      every cell in room {
        if has_homes(board, regions) { not is_fenced_in(board, other, cell) }
      }
    } by {
      if has_homes(board, regions) { a_fence_robs_no_region(board, other, region, room) }
    }

    prove if has_homes(board, regions) {
      every cell: Cell { is_fenced_in(board, region, cell) == room.has(cell) }
    } by {
      is_the_only_room(board, region, room)
    }

    fill_blanks(edit paint, room, region.color)
  }

  Board { ..board, paint }
}

fn fill_blanks(edit paint: Map<Cell, Color>, room: [Cell], color: Color) {
  claim every cell: Cell {
    paint.get(cell)
      == if room.has(cell) and not (old paint).has(cell) {
        some(color)
      } else {
        (old paint).get(cell)
      }
  }

  for cell in room {
    if not paint.has(cell) { paint[cell] = color }
  }
}

// The cells that are fenced in with the region's home. It's none if they leak into another color
// or over an open edge, if they leave out some of the region, or if they're the wrong number.
fn closed_room(board: Board, region: Region) -> List<Cell>? {
  spec has_home = board.paint.get(region.home) == region.color
  claim if has_home and result is some(room) { is_room(board, region, room) }
  claim every real: List<Cell> {
    if has_home and is_room(board, region, real) { result is not none }
  }

  var room: List<Cell> = [region.home], visited = 0
  while visited < room.size and room.size <= region.size {
    invariant 0 <= visited <= room.size
    invariant if has_home { is_start_of_room(board, region, room) }
    invariant every at in 0..visited {
      every side: Side { keeps_in(board, region.color, room, room[at], side) }
    }

    cell = room[visited]
    for done, side in Side.all {
      invariant visited < room.size and room[visited] == cell
      invariant if has_home { is_start_of_room(board, region, room) }
      invariant every at in 0..visited {
        every way: Side { keeps_in(board, region.color, room, room[at], way) }
      }

      invariant every way: Side {
        Int(way) >= done or keeps_in(board, region.color, room, cell, way)
      }

      prove every real: List<Cell> {
        if has_home and is_room(board, region, real) {
          keeps_in(board, region.color, real, cell, side)
        }
      }

      if board.has_border(Door { cell, side }) { continue }
      next = try board.neighbor(cell, side)
      if board.is_free_for(next, region.color) {
        if not room.has(next) { room.push(next) }
      } else if not board.paint.has(cell) {
        return none
      }
    }

    visited += 1
  }

  prove every real: List<Cell> {
    if has_home and is_room(board, region, real) {
      room.size == real.size and every cell in real { room.has(cell) }
    }
  } by {
    pigeonhole(room, cell => cell, real)
    fit_lies_within(board, region, room, real)
  }

  is_exact = room.size == region.size and board.cells_of(region.color).all(cell => room.has(cell))
  if is_exact { room } else { none }
}

// The harm that a fence could do is to give away a cell that another region might have needed.
pub proof fn a_fence_robs_no_region(board: Board, fenced: Region, other: Region, fit: [Cell]) {
  require is_fit(board, other, fit)
  require other.color != fenced.color and board.paint.get(other.home) == other.color
  claim every cell in fit { not is_fenced_in(board, fenced, cell) }

  prove every room: List<Cell> {
    if is_room(board, fenced, room) {
      every cell in fit { not room.has(cell) }
    }
  } by {
    stays_outside(board, fenced, room, other, fit, fit.size)
  }
}

pub proof fn filling_stops_at_the_size(
  board: Board,
  regions: [Region],
  filled: Board,
  region: Region,
) {
  require has_homes(board, regions) and fills_rooms(board, regions, filled) and regions.has(region)
  claim painted_count(filled, region.color) <= max(painted_count(board, region.color), region.size)

  spec cells = painted_cells(filled, region.color)
  if every cell in cells { board.paint.get(cell) == region.color } {
    pigeonhole(cells, cell => cell, painted_cells(board, region.color))
    return
  }

  prove every cell in cells {
    board.paint.get(cell) == region.color or is_fenced_in(board, region, cell)
  }

  prove every room: List<Cell> {
    if is_room(board, region, room) { cells.size <= region.size }
  } by {
    is_the_only_room(board, region, room)
    pigeonhole(cells, cell => cell, room)
  }
}
