// When a drawing solves a puzzle.
import ./board { Board, Region, is_broken, is_fit }
import ./fit { find_fit }
import ./gluing { Side }
import ./grid { Cell, Door }

// Both seams are glued, every cell has a color, and every region is whole.
pub spec fn is_solution(board: Board, regions: [Region]) -> Bool {
  board.grid.gluing.is_world()
    and (every cell: Cell {
      if board.grid.has(cell) { board.paint.has(cell) }
    })
    and every region in regions { has_its_size(board, region) and not is_broken(board, region) }
}

pub spec fn has_its_size(board: Board, region: Region) -> Bool {
  board.paint.values().count(color => color == region.color) == region.size
}

// All the paint is on the grid, and in the colors of these regions.
pub spec fn has_no_stray_paint(board: Board, regions: [Region]) -> Bool {
  every cell, color in board.paint {
    board.grid.has(cell) and any region in regions { region.color == color }
  }
}

pub fn solves(board: Board, regions: [Region]) -> Bool {
  claim result == is_solution(board, regions)

  if not board.grid.gluing.is_world() or not is_covered(board) { return false }
  for region in regions {
    if not is_whole(board, region) { return false }
  }

  true
}

pub fn is_covered(board: Board) -> Bool {
  claim result == every cell: Cell {
    if board.grid.has(cell) { board.paint.has(cell) }
  }

  board.grid.cells().all(cell => board.paint.has(cell))
}

// Whether the region has exactly its stated number of cells, in one piece.
pub fn is_whole(board: Board, region: Region) -> Bool {
  claim result == (has_its_size(board, region) and not is_broken(board, region))

  board.count(region.color) == region.size and find_fit(board, region) is not none
}

// Colors in each region that has been fenced off at exactly its size, so that a puzzle can be
// solved with borders alone.
pub fn with_rooms_filled(board: Board, regions: [Region]) -> Board {
  claim result.grid == board.grid and identical(result.borders, board.borders)
  claim every cell, color in board.paint { result.paint.get(cell) == color }

  var paint = board.paint
  for region in regions {
    room = closed_room(board, region) else continue
    for cell in room {
      if not paint.has(cell) { paint[cell] = region.color }
    }
  }

  Board { ..board, paint }
}

// The cells that are fenced in with the region's home. It's none if they leak into another color
// or over an open edge, if they leave out some of the region, or if they're the wrong number.
fn closed_room(board: Board, region: Region) -> List<Cell>? {
  var room: List<Cell> = [region.home], visited = 0
  while visited < room.size and room.size <= region.size {
    cell = room[visited]
    visited += 1
    for side in Side.all {
      if board.has_border(Door { cell, side }) { continue }
      next = try board.neighbor(cell, side)
      if board.is_free_for(next, region.color) {
        if not room.has(next) { room.push(next) }
      } else if not board.paint.has(cell) {
        return none
      }
    }
  }

  is_exact = room.size == region.size and board.cells_of(region.color).all(cell => room.has(cell))
  if is_exact { room } else { none }
}
