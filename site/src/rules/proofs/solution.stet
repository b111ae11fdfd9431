// The lemmas about rooms.
part of solution

// These cells are in one piece, and if the region has a room, they're all in it.
spec fn is_start_of_room(board: Board, region: Region, cells: [Cell]) -> Bool {
  grows_from(board, region.home, cells)
    and cells.all_distinct(cell => cell)
    and (every cell in cells { board.is_free_for(cell, region.color) })
    and every room: List<Cell> {
      if is_room(board, region, room) {
        every cell in cells { room.has(cell) }
      }
    }
}

// To get in, the fit would have to step to a blank cell of the room, and the step back would lead
// out.
proof fn stays_outside(
  board: Board,
  fenced: Region,
  room: [Cell],
  other: Region,
  fit: [Cell],
  count: Int,
) {
  require is_room(board, fenced, room) and is_fit(board, other, fit)
  require other.color != fenced.color and board.paint.get(other.home) == other.color
  require 0 <= count <= fit.size
  claim every at in 0..count { not room.has(fit[at]) }

  if count == 0 { return }
  stays_outside(board, fenced, room, other, fit, count - 1)
  prove every earlier in 0..count - 1 {
    if touches(board, fit[earlier], fit[count - 1]) { not room.has(fit[count - 1]) }
  } by {
    touching_is_mutual(board, fit[earlier], fit[count - 1])
  }
}

proof fn is_the_only_room(board: Board, region: Region, room: List<Cell>) {
  require is_room(board, region, room)
  claim every cell: Cell {
    if is_fenced_in(board, region, cell) { room.has(cell) }
  }

  prove every other: List<Cell> {
    if is_room(board, region, other) {
      every cell in other { room.has(cell) }
    }
  } by {
    fit_lies_within(board, region, room, other)
  }
}
