// The moves that change the ink and borders, which all the worlds share.
part of game

// In every world, a move in ink takes away just the marks that it leaves no room for.
pub spec fn ink_wins(before: Game, after: Game, world: Gluing) -> Bool {
  sketch = before.sketches.get(world) else return not after.sketches.has(world)
  board = after.board.glued(world)
  gives_way_to_drawing(
    sketch,
    board,
    after.puzzle.regions,
    after.sketches.get(world) else Sketch {},
  )
}

spec fn differs_only_at(before: Board, after: Board, cell: Cell) -> Bool {
  after.grid == before.grid and identical(after.borders, before.borders) and every other: Cell {
    other == cell or after.paint.get(other) == before.paint.get(other)
  }
}

// Does nothing to a clue, or if the region already has all of its cells.
pub fn Game.paint(edit self, cell: Cell, region: Region) {
  require @board.grid.has(cell) and @puzzle.regions.has(region)
  claim if @puzzle.clues.has(cell) or painted_count(old @board, region.color) == region.size {
    identical(self, old self)
  } else {
    @board.paint.get(cell) == region.color
  }

  claim differs_only_at(old @board, @board, cell) and keeps_true_rulings(old self, self)
  claim identical(self, old self) or every world: Gluing { ink_wins(old self, self, world) }

  if @puzzle.clues.has(cell) or @board.count(region.color) >= region.size { return }
  if @board.paint.get(cell) == region.color { return }
  @board.paint[cell] = region.color
  give_way_to_ink(edit @rulings, edit @sketches, @board, @puzzle.regions)
}

pub fn Game.erase(edit self, cell: Cell) {
  claim @board.paint.get(cell) == @puzzle.clues.get(cell)
  claim differs_only_at(old @board, @board, cell) and keeps_true_rulings(old self, self)
  claim identical(self, old self) or every world: Gluing { ink_wins(old self, self, world) }

  if @puzzle.clues.has(cell) or not @board.paint.has(cell) { return }
  _ = @board.paint.swap_remove(cell)
  give_way_to_ink(edit @rulings, edit @sketches, @board, @puzzle.regions)
}

pub fn Game.set_border(edit self, door: Door, is_drawn: Bool) {
  require @board.grid.has(door.cell)
  claim @board.has_border(door) == is_drawn

  // A border stays where it's drawn, however the edges are glued later.
  claim every gluing: Gluing { not is_drawn or @board.glued(gluing).has_border(door) }
  claim @board.grid == old @board.grid and identical(@board.paint, old @board.paint)
  claim every other: Door {
    other == door
      or other == @board.grid.cross(door)
      or @board.borders.has(other) == (old @board.borders).has(other)
  }

  claim keeps_true_rulings(old self, self)
  claim identical(self, old self) or every world: Gluing { ink_wins(old self, self, world) }

  if is_drawn {
    // A border that only shows through a seam doesn't count, since it would go with the seam.
    if @board.glued(Gluing {}).has_border(door) { return }
    @board.borders.add(door)
  } else {
    if not @board.has_border(door) { return }
    _ = @board.borders.swap_remove(door)
    if @board.grid.cross(door) is some(arrival) { _ = @board.borders.swap_remove(arrival) }
  }

  give_way_to_ink(edit @rulings, edit @sketches, @board, @puzzle.regions)
}

// The marks are inked all at once, so that their order can't matter to another world's sketch.
pub fn Game.ink_sketch(edit self, world: Gluing) {
  claim not @sketches.has(world) and keeps_true_rulings(old self, self)
  claim @board.grid == old @board.grid and identical(@board.borders, old @board.borders)
  claim every cell: Cell {
    @board.paint.get(cell)
      == ((old @sketch(world)).marks.get(cell) else (old @board).paint.get(cell))
  }

  claim identical(self, old self)
    or every other: Gluing { other == world or ink_wins(old self, self, other) }

  sketch = @sketches.swap_remove(world) else return
  spec before = @board
  proof suits_any_ink(sketch, @board.glued(world), @puzzle.regions, @board.glued(world))
  @board = @board.with_paint(sketch.painted())
  prove every region in @puzzle.regions { painted_count(@board, region.color) <= region.size } by {
    marked = painted_cells(Board { grid: before.grid, paint: sketch.marks }, region.color)
    pigeonhole(
      painted_cells(@board, region.color),
      cell => cell,
      painted_cells(before, region.color) + marked,
    )
  }

  give_way_to_ink(edit @rulings, edit @sketches, @board, @puzzle.regions)
}

// Drops the rulings that the changed board no longer bears out, and the marks that it has no room
// for. This can't be a method, since Game's claims only hold again once it's done.
fn give_way_to_ink(
  edit rulings: List<Ruling>,
  edit sketches: Map<Gluing, Sketch>,
  board: Board,
  regions: [Region],
) {
  proved require has_homes(board, regions)
  proved require every region in regions { painted_count(board, region.color) <= region.size }

  rulings = lasting_rulings(rulings, board)
  sketches = sketches_under(sketches, board, regions)
}

// Works out every sketch afresh from `before`'s, as if all the ink since then had been one move. So
// a mark comes back if the ink that took it hasn't lasted, and goes if there's now no room for it.
pub fn Game.rejudge_marks(edit self, before: Game) {
  require before.puzzle == @puzzle
  claim identical(self, Game { ..old self, sketches: @sketches })
  claim every world: Gluing { ink_wins(before, self, world) }

  @sketches = sketches_under(before.sketches, @board, @puzzle.regions)
}
