// The moves that change one world's sketch, and nothing else.
part of game

pub fn Game.sketch(self, world: Gluing) -> Sketch { @sketches.get(world) else Sketch {} }

// The board in that world, with its marks as if they were ink.
pub fn Game.sketched(self, world: Gluing) -> Board {
  claim result.grid == @board.glued(world).grid and identical(result.borders, @board.borders)
  claim keeps_paint(@board, result) and every cell, _ in result.paint { result.grid.has(cell) }
  claim every cell: Cell {
    result.paint.get(cell)
      == (@sketch(world).marks.get(cell)
        else ink_in(@board, @puzzle.regions, world).paint.get(cell))
  }

  ink = ink_in(@board, @puzzle.regions, world)
  prove every cell, _ in ink.paint { ink.grid.has(cell) }
  prove every cell, _ in @sketch(world).marks { not ink.paint.has(cell) } by {
    if @sketches.has(world) {
      suits_any_ink(@sketch(world), @board.glued(world), @puzzle.regions, ink)
    }
  }

  ink.with_paint(@sketch(world).painted())
}

// Pencilling in one world never changes the ink, the rulings or another world's sketch.
pub spec fn only_pencils_in(world: Gluing, before: Game, after: Game) -> Bool {
  identical(after, Game { ..before, sketches: after.sketches }) and every other: Gluing {
    other == world or identical(after.sketches.get(other), before.sketches.get(other))
  }
}

// Does nothing to an inked cell, or if the region's ink and marks already make up its size.
pub fn Game.mark(edit self, world: Gluing, cell: Cell, region: Region) {
  require world.is_world() and @board.grid.has(cell) and @puzzle.regions.has(region)
  spec inked = ink_in(old @board, old @puzzle.regions, world)
  spec before = old @sketch(world)
  claim only_pencils_in(world, old self, self)
  claim every other: Cell {
    other == cell or @sketch(world).marks.get(other) == before.marks.get(other)
  }

  claim if inked.paint.has(cell)
      or painted_count(inked, region.color) + before.count(region.color) >= region.size {
    identical(self, old self)
  } else {
    @sketch(world).marks.get(cell) == region.color
  }

  ink = ink_in(@board, @puzzle.regions, world)
  var sketch = @sketch(world)
  if ink.paint.has(cell) or ink.count(region.color) + sketch.count(region.color) >= region.size {
    return
  }

  prove fills_rooms(@board.glued(world), @puzzle.regions, ink)
  prove suits(sketch, ink, @puzzle.regions) by {
    if @sketches.has(world) {
      suits_any_ink(sketch, @board.glued(world), @puzzle.regions, ink)
    }

    prove every other in @puzzle.regions { painted_count(ink, other.color) <= other.size } by {
      filling_stops_at_the_size(@board.glued(world), @puzzle.regions, ink, other)
    }
  }

  sketch.marks[cell] = region.color
  prove suits(sketch, ink, @puzzle.regions)
  @sketches[world] = sketch
}

pub fn Game.unmark(edit self, world: Gluing, cell: Cell) {
  claim only_pencils_in(world, old self, self) and not @sketch(world).marks.has(cell)
  claim every other: Cell {
    other == cell or @sketch(world).marks.get(other) == (old @sketch(world)).marks.get(other)
  }

  var sketch = @sketch(world)
  if sketch.marks.swap_remove(cell) is none { return }
  if sketch.marks.is_empty() { @clear_sketch(world) } else { @sketches[world] = sketch }
}

pub fn Game.clear_sketch(edit self, world: Gluing) {
  claim only_pencils_in(world, old self, self) and not @sketches.has(world)

  _ = @sketches.swap_remove(world)
}
