// The pencil marks of one world, and how they give way to ink.
import ./board { Board, Color, Painted, Region, every_count_grows, painted_count }
import ./gluing { Gluing }
import ./grid { Cell }
import ./solution { filling_stops_at_the_size, fills_rooms, has_homes, with_rooms_filled }

pub data Sketch { marks: Map<Cell, Color> = Map() }

pub fn Sketch.count(self, color: Color) -> Int { @marks.values().count(other => other == color) }

pub fn Sketch.cells_of(self, color: Color) -> List<Cell> {
  @marks.filter((_, other) => other == color).keys()
}

pub fn Sketch.painted(self) -> List<Painted> {
  claim every mark: Painted { result.has(mark) == (@marks.get(mark.cell) == mark.color) }

  @marks.map((cell, color) => Painted { cell, color })
}

// What a fence colors in is ink too, and a fence may be closed in one world and not in another.
pub fn ink_in(board: Board, regions: [Region], world: Gluing) -> Board {
  with_rooms_filled(board.glued(world), regions)
}

// The marks are on blank cells, and take no region past its size.
pub spec fn suits(sketch: Sketch, ink: Board, regions: [Region]) -> Bool {
  (every cell, _ in sketch.marks { not ink.paint.has(cell) }) and every region in regions {
    painted_count(ink, region.color) + sketch.count(region.color) <= region.size
  }
}

// The sketch suits the board with its fences colored in.
pub spec fn suits_drawing(sketch: Sketch, board: Board, regions: [Region]) -> Bool {
  any ink: Board {
    fills_rooms(board, regions, ink) and suits(sketch, ink, regions)
  }
}

// There's only one way to color in a board's fences, and the board has no more paint than that.
pub proof fn suits_any_ink(sketch: Sketch, board: Board, regions: [Region], ink: Board) {
  require suits_drawing(sketch, board, regions)
  require fills_rooms(board, regions, ink) or identical(ink, board)
  claim suits(sketch, ink, regions)

  prove every filled: Board {
    if fills_rooms(board, regions, filled) and suits(sketch, filled, regions) {
      suits(sketch, ink, regions)
    }
  } by {
    if fills_rooms(board, regions, filled) { every_count_grows(ink, filled) }
  }
}

// Ink wins. The marks under it go, and then all those of each region that would be too large.
spec fn gives_way(before: Sketch, ink: Board, regions: [Region], after: Sketch) -> Bool {
  every mark: Painted {
    (after.marks.get(mark.cell) == mark.color)
      == (before.marks.get(mark.cell) == mark.color
        and not ink.paint.has(mark.cell)
        and every region in regions { region.color != mark.color or has_room(before, ink, region) })
  }
}

spec fn has_room(sketch: Sketch, ink: Board, region: Region) -> Bool {
  uncovered = sketch.marks.count((cell, color) => color == region.color and not ink.paint.has(cell))
  painted_count(ink, region.color) + uncovered <= region.size
}

pub spec fn gives_way_to_drawing(
  before: Sketch,
  board: Board,
  regions: [Region],
  after: Sketch,
) -> Bool {
  any ink: Board {
    fills_rooms(board, regions, ink) and gives_way(before, ink, regions, after)
  }
}

fn Sketch.under(self, ink: Board, regions: [Region]) -> Sketch {
  proved require every region in regions { painted_count(ink, region.color) <= region.size }
  claim gives_way(self, ink, regions, result) and suits(result, ink, regions)
  claim every cell, color in result.marks { @marks.get(cell) == color }

  uncovered = Sketch { marks: @marks.filter((cell, _) => not ink.paint.has(cell)) }
  prove every region in regions {
    has_room(self, ink, region)
      == (painted_count(ink, region.color) + uncovered.count(region.color) <= region.size)
  }

  var kept = uncovered
  for at, region in regions {
    invariant every color: Color { kept.count(color) <= uncovered.count(color) }
    invariant every done in regions[..at] {
      kept.count(done.color) == 0
        or painted_count(ink, done.color) + uncovered.count(done.color) <= done.size
    }

    if ink.count(region.color) + uncovered.count(region.color) > region.size {
      kept.marks.retain((_, color) => color != region.color)
    }
  }

  kept
}

// What's left of each world's sketch once the board has changed.
pub fn sketches_under(
  sketches: Map<Gluing, Sketch>,
  board: Board,
  regions: [Region],
) -> Map<Gluing, Sketch> {
  proved require has_homes(board, regions)
  proved require every region in regions { painted_count(board, region.color) <= region.size }
  claim every world, sketch in sketches {
    gives_way_to_drawing(sketch, board.glued(world), regions, result.get(world) else Sketch {})
  }

  claim every world, sketch in result { is_left_of(sketches, board, regions, world, sketch) }

  var left = Map<Gluing, Sketch>()
  for world, sketch in sketches {
    invariant every done, before in sketches {
      if _rest.has(done) {
        not left.has(done)
      } else {
        gives_way_to_drawing(before, board.glued(done), regions, left.get(done) else Sketch {})
      }
    }

    ink = ink_in(board, regions, world)
    prove every region in regions { painted_count(ink, region.color) <= region.size } by {
      filling_stops_at_the_size(board.glued(world), regions, ink, region)
    }

    kept = sketch.under(ink, regions)
    prove gives_way_to_drawing(sketch, board.glued(world), regions, kept)
    prove kept.marks.size > 0 or gives_way(sketch, ink, regions, Sketch {})
    if not kept.marks.is_empty() { left[world] = kept }
  }

  left
}

spec fn is_left_of(
  sketches: Map<Gluing, Sketch>,
  board: Board,
  regions: [Region],
  world: Gluing,
  left: Sketch,
) -> Bool {
  left.marks.size > 0
    and suits_drawing(left, board.glued(world), regions)
    and sketches.get(world) is some(sketch)
    and every cell, color in left.marks { sketch.marks.get(cell) == color }
}
