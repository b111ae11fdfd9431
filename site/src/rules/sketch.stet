// The pencil marks of one world, and how they give way to ink.
import ./board { Board, Color, Painted, Region, painted_count }
import ./gluing { Gluing }
import ./grid { Cell }
import ./solution { with_rooms_filled }

pub data Sketch { marks: Map<Cell, Color> = Map() }

pub fn Sketch.count(self, color: Color) -> Int { @marks.values().count(other => other == color) }

pub fn Sketch.cells_of(self, color: Color) -> List<Cell> {
  @marks.filter((_, other) => other == color).keys()
}

pub fn Sketch.painted(self) -> List<Painted> {
  claim every mark: Painted { result.has(mark) == (@marks.get(mark.cell) == mark.color) }

  @marks.map((cell, color) => Painted { cell, color })
}

// What a fence colors in is ink too, and a fence may be closed in one world and not in another.
pub fn ink_in(board: Board, regions: [Region], world: Gluing) -> Board {
  with_rooms_filled(board.glued(world), regions)
}

// The marks are on blank cells, and take no region past its size.
pub spec fn suits(sketch: Sketch, ink: Board, regions: [Region]) -> Bool {
  (every cell, color in sketch.marks {
    ink.grid.has(cell)
      and not ink.paint.has(cell)
      and any region in regions { region.color == color }
  })
    and every region in regions {
      painted_count(ink, region.color) + sketch.count(region.color) <= region.size
    }
}

// Ink wins. The marks under it go, and then all those of each region that would be too large.
pub fn Sketch.under(self, ink: Board, regions: [Region]) -> Sketch {
  uncovered = Sketch { marks: @marks.filter((cell, _) => not ink.paint.has(cell)) }
  var kept = uncovered
  for region in regions {
    if ink.count(region.color) + uncovered.count(region.color) > region.size {
      kept.marks.retain((_, color) => color != region.color)
    }
  }

  kept
}

// What's left of each world's sketch once the board has changed.
pub fn sketches_under(
  sketches: Map<Gluing, Sketch>,
  board: Board,
  regions: [Region],
) -> Map<Gluing, Sketch> {
  var left = Map<Gluing, Sketch>()
  for world, sketch in sketches {
    kept = sketch.under(ink_in(board, regions, world), regions)
    if not kept.marks.is_empty() { left[world] = kept }
  }

  left
}
