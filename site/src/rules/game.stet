// A puzzle in play: what's been drawn and sketched, and which worlds have been ruled out.
import ./answers { has_one_answer, has_same_world_and_colors, is_answer }
import ./board {
  Board, Painted, Region, a_fit_stays_a_fit, keeps_paint, painted_cells, every_count_grows,
  is_broken, is_fit, painted_count, touches,
}
import ./fit { find_fit }
import ./follow {
  are_grounds, are_on, does_break, following, grounds_in, grounds_spare_every_solution, is_chain,
  no_order_finds_more,
}
import ./gluing { Gluing, worlds }
import ./grid { Cell, Door }
import ./puzzle { Puzzle }
import ./sketch {
  Sketch, gives_way_to_drawing, ink_in, sketches_under, suits, suits_any_ink, suits_drawing,
}
import ./solution {
  filling_stops_at_the_size, fills_rooms, has_homes, has_no_stray_paint, is_solution, solves,
  with_rooms_filled,
}

part game/ink, game/pencil, game/rulings, proofs/game

pub type Game {
  pub readonly puzzle: Puzzle,
  pub readonly board: Board,
  pub readonly rulings: List<Ruling>,
  pub readonly sketches: Map<Gluing, Sketch>,
}
  // A world stays ruled out only while one of the puzzle's regions can't be finished there, either
  // with cells that follow from the clues or with what's on the board.
  claim every ruling in @rulings { holds(ruling, @puzzle, @board) }
  // The harm that a certain ruling could do is to put the player off the right world for good.
  claim every ruling in @rulings { not ruling.is_certain() or ruling.world != @puzzle.world() }
  // Only a whole world is ruled out. A region that an open edge stops may fit once that's glued.
  claim every ruling in @rulings { ruling.world.is_world() }
  // A clue is never painted over or erased.
  claim every cell, color in @puzzle.clues { @board.paint.get(cell) == color }
  // The board has only the puzzle's cells and colors, and no region is past its size.
  claim @board.grid.width == @puzzle.width() and has_no_stray_paint(@board, @puzzle.regions)
  claim every door in @board.borders { @board.grid.has(door.cell) }
  claim every region in @puzzle.regions { painted_count(@board, region.color) <= region.size }
  // In every world, the marks are on blank cells, and no region's ink and marks pass its size.
  claim every world, sketch in @sketches {
    suits_drawing(sketch, @board.glued(world), @puzzle.regions)
  }
  // Only a whole world has a sketch, with one mark at least, on the puzzle's cells and in its
  // colors.
  claim every world, sketch in @sketches {
    world.is_world()
      and sketch.marks.size > 0
      and has_no_stray_paint(Board { grid: @board.grid, paint: sketch.marks }, @puzzle.regions)
  }

pub fn Game.new(puzzle: Puzzle) -> Game {
  claim identical(result.puzzle, puzzle) and identical(result.board, puzzle.start())
  claim result.rulings.is_empty() and result.sketches.is_empty()

  proof every_count_grows(puzzle.start(), puzzle.answer)
  Game { puzzle, board: puzzle.start(), rulings: [], sketches: Map() }
}

// The board as the player sees it.
pub fn Game.drawing(self) -> Board {
  claim fills_rooms(@board, @puzzle.regions, result)
  claim every region in @puzzle.regions { painted_count(result, region.color) <= region.size }

  drawing = with_rooms_filled(@board, @puzzle.regions)
  prove every region in @puzzle.regions { painted_count(drawing, region.color) <= region.size } by {
    filling_stops_at_the_size(@board, @puzzle.regions, drawing, region)
  }

  drawing
}

pub fn Game.is_solved(self) -> Bool {
  claim result == is_solution(@drawing(), @puzzle.regions)

  // What's folded up after a win is the puzzle's answer, so that has to be what the player drew.
  claim if result and has_one_answer(@puzzle) {
    has_same_world_and_colors(@drawing(), @puzzle.answer)
  }

  drawing = @drawing()
  prove is_answer(@puzzle, drawing) == is_solution(drawing, @puzzle.regions)
  solves(drawing, @puzzle.regions)
}

pub fn Game.glue(edit self, gluing: Gluing) {
  claim identical(self, Game { ..old self, board: @board })
  claim identical(@board, (old @board).glued(gluing))

  @board.grid.gluing = gluing
}
