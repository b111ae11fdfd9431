// The game that's on the table.
import ../rules/game { Game }
import ../rules/gluing { Gluing, Side }
import ../rules/levels { levels }

pub var game = Game(levels[0].puzzle)

// The first of two edges that are being glued.
pub var picked_edge: Side? = none

pub live drawing = @game.drawing()
pub live grid = @game.board.grid
pub live gluing = @grid.gluing

pub fn glue(chosen: Gluing) {
  @picked_edge = none
  @game.glue(chosen)
}

pub fn pick_edge(side: Side) {
  if not @gluing.is_unglued() {
    // One seam is glued already, so this edge has only one partner left.
    glue(@gluing.with_seam(side, :plain))
  } else if @picked_edge is some(first) {
    if first == side { @picked_edge = none } else { glue(@gluing.joining(first, side)) }
  } else {
    @picked_edge = side
  }
}
