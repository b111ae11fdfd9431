// The next step from wherever the player has got to.
import ./board { Region }
import ./deduce { Forced, broken_region, forced_cell }
import ./game { Game, Ruling }
import ./gluing { Gluing }
import ./grid { Cell, Door }

pub type Hint =
  | wrong_color(Cell)
  | wrong_border(Door)
  | rule_out(Ruling)
  | last_world(Gluing)
  | color(forced: Forced, worlds: Int)

// Mistakes come first, since nothing that's deduced from one can be trusted.
pub fn next_hint(game: Game) -> Hint? {
  if game.is_solved() { return none }
  if find_mistake(game) is some(mistake) { return mistake }

  // A player who has found the right world isn't made to rule out all the others.
  gluing = game.board.grid.gluing
  possible: List<Gluing> = if gluing == game.puzzle.world() { [gluing] } else { game.worlds_left() }
  if possible is [last] and last != gluing { return :last_world(last) }

  // The worlds that match the seams on the board come first.
  for world in possible.sorted_by(it => not gluing.can_become(it)) {
    if broken_region(game.board.glued(world), game.puzzle.regions) is some(region) {
      return :rule_out(Ruling { world, region })
    }
  }

  :color(try forced_cell(game.board, game.puzzle.regions, possible), possible.size)
}

fn find_mistake(game: Game) -> Hint? {
  answer = game.puzzle.answer
  for cell, color in game.board.paint {
    if answer.paint.get(cell) != color { return :wrong_color(cell) }
  }

  for door in game.board.borders {
    beyond = answer.neighbor(door.cell, door.side) else continue
    if answer.paint.get(door.cell) == answer.paint.get(beyond) { return :wrong_border(door) }
  }

  none
}

pub fn Hint.apply(self, edit game: Game) {
  match self {
    :wrong_color(cell) => game.erase(cell)
    :wrong_border(door) => game.set_border(door, false)
    :last_world(world) => game.glue(world)
    :rule_out(ruling) => {
      game.glue(ruling.world)
      _ = game.challenge(ruling.world, ruling.region)
    }
    :color(forced, _) => {
      // The ghosts of a world that's been ruled out would only mislead.
      if game.reason_against(game.board.grid.gluing) is not none { game.glue(Gluing {}) }
      game.paint(forced.cell, forced.region)
    }
  }
}
