// Which worlds are certainly out, and which are only out by the drawing. Nothing here looks at the
// answer, so the difference can't tell the player whether their drawing is right.
import ./board { a_fit_stays_a_fit, is_broken }
import ./follow { are_grounds, are_on }
import ./game { Game, Ruling }
import ./gluing { Gluing }

// The ruling that's shown against a world. If an old save has several, that's a certain one.
pub fn verdict_on(game: Game, world: Gluing) -> Ruling? {
  claim (result is none) == every ruling in game.rulings { ruling.world != world }
  claim if result is some(verdict) {
    game.rulings.has(verdict)
      and verdict.world == world
      and verdict.is_certain() == is_certainly_out(game, world)
  }

  // The harm that a verdict could do is to put the player off the right world for good.
  claim if result is some(verdict) and verdict.is_certain() { world != game.puzzle.world() }

  game.rulings.first_where(ruling => ruling.world == world and ruling.is_certain())
    else game.rulings.first_where(ruling => ruling.world == world)
}

pub fn is_certainly_out(game: Game, world: Gluing) -> Bool {
  claim result == any ruling in game.rulings { ruling.world == world and ruling.is_certain() }

  game.rulings.any(ruling => ruling.world == world and ruling.is_certain())
}

pub fn rests_on_drawing(game: Game, world: Gluing) -> Bool {
  claim result
    == ((any ruling in game.rulings { ruling.world == world })
      and not is_certainly_out(game, world))

  verdict_on(game, world) is some(verdict) and not verdict.is_certain()
}

// No color or border that the player draws beside its grounds can give the region a way to finish.
pub proof fn a_certain_ruling_holds_whatever_is_drawn(game: Game, ruling: Ruling) {
  require ruling.grounds is some(grounds)
    and are_grounds(game.puzzle, ruling.world, ruling.region, grounds)
    and are_on(game.board, grounds)
  claim is_broken(game.board.glued(ruling.world), ruling.region)

  a_fit_stays_a_fit(game.puzzle.start().glued(ruling.world), game.board.glued(ruling.world))
}
