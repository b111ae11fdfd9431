// Which worlds are certainly out, and which are only out by the drawing. Nothing here looks at the
// answer, so the difference can't tell the player whether their drawing is right.
import ./game { Game, Ruling }
import ./gluing { Gluing }

// The ruling that's shown against a world. If an old save has several, that's a certain one.
pub fn verdict_on(game: Game, world: Gluing) -> Ruling? {
  claim (result is none) == every ruling in game.rulings { ruling.world != world }
  claim if result is some(verdict) {
    game.rulings.has(verdict)
      and verdict.world == world
      and verdict.is_certain() == is_certainly_out(game, world)
  }

  // The harm that a verdict could do is to put the player off the right world for good.
  claim if result is some(verdict) and verdict.is_certain() { world != game.puzzle.world() }

  game.rulings.first_where(ruling => ruling.world == world and ruling.is_certain())
    else game.rulings.first_where(ruling => ruling.world == world)
}

pub fn is_certainly_out(game: Game, world: Gluing) -> Bool {
  claim result == any ruling in game.rulings { ruling.world == world and ruling.is_certain() }

  game.rulings.any(ruling => ruling.world == world and ruling.is_certain())
}

pub fn rests_on_drawing(game: Game, world: Gluing) -> Bool {
  claim result
    == ((any ruling in game.rulings { ruling.world == world })
      and not is_certainly_out(game, world))

  verdict_on(game, world) is some(verdict) and not verdict.is_certain()
}
