// Which rulings are certain, and which rest on the drawing. Nothing here looks at the answer, so
// the difference can't tell the player whether their drawing is right.
import ./answers { the_answer_fits }
import ./board { Region, is_broken, is_fit, touches }
import ./fit { find_fit }
import ./game { Game, Ruling }
import ./gluing { Gluing }
import ./grid { Cell }
import ./puzzle { Puzzle }

// What's shown of a world that has been ruled out.
pub data Verdict { region: Region, is_certain: Bool }

// The region breaks in that world with the clues alone.
pub spec fn is_certain(puzzle: Puzzle, ruling: Ruling) -> Bool {
  is_broken(puzzle.start().glued(ruling.world), ruling.region)
}

// If a world has several rulings against it, a certain one is shown.
pub fn verdict_on(game: Game, world: Gluing) -> Verdict? {
  claim (result is none) == every ruling in game.rulings { ruling.world != world }
  claim if result is some(verdict) {
    game.rulings.has(Ruling { world, region: verdict.region })
      and verdict.is_certain == is_certain(game.puzzle, Ruling { world, region: verdict.region })
      and every ruling in game.rulings {
        verdict.is_certain or ruling.world != world or not is_certain(game.puzzle, ruling)
      }
  }

  // The harm that a verdict could do is to put the player off the right world for good.
  claim if result is some(verdict) and verdict.is_certain { world != game.puzzle.world() }

  first = try game.reason_against(world)
  clues_alone = game.puzzle.start().glued(world)
  for ruling in game.rulings {
    if ruling.world == world and find_fit(clues_alone, ruling.region) is none {
      proof no_certain_ruling_is_against_the_answer(game.puzzle, ruling)
      return Verdict { region: ruling.region, is_certain: true }
    }
  }

  Verdict { region: first, is_certain: false }
}

pub spec fn is_certainly_out(game: Game, world: Gluing) -> Bool {
  any ruling in game.rulings { ruling.world == world and is_certain(game.puzzle, ruling) }
}

pub fn rests_on_drawing(game: Game, world: Gluing) -> Bool {
  claim result
    == ((any ruling in game.rulings { ruling.world == world })
      and not is_certainly_out(game, world))

  verdict_on(game, world) is some(verdict) and not verdict.is_certain
}

// No color or border that the player draws can give the region a way to finish.
pub proof fn a_certain_ruling_holds_whatever_is_drawn(game: Game, ruling: Ruling) {
  require is_certain(game.puzzle, ruling)
  claim is_broken(game.board.glued(ruling.world), ruling.region)

  spec drawn = game.board.glued(ruling.world)
  spec clues_alone = game.puzzle.start().glued(ruling.world)
  prove every cells: List<Cell> {
    if is_fit(drawn, ruling.region, cells) { is_fit(clues_alone, ruling.region, cells) }
  }
}

proof fn no_certain_ruling_is_against_the_answer(puzzle: Puzzle, ruling: Ruling) {
  require puzzle.regions.has(ruling.region) and is_certain(puzzle, ruling)
  claim ruling.world != puzzle.world()

  the_answer_fits(puzzle, puzzle.start().glued(puzzle.world()), puzzle.answer, ruling.region)
}
