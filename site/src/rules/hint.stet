// The next step from wherever the player has got to.
import ./answers { is_answer, leads_to, the_answer_fits }
import ./board { Board, Region, is_broken, keeps_paint }
import ./deduce { Forced, a_forced_color_is_right, broken_region, forced_cell, is_forced }
import ./game { Game }
import ./gluing { Gluing }
import ./grid { Cell, Door, stepping_back_returns }
import ./solution { is_fenced_in, with_rooms_filled }

pub type Hint =
  | wrong_color(Cell)
  | wrong_border(Door)
  | rule_out(world: Gluing, region: Region)
  | last_world(Gluing)
  | color(forced: Forced, worlds: Int)

// Whether all that the page says of a hint is so, and is worth saying.
spec fn is_true(hint: Hint, game: Game) -> Bool {
  (answer, regions) = (game.puzzle.answer, game.puzzle.regions)
  match hint {
    :wrong_color(cell) =>
      game.board.paint.has(cell) and game.board.paint.get(cell) != answer.paint.get(cell)
    :wrong_border(door) => game.board.borders.has(door) and is_inside_a_region(answer, door)
    :rule_out(world, region) => world != answer.grid.gluing
      and game.is_left(world)
      and regions.has(region)
      and is_broken(game.board.glued(world), region)
    :last_world(last) => last == answer.grid.gluing
      and every world: Gluing { game.is_left(world) == (world == last) }
    :color(forced, count) => answer.paint.get(forced.cell) == forced.region.color
      and any possible: List<Gluing> {
        possible.size == count
          and are_in_question(game, possible)
          and is_forced(game.board, regions, possible, forced)
          and is_news(game, possible, forced)
      }
  }
}

// A hint speaks of the right world alone if that's on the board, and otherwise of all that are
// left.
spec fn are_in_question(game: Game, possible: [Gluing]) -> Bool {
  if game.board.grid.gluing == game.puzzle.world() { return possible == [game.puzzle.world()] }
  possible.size > 1
    and possible.all_distinct(world => world)
    and every world: Gluing { possible.has(world) == game.is_left(world) }
}

// A hint is no help if the player's own fence gives that color in every world that it speaks of.
spec fn is_news(game: Game, possible: [Gluing], forced: Forced) -> Bool {
  any world in possible {
    not is_fenced_in(game.board.glued(world), forced.region, forced.cell)
  }
}

spec fn is_inside_a_region(answer: Board, door: Door) -> Bool {
  answer.grid.has(door.cell)
    and answer.grid.cross(door) is some(arrival)
    and answer.paint.get(door.cell) == answer.paint.get(arrival.cell)
}

// Mistakes come first, since nothing that's deduced from one can be trusted.
pub fn next_hint(game: Game) -> Hint? {
  claim if result is some(hint) { is_true(hint, game) }

  if game.is_solved() { return none }
  if find_mistake(game) is some(mistake) { return mistake }
  proof no_mistake_leads_to_the_answer(game)

  // A player who has found the right world isn't made to rule out all the others.
  gluing = game.board.grid.gluing
  possible: List<Gluing> = if gluing == game.puzzle.world() { [gluing] } else { game.worlds_left() }
  if possible is [last] and last != gluing { return :last_world(last) }

  // The worlds that match the seams on the board come first.
  for world in possible.sorted_by(it => not gluing.can_become(it)) {
    if broken_region(game.board.glued(world), game.puzzle.regions) is some(region) {
      return :rule_out(world, region)
    }
  }

  skipped = colored_in_all(game, possible)
  forced = try forced_cell(game.board, game.puzzle.regions, possible, skipped)
  proof a_forced_color_is_right(
    game.puzzle,
    game.board.glued(game.puzzle.world()),
    game.puzzle.answer,
    forced,
  )
  :color(forced, possible.size)
}

// The cells that the player would see a color on, whichever of these worlds they tried.
fn colored_in_all(game: Game, possible: [Gluing]) -> List<Cell> {
  claim every forced: Forced {
    if game.puzzle.regions.has(forced.region) and game.board.grid.has(forced.cell) {
      result.has(forced.cell) or is_news(game, possible, forced)
    }
  }

  var cells = game.board.grid.cells()
  for world in possible {
    drawing = with_rooms_filled(game.board.glued(world), game.puzzle.regions)
    cells.retain(cell => drawing.paint.has(cell))
  }

  cells
}

spec fn has_no_mistake(game: Game) -> Bool {
  keeps_paint(game.board, game.puzzle.answer)
    and every door in game.board.borders { not is_inside_a_region(game.puzzle.answer, door) }
}

fn find_mistake(game: Game) -> Hint? {
  claim if result is some(hint) { is_true(hint, game) } else { has_no_mistake(game) }

  answer = game.puzzle.answer
  for cell, color in game.board.paint {
    if answer.paint.get(cell) != color { return :wrong_color(cell) }
  }

  for door in game.board.borders {
    if is_wrong_border(answer, door) { return :wrong_border(door) }
  }

  none
}

fn is_wrong_border(answer: Board, door: Door) -> Bool {
  beyond = answer.neighbor(door.cell, door.side) else return false
  answer.paint.get(door.cell) == answer.paint.get(beyond)
}

// The harm that a hint could do is to take away work that was right.
spec fn keeps_right_work(before: Game, after: Game) -> Bool {
  answer = before.puzzle.answer
  (every cell, color in before.board.paint {
    after.board.paint.get(cell) == color or answer.paint.get(cell) != color
  })
    and every door in before.board.borders {
      after.board.borders.has(door) or is_inside_a_region(answer, door)
    }
}

// Whether the game now shows what the page says of the hint.
spec fn is_carried_out(hint: Hint, game: Game) -> Bool {
  match hint {
    :wrong_color(cell) => not game.board.paint.has(cell)
    :wrong_border(door) => game.board.grid.has(door.cell) and not game.board.has_border(door)
    :last_world(world) => game.board.grid.gluing == world
    :rule_out(world, region) => game.board.grid.gluing == world
      and any made in game.rulings { made.world == world and made.region == region }
    :color(forced, _) => game.board.paint.get(forced.cell) == forced.region.color
  }
}

pub fn Hint.apply(self, edit game: Game) {
  claim if is_true(self, old game) { is_carried_out(self, game) }
  claim if is_true(self, old game) { keeps_right_work(old game, game) }

  match self {
    :wrong_color(cell) => game.erase(cell)
    :wrong_border(door) => {
      // A wrong seam can lay this border on a right one, which would be rubbed out with it.
      if game.board.grid.cross(door) is some(behind)
          and game.board.borders.has(behind)
          and not is_wrong_border(game.puzzle.answer, behind) {
        game.glue(game.board.grid.gluing.with_seam(door.side, :open))
      }

      game.set_border(door, false)
    }
    :last_world(world) => game.glue(world)
    :rule_out(world, region) => {
      game.glue(world)
      _ = game.challenge(world, region)
    }
    :color(forced, _) => {
      // The ghosts of a world that's been ruled out would only mislead.
      if game.ruling_against(game.board.grid.gluing) is not none { game.glue(Gluing {}) }
      game.paint(forced.cell, forced.region)
    }
  }
}

// So only a wrong color, or a border inside a region, can rule out the right world.
proof fn no_mistake_leads_to_the_answer(game: Game) {
  require has_no_mistake(game)

  spec board = game.board.glued(game.puzzle.world())
  claim leads_to(board, game.puzzle.answer) and is_answer(game.puzzle, game.puzzle.answer)
  claim every region in game.puzzle.regions { not is_broken(board, region) }
  claim game.is_left(game.puzzle.world())

  prove every door: Door {
    if is_inside_a_region(game.puzzle.answer, door) { not board.has_border(door) }
  } by {
    stepping_back_returns(board.grid, door)
  }

  prove leads_to(board, game.puzzle.answer)
  prove every region in game.puzzle.regions { not is_broken(board, region) } by {
    the_answer_fits(game.puzzle, board, game.puzzle.answer, region)
  }
}
