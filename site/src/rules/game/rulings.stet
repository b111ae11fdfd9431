// Ruling worlds out: what a ruling is, how one is made, and how long it lasts. No code here looks
// at the answer, so a ruling can't tell the player whether their drawing is right.
part of game

// What it takes to break the region that a ruling names.
pub type Basis =
  // The clues, and these cells that follow from them. There are none if the clues are enough.
  | certain(grounds: List<Painted>)
  // The player's ink and borders, which may be wrong.
  | by_drawing

pub data Ruling { world: Gluing, region: Region, basis: Basis }

pub fn Ruling.is_certain(self) -> Bool { @basis is :certain(_) }

// The cells that get diamonds.
pub fn Ruling.grounds(self) -> List<Painted> {
  match @basis {
    :certain(grounds) => grounds
    :by_drawing => []
  }
}

spec fn holds(ruling: Ruling, puzzle: Puzzle, board: Board) -> Bool {
  puzzle.regions.has(ruling.region) and match ruling.basis {
    :certain(grounds) => are_grounds(puzzle, ruling.world, ruling.region, grounds)
    :by_drawing => is_broken(board.glued(ruling.world), ruling.region)
  }
}

spec fn has_certain(rulings: [Ruling], world: Gluing) -> Bool {
  any ruling in rulings { ruling.world == world and ruling.is_certain() }
}

// The ruling that's shown against a world. If an old save has several, that's a certain one.
pub fn Game.ruling_against(self, world: Gluing) -> Ruling? {
  claim (result is none) == every ruling in @rulings { ruling.world != world }
  claim if result is some(shown) {
    @rulings.has(shown)
      and shown.world == world
      and holds(shown, @puzzle, @board)
      and shown.is_certain() == @is_certainly_out(world)
  }

  // The harm that showing it could do is to put the player off the right world for good.
  claim if result is some(shown) and shown.is_certain() { world != @puzzle.world() }

  @rulings.first_where(ruling => ruling.world == world and ruling.is_certain())
    else @rulings.first_where(ruling => ruling.world == world)
}

pub fn Game.is_certainly_out(self, world: Gluing) -> Bool {
  claim result == has_certain(@rulings, world)

  @rulings.any(ruling => ruling.world == world and ruling.is_certain())
}

pub fn Game.is_out_by_drawing(self, world: Gluing) -> Bool {
  claim result
    == ((any ruling in @rulings { ruling.world == world }) and not @is_certainly_out(world))

  @ruling_against(world) is some(ruling) and not ruling.is_certain()
}

pub spec fn Game.is_left(self, world: Gluing) -> Bool {
  world.is_world() and every ruling in @rulings { ruling.world != world }
}

pub fn Game.worlds_left(self) -> List<Gluing> {
  claim result.all_distinct(world => world)
  claim every world: Gluing { result.has(world) == @is_left(world) }

  worlds.filter(world => @ruling_against(world) is none)
}

// What comes of naming a region against a world.
pub type Outcome =
  | certain
  | by_drawing
  // It takes the marks to break the region. These are the colored cells that don't follow.
  | unproved(List<Cell>)
  | fits(List<Cell>)

// Some of the colored cells follow, in some order, and the region breaks with them.
spec fn is_proved(puzzle: Puzzle, colored: Board, region: Region) -> Bool {
  any grounds: List<Painted> {
    are_on(colored, grounds) and are_grounds(puzzle, colored.grid.gluing, region, grounds)
  }
}

// The cell is colored, and isn't a clue, and no order of the colored cells makes it follow.
spec fn is_unproved(puzzle: Puzzle, colored: Board, cell: Cell) -> Bool {
  colored.paint.has(cell) and not puzzle.clues.has(cell) and every chain: List<Painted> {
    if are_on(colored, chain) and is_chain(puzzle, colored.grid.gluing, chain) {
      every step in chain { step.cell != cell }
    }
  }
}

// Whether this is the first of the four outcomes that applies.
spec fn is_outcome(
  puzzle: Puzzle,
  inked: Board,
  sketched: Board,
  region: Region,
  outcome: Outcome,
) -> Bool {
  (outcome == :certain) == is_proved(puzzle, sketched, region) and match outcome {
    :certain => true
    :by_drawing => is_broken(inked, region)
    :unproved(cells) => not is_broken(inked, region)
      and is_broken(sketched, region)
      and every cell: Cell { cells.has(cell) == is_unproved(puzzle, sketched, cell) }
    :fits(cells) => not is_broken(inked, region) and is_fit(sketched, region, cells)
  }
}

// Whether `after` has the ruling in place of any others against its world, and the rest as before.
spec fn puts_in_place(ruling: Ruling, before: [Ruling], after: [Ruling]) -> Bool {
  every other: Ruling {
    after.has(other)
      == if other.world == ruling.world { other == ruling } else { before.has(other) }
  }
}

// Rules the world out if the region breaks there with the cells that follow, or else with the ink
// and borders. A world that's out by the drawing only takes a certain ruling, in place of the old.
pub fn Game.challenge(edit self, world: Gluing, region: Region) -> Outcome {
  require world.is_world() and @puzzle.regions.has(region)
  claim identical(self, Game { ..old self, rulings: @rulings })
  claim is_outcome(@puzzle, @board.glued(world), (old self).sketched(world), region, result)
  claim if result == :certain and not has_certain(old @rulings, world) {
    any made in @rulings {
      made.world == world
        and made.region == region
        and made.is_certain()
        and puts_in_place(made, old @rulings, @rulings)
    }
  } else if result == :by_drawing and (old self).is_left(world) {
    @rulings == old @rulings + [Ruling { world, region, basis: :by_drawing }]
  } else {
    @rulings == old @rulings
  }

  // The harm that marks could do is to rule out the right world. Only ink and borders can.
  claim world != @puzzle.world()
    or @rulings == old @rulings
    or is_broken(@board.glued(world), region)

  sketched = @sketched(world)
  proof a_fit_stays_a_fit(@board.glued(world), sketched)
  proof a_fit_stays_a_fit(@puzzle.start().glued(world), sketched)
  if find_fit(sketched, region) is some(fit) { return :fits(fit) }

  colored = sketched.painted()
  chain = following(@puzzle, world, colored)
  prove every other: List<Painted> {
    if are_on(sketched, other) and is_chain(@puzzle, world, other) {
      every step in other { chain.has(step) }
    }
  } by {
    if are_on(sketched, other) and is_chain(@puzzle, world, other) {
      no_order_finds_more(@puzzle, sketched, chain, other, other.size)
    }
  }

  if grounds_in(@puzzle, world, region, chain) is some(grounds) {
    @make_certain(Ruling { world, region, basis: :certain(grounds) })
    return :certain
  }

  if find_fit(@board.glued(world), region) is not none {
    unproved = sketched.grid.cells().filter(
      cell => sketched.paint.has(cell)
        and not @puzzle.clues.has(cell)
        and chain.all(step => step.cell != cell)
    )
    prove every cell: Cell { unproved.has(cell) == is_unproved(@puzzle, sketched, cell) }
    return :unproved(unproved)
  }

  if @ruling_against(world) is none { @rulings.push(Ruling { world, region, basis: :by_drawing }) }
  :by_drawing
}

// Brings back a saved ruling, if it holds. Whether it's certain depends on its own grounds, and not
// on what has been drawn since.
pub fn Game.reinstate(edit self, world: Gluing, region: Region, saved_grounds: [Painted]) {
  require world.is_world() and @puzzle.regions.has(region)
  claim identical(self, Game { ..old self, rulings: @rulings })

  grounds = following(@puzzle, world, saved_grounds)
  ruling = Ruling { world, region, basis: :by_drawing }
  if does_break(@puzzle, world, grounds, region) {
    @make_certain(Ruling { ..ruling, basis: :certain(grounds) })
  } else if find_fit(@board.glued(world), region) is none and not @rulings.has(ruling) {
    @rulings.push(ruling)
  }
}

fn Game.make_certain(edit self, ruling: Ruling) {
  proved require ruling.is_certain() and ruling.world.is_world() and holds(ruling, @puzzle, @board)
  claim identical(self, Game { ..old self, rulings: @rulings })
  claim if has_certain(old @rulings, ruling.world) {
    @rulings == old @rulings
  } else {
    puts_in_place(ruling, old @rulings, @rulings)
  }

  proof grounds_spare_every_solution(@puzzle, @puzzle.answer, ruling.region, ruling.grounds())
  if @is_certainly_out(ruling.world) { return }
  @rulings.retain(other => other.world != ruling.world)
  @rulings.push(ruling)
}

// A move keeps each ruling that's certain or still holds, and makes no new one.
spec fn keeps_true_rulings(before: Game, after: Game) -> Bool {
  identical(after.puzzle, before.puzzle) and every ruling: Ruling {
    after.rulings.has(ruling) == (before.rulings.has(ruling) and lasts(ruling, after.board))
  }
}

spec fn lasts(ruling: Ruling, board: Board) -> Bool {
  ruling.is_certain() or is_broken(board.glued(ruling.world), ruling.region)
}

fn lasting_rulings(rulings: [Ruling], board: Board) -> List<Ruling> {
  claim every ruling in result { rulings.has(ruling) and lasts(ruling, board) }
  claim every ruling in rulings { result.has(ruling) or not lasts(ruling, board) }

  var lasting = List<Ruling>()
  for ruling in rulings {
    if ruling.is_certain() or find_fit(board.glued(ruling.world), ruling.region) is none {
      lasting.push(ruling)
    }
  }

  lasting
}
