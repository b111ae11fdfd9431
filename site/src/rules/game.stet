// A puzzle in play: what's been drawn and sketched, and which worlds have been ruled out.
import ./answers { has_one_answer, has_same_world_and_colors, is_answer }
import ./board {
  Board, Painted, Region, a_fit_stays_a_fit, keeps_paint, painted_cells, every_count_grows,
  is_broken, is_fit, painted_count, touches,
}
import ./fit { find_fit }
import ./follow {
  are_grounds, are_on, does_break, following, grounds_in, grounds_spare_every_solution, is_chain,
  no_order_finds_more,
}
import ./gluing { Gluing, worlds }
import ./grid { Cell, Door }
import ./puzzle { Puzzle }
import ./sketch {
  Sketch, gives_way_to_drawing, ink_in, sketches_under, suits, suits_any_ink, suits_drawing,
}
import ./solution {
  filling_stops_at_the_size, fills_rooms, has_no_stray_paint, is_solution, solves,
  with_rooms_filled,
}

// What it takes to break the region that a ruling names.
pub type Basis =
  // The clues, and these cells that follow from them. There are none if the clues are enough.
  | certain(grounds: List<Painted>)
  // The player's ink and borders, which may be wrong.
  | by_drawing

pub data Ruling { world: Gluing, region: Region, basis: Basis }

pub fn Ruling.is_certain(self) -> Bool { @basis is :certain(_) }

// The cells that get diamonds.
pub fn Ruling.grounds(self) -> List<Painted> {
  match @basis {
    :certain(grounds) => grounds
    :by_drawing => []
  }
}

// What comes of naming a region against a world.
pub type Outcome =
  | certain
  | by_drawing
  // It takes the marks to break the region. These are the colored cells that don't follow.
  | unproved(List<Cell>)
  | fits(List<Cell>)

spec fn holds(ruling: Ruling, puzzle: Puzzle, board: Board) -> Bool {
  puzzle.regions.has(ruling.region) and match ruling.basis {
    :certain(grounds) => are_grounds(puzzle, ruling.world, ruling.region, grounds)
    :by_drawing => is_broken(board.glued(ruling.world), ruling.region)
  }
}

pub type Game {
  pub readonly puzzle: Puzzle,
  pub readonly board: Board,
  pub readonly rulings: List<Ruling>,
  pub readonly sketches: Map<Gluing, Sketch>,
}
  // A world stays ruled out only while one of the puzzle's regions can't be finished there, either
  // with cells that follow from the clues or with what's on the board.
  claim every ruling in @rulings { holds(ruling, @puzzle, @board) }
  // The harm that a certain ruling could do is to put the player off the right world for good.
  claim every ruling in @rulings { not ruling.is_certain() or ruling.world != @puzzle.world() }
  // Only a whole world is ruled out. A region that an open edge stops may fit once that's glued.
  claim every ruling in @rulings { ruling.world.is_world() }
  // A clue is never painted over or erased.
  claim every cell, color in @puzzle.clues { @board.paint.get(cell) == color }
  // The board has only the puzzle's cells and colors, and no region is past its size.
  claim @board.grid.width == @puzzle.width() and has_no_stray_paint(@board, @puzzle.regions)
  claim every door in @board.borders { @board.grid.has(door.cell) }
  claim every region in @puzzle.regions { painted_count(@board, region.color) <= region.size }
  // In every world, the marks are on blank cells, and no region's ink and marks pass its size.
  claim every world, sketch in @sketches {
    suits_drawing(sketch, @board.glued(world), @puzzle.regions)
  }
  // Only a whole world has a sketch, with one mark at least, on the puzzle's cells and in its
  // colors.
  claim every world, sketch in @sketches {
    world.is_world()
      and sketch.marks.size > 0
      and has_no_stray_paint(Board { grid: @board.grid, paint: sketch.marks }, @puzzle.regions)
  }

pub fn Game.new(puzzle: Puzzle) -> Game {
  claim identical(result.puzzle, puzzle) and identical(result.board, puzzle.start())
  claim result.rulings.is_empty() and result.sketches.is_empty()

  proof every_count_grows(puzzle.start(), puzzle.answer)
  Game { puzzle, board: puzzle.start(), rulings: [], sketches: Map() }
}

// The board as the player sees it.
pub fn Game.drawing(self) -> Board {
  claim fills_rooms(@board, @puzzle.regions, result)
  claim every region in @puzzle.regions { painted_count(result, region.color) <= region.size }

  drawing = with_rooms_filled(@board, @puzzle.regions)
  prove every region in @puzzle.regions { painted_count(drawing, region.color) <= region.size } by {
    filling_stops_at_the_size(@board, @puzzle.regions, drawing, region)
  }

  drawing
}

pub fn Game.is_solved(self) -> Bool {
  claim result == is_solution(@drawing(), @puzzle.regions)

  // What's folded up after a win is the puzzle's answer, so that has to be what the player drew.
  claim if result and has_one_answer(@puzzle) {
    has_same_world_and_colors(@drawing(), @puzzle.answer)
  }

  drawing = @drawing()
  prove is_answer(@puzzle, drawing) == is_solution(drawing, @puzzle.regions)
  solves(drawing, @puzzle.regions)
}

// The ruling that's shown against a world. If an old save has several, that's a certain one.
pub fn Game.ruling_against(self, world: Gluing) -> Ruling? {
  claim (result is none) == every ruling in @rulings { ruling.world != world }
  claim if result is some(shown) {
    @rulings.has(shown)
      and shown.world == world
      and holds(shown, @puzzle, @board)
      and shown.is_certain() == @is_certainly_out(world)
  }

  // The harm that showing it could do is to put the player off the right world for good.
  claim if result is some(shown) and shown.is_certain() { world != @puzzle.world() }

  @rulings.first_where(ruling => ruling.world == world and ruling.is_certain())
    else @rulings.first_where(ruling => ruling.world == world)
}

pub fn Game.is_certainly_out(self, world: Gluing) -> Bool {
  claim result == has_certain(@rulings, world)

  @rulings.any(ruling => ruling.world == world and ruling.is_certain())
}

pub fn Game.is_out_by_drawing(self, world: Gluing) -> Bool {
  claim result
    == ((any ruling in @rulings { ruling.world == world }) and not @is_certainly_out(world))

  @ruling_against(world) is some(ruling) and not ruling.is_certain()
}

pub spec fn Game.is_left(self, world: Gluing) -> Bool {
  world.is_world() and every ruling in @rulings { ruling.world != world }
}

pub fn Game.worlds_left(self) -> List<Gluing> {
  claim result.all_distinct(world => world)
  claim every world: Gluing { result.has(world) == @is_left(world) }

  worlds.filter(world => @ruling_against(world) is none)
}

pub fn Game.glue(edit self, gluing: Gluing) {
  claim identical(self, Game { ..old self, board: @board })
  claim identical(@board, (old @board).glued(gluing))

  @board.grid.gluing = gluing
}

// A move keeps each ruling that's certain or still holds, and makes no new one.
spec fn keeps_true_rulings(before: Game, after: Game) -> Bool {
  identical(after.puzzle, before.puzzle) and every ruling: Ruling {
    after.rulings.has(ruling) == (before.rulings.has(ruling) and stands(ruling, after.board))
  }
}

spec fn stands(ruling: Ruling, board: Board) -> Bool {
  ruling.is_certain() or is_broken(board.glued(ruling.world), ruling.region)
}

// In every world, a move in ink takes away just the marks that it leaves no room for.
pub spec fn ink_wins(before: Game, after: Game, world: Gluing) -> Bool {
  sketch = before.sketches.get(world) else return not after.sketches.has(world)
  board = after.board.glued(world)
  gives_way_to_drawing(
    sketch,
    board,
    after.puzzle.regions,
    after.sketches.get(world) else Sketch {},
  )
}

spec fn differs_only_at(before: Board, after: Board, cell: Cell) -> Bool {
  after.grid == before.grid and identical(after.borders, before.borders) and every other: Cell {
    other == cell or after.paint.get(other) == before.paint.get(other)
  }
}

// Does nothing to a clue, or if the region already has all of its cells.
pub fn Game.paint(edit self, cell: Cell, region: Region) {
  require @board.grid.has(cell) and @puzzle.regions.has(region)
  claim if @puzzle.clues.has(cell) or painted_count(old @board, region.color) == region.size {
    identical(self, old self)
  } else {
    @board.paint.get(cell) == region.color
  }

  claim differs_only_at(old @board, @board, cell) and keeps_true_rulings(old self, self)
  claim identical(self, old self) or every world: Gluing { ink_wins(old self, self, world) }

  if @puzzle.clues.has(cell) or @board.count(region.color) >= region.size { return }
  if @board.paint.get(cell) == region.color { return }
  @board.paint[cell] = region.color
  @rulings = still_standing(@rulings, @board)
  @sketches = sketches_under(@sketches, @board, @puzzle.regions)
}

pub fn Game.erase(edit self, cell: Cell) {
  claim @board.paint.get(cell) == @puzzle.clues.get(cell)
  claim differs_only_at(old @board, @board, cell) and keeps_true_rulings(old self, self)
  claim identical(self, old self) or every world: Gluing { ink_wins(old self, self, world) }

  if @puzzle.clues.has(cell) or not @board.paint.has(cell) { return }
  _ = @board.paint.swap_remove(cell)
  @rulings = still_standing(@rulings, @board)
  @sketches = sketches_under(@sketches, @board, @puzzle.regions)
}

pub fn Game.set_border(edit self, door: Door, is_drawn: Bool) {
  require @board.grid.has(door.cell)
  claim @board.has_border(door) == is_drawn

  // A border stays where it's drawn, however the edges are glued later.
  claim every gluing: Gluing { not is_drawn or @board.glued(gluing).has_border(door) }
  claim @board.grid == old @board.grid and identical(@board.paint, old @board.paint)
  claim every other: Door {
    other == door
      or other == @board.grid.cross(door)
      or @board.borders.has(other) == (old @board.borders).has(other)
  }

  claim keeps_true_rulings(old self, self)
  claim identical(self, old self) or every world: Gluing { ink_wins(old self, self, world) }

  if is_drawn {
    // A border that only shows through a seam doesn't count, since it would go with the seam.
    if @board.glued(Gluing {}).has_border(door) { return }
    @board.borders.add(door)
  } else {
    if not @board.has_border(door) { return }
    _ = @board.borders.swap_remove(door)
    if @board.grid.cross(door) is some(arrival) { _ = @board.borders.swap_remove(arrival) }
  }

  @rulings = still_standing(@rulings, @board)
  @sketches = sketches_under(@sketches, @board, @puzzle.regions)
}

// Makes one move of all the ink since `before`, so that ink which hasn't lasted costs no mark.
pub fn Game.restore_marks(edit self, before: Game) {
  require before.puzzle == @puzzle
  claim identical(self, Game { ..old self, sketches: @sketches })
  claim every world: Gluing { ink_wins(before, self, world) }

  @sketches = sketches_under(before.sketches, @board, @puzzle.regions)
}

pub fn Game.sketch(self, world: Gluing) -> Sketch { @sketches.get(world) else Sketch {} }

// The board in that world, with its marks as if they were ink.
pub fn Game.sketched(self, world: Gluing) -> Board {
  claim result.grid == @board.glued(world).grid and identical(result.borders, @board.borders)
  claim keeps_paint(@board, result) and every cell, _ in result.paint { result.grid.has(cell) }
  claim every cell: Cell {
    result.paint.get(cell)
      == (@sketch(world).marks.get(cell)
        else ink_in(@board, @puzzle.regions, world).paint.get(cell))
  }

  ink = ink_in(@board, @puzzle.regions, world)
  prove every cell, _ in ink.paint { ink.grid.has(cell) }
  prove every cell, _ in @sketch(world).marks { not ink.paint.has(cell) } by {
    if @sketches.has(world) {
      suits_any_ink(@sketch(world), @board.glued(world), @puzzle.regions, ink)
    }
  }

  ink.with_paint(@sketch(world).painted())
}

// Pencilling in one world never changes the ink, the rulings or another world's sketch.
pub spec fn only_pencils_in(world: Gluing, before: Game, after: Game) -> Bool {
  identical(after, Game { ..before, sketches: after.sketches }) and every other: Gluing {
    other == world or identical(after.sketches.get(other), before.sketches.get(other))
  }
}

// Does nothing to an inked cell, or if the region's ink and marks already make up its size.
pub fn Game.mark(edit self, world: Gluing, cell: Cell, region: Region) {
  require world.is_world() and @board.grid.has(cell) and @puzzle.regions.has(region)
  spec inked = ink_in(old @board, old @puzzle.regions, world)
  spec before = old @sketch(world)
  claim only_pencils_in(world, old self, self)
  claim every other: Cell {
    other == cell or @sketch(world).marks.get(other) == before.marks.get(other)
  }

  claim if inked.paint.has(cell)
      or painted_count(inked, region.color) + before.count(region.color) >= region.size {
    identical(self, old self)
  } else {
    @sketch(world).marks.get(cell) == region.color
  }

  ink = ink_in(@board, @puzzle.regions, world)
  var sketch = @sketch(world)
  if ink.paint.has(cell) or ink.count(region.color) + sketch.count(region.color) >= region.size {
    return
  }

  prove fills_rooms(@board.glued(world), @puzzle.regions, ink)
  prove suits(sketch, ink, @puzzle.regions) by {
    if @sketches.has(world) {
      suits_any_ink(sketch, @board.glued(world), @puzzle.regions, ink)
    }

    prove every other in @puzzle.regions { painted_count(ink, other.color) <= other.size } by {
      filling_stops_at_the_size(@board.glued(world), @puzzle.regions, ink, other)
    }
  }

  sketch.marks[cell] = region.color
  prove suits(sketch, ink, @puzzle.regions)
  @sketches[world] = sketch
}

pub fn Game.unmark(edit self, world: Gluing, cell: Cell) {
  claim only_pencils_in(world, old self, self) and not @sketch(world).marks.has(cell)
  claim every other: Cell {
    other == cell or @sketch(world).marks.get(other) == (old @sketch(world)).marks.get(other)
  }

  var sketch = @sketch(world)
  if sketch.marks.swap_remove(cell) is none { return }
  if sketch.marks.is_empty() { @clear_sketch(world) } else { @sketches[world] = sketch }
}

pub fn Game.clear_sketch(edit self, world: Gluing) {
  claim only_pencils_in(world, old self, self) and not @sketches.has(world)

  _ = @sketches.swap_remove(world)
}

// The marks are inked all at once, so that their order can't matter to another world's sketch.
pub fn Game.ink_sketch(edit self, world: Gluing) {
  claim not @sketches.has(world) and keeps_true_rulings(old self, self)
  claim @board.grid == old @board.grid and identical(@board.borders, old @board.borders)
  claim every cell: Cell {
    @board.paint.get(cell)
      == ((old @sketch(world)).marks.get(cell) else (old @board).paint.get(cell))
  }

  claim identical(self, old self)
    or every other: Gluing { other == world or ink_wins(old self, self, other) }

  sketch = @sketches.swap_remove(world) else return
  spec before = @board
  proof suits_any_ink(sketch, @board.glued(world), @puzzle.regions, @board.glued(world))
  @board = @board.with_paint(sketch.painted())
  prove every region in @puzzle.regions { painted_count(@board, region.color) <= region.size } by {
    marked = painted_cells(Board { grid: before.grid, paint: sketch.marks }, region.color)
    pigeonhole(
      painted_cells(@board, region.color),
      cell => cell,
      painted_cells(before, region.color) + marked,
    )
  }

  @rulings = still_standing(@rulings, @board)
  @sketches = sketches_under(@sketches, @board, @puzzle.regions)
}

// Some of the colored cells follow, in some order, and the region breaks with them.
spec fn is_proved(puzzle: Puzzle, colored: Board, region: Region) -> Bool {
  any grounds: List<Painted> {
    are_on(colored, grounds) and are_grounds(puzzle, colored.grid.gluing, region, grounds)
  }
}

// The cell is colored, and isn't a clue, and no order of the colored cells makes it follow.
spec fn is_doubted(puzzle: Puzzle, colored: Board, cell: Cell) -> Bool {
  colored.paint.has(cell) and not puzzle.clues.has(cell) and every chain: List<Painted> {
    if are_on(colored, chain) and is_chain(puzzle, colored.grid.gluing, chain) {
      every step in chain { step.cell != cell }
    }
  }
}

// Whether this is the first of the four outcomes that applies.
spec fn is_outcome(
  puzzle: Puzzle,
  inked: Board,
  sketched: Board,
  region: Region,
  outcome: Outcome,
) -> Bool {
  (outcome == :certain) == is_proved(puzzle, sketched, region) and match outcome {
    :certain => true
    :by_drawing => is_broken(inked, region)
    :unproved(cells) => not is_broken(inked, region)
      and is_broken(sketched, region)
      and every cell: Cell { cells.has(cell) == is_doubted(puzzle, sketched, cell) }
    :fits(cells) => not is_broken(inked, region) and is_fit(sketched, region, cells)
  }
}

// Whether `after` has the ruling in place of any others against its world, and the rest as before.
spec fn puts_in_place(ruling: Ruling, before: [Ruling], after: [Ruling]) -> Bool {
  every other: Ruling {
    after.has(other)
      == if other.world == ruling.world { other == ruling } else { before.has(other) }
  }
}

spec fn has_certain(rulings: [Ruling], world: Gluing) -> Bool {
  any ruling in rulings { ruling.world == world and ruling.is_certain() }
}

// Rules the world out if the region breaks there with the cells that follow, or else with the ink
// and borders. A world that's out by the drawing only takes a certain ruling, in place of the old.
pub fn Game.challenge(edit self, world: Gluing, region: Region) -> Outcome {
  require world.is_world() and @puzzle.regions.has(region)
  claim identical(self, Game { ..old self, rulings: @rulings })
  claim is_outcome(@puzzle, @board.glued(world), (old self).sketched(world), region, result)
  claim if result == :certain and not has_certain(old @rulings, world) {
    any made in @rulings {
      made.world == world
        and made.region == region
        and made.is_certain()
        and puts_in_place(made, old @rulings, @rulings)
    }
  } else if result == :by_drawing and (old self).is_left(world) {
    @rulings == old @rulings + [Ruling { world, region, basis: :by_drawing }]
  } else {
    @rulings == old @rulings
  }

  // The harm that marks could do is to rule out the right world. Only ink and borders can.
  claim world != @puzzle.world()
    or @rulings == old @rulings
    or is_broken(@board.glued(world), region)

  sketched = @sketched(world)
  proof a_fit_stays_a_fit(@board.glued(world), sketched)
  proof a_fit_stays_a_fit(@puzzle.start().glued(world), sketched)
  if find_fit(sketched, region) is some(fit) { return :fits(fit) }

  colored = sketched.painted()
  chain = following(@puzzle, world, colored)
  prove every other: List<Painted> {
    if are_on(sketched, other) and is_chain(@puzzle, world, other) {
      every step in other { chain.has(step) }
    }
  } by {
    if are_on(sketched, other) and is_chain(@puzzle, world, other) {
      no_order_finds_more(@puzzle, sketched, chain, other, other.size)
    }
  }

  if grounds_in(@puzzle, world, region, chain) is some(grounds) {
    @make_certain(Ruling { world, region, basis: :certain(grounds) })
    return :certain
  }

  if find_fit(@board.glued(world), region) is not none {
    doubted = sketched.grid.cells().filter(
      cell => sketched.paint.has(cell)
        and not @puzzle.clues.has(cell)
        and chain.all(step => step.cell != cell)
    )
    prove every cell: Cell { doubted.has(cell) == is_doubted(@puzzle, sketched, cell) }
    return :unproved(doubted)
  }

  if @ruling_against(world) is none { @rulings.push(Ruling { world, region, basis: :by_drawing }) }
  :by_drawing
}

// Brings back a saved ruling, if it holds. Whether it's certain depends on its own grounds, and not
// on what has been drawn since.
pub fn Game.reinstate(edit self, world: Gluing, region: Region, saved_grounds: [Painted]) {
  require world.is_world() and @puzzle.regions.has(region)
  claim identical(self, Game { ..old self, rulings: @rulings })

  grounds = following(@puzzle, world, saved_grounds)
  ruling = Ruling { world, region, basis: :by_drawing }
  if does_break(@puzzle, world, grounds, region) {
    @make_certain(Ruling { ..ruling, basis: :certain(grounds) })
  } else if find_fit(@board.glued(world), region) is none and not @rulings.has(ruling) {
    @rulings.push(ruling)
  }
}

fn Game.make_certain(edit self, ruling: Ruling) {
  proved require ruling.is_certain() and ruling.world.is_world() and holds(ruling, @puzzle, @board)
  claim identical(self, Game { ..old self, rulings: @rulings })
  claim if has_certain(old @rulings, ruling.world) {
    @rulings == old @rulings
  } else {
    puts_in_place(ruling, old @rulings, @rulings)
  }

  proof grounds_spare_every_solution(@puzzle, @puzzle.answer, ruling.region, ruling.grounds())
  if @is_certainly_out(ruling.world) { return }
  @rulings.retain(other => other.world != ruling.world)
  @rulings.push(ruling)
}

fn still_standing(rulings: [Ruling], board: Board) -> List<Ruling> {
  claim every ruling in result { rulings.has(ruling) and stands(ruling, board) }
  claim every ruling in rulings { result.has(ruling) or not stands(ruling, board) }

  var standing = List<Ruling>()
  for ruling in rulings {
    if ruling.is_certain() or find_fit(board.glued(ruling.world), ruling.region) is none {
      standing.push(ruling)
    }
  }

  standing
}

// The harm that rulings could do is to hide the answer. But if coloring more cells can turn the
// player's board into a solution, then that solution's world hasn't been ruled out.
pub proof fn the_answer_is_never_ruled_out(game: Game, answer: Board, ruling: Ruling) {
  require is_solution(answer, game.puzzle.regions)
  require answer.grid.width == game.board.grid.width
    and identical(answer.borders, game.board.borders)
  require every cell, color in game.board.paint { answer.paint.get(cell) == color }
  require game.rulings.has(ruling)
  claim ruling.world != answer.grid.gluing

  grounds_spare_every_solution(game.puzzle, answer, ruling.region, ruling.grounds())
  spec board = game.board.glued(answer.grid.gluing)
  prove every from: Cell {
    every to: Cell { touches(answer, from, to) == touches(board, from, to) }
  }

  prove every cells: List<Cell> {
    if is_fit(answer, ruling.region, cells) { is_fit(board, ruling.region, cells) }
  }
}

// No color or border that the player draws beside its grounds can give the region a way to finish.
pub proof fn a_certain_ruling_holds_whatever_is_drawn(game: Game, ruling: Ruling) {
  require ruling.basis is :certain(grounds)
    and are_grounds(game.puzzle, ruling.world, ruling.region, grounds)
    and are_on(game.board, grounds)
  claim is_broken(game.board.glued(ruling.world), ruling.region)

  a_fit_stays_a_fit(game.puzzle.start().glued(ruling.world), game.board.glued(ruling.world))
}
