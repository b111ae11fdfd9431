// A puzzle in play: what's been drawn, and which worlds have been ruled out.
import ./board { Board, Region, is_broken, is_fit, touches }
import ./fit { find_fit }
import ./gluing { Gluing, worlds }
import ./grid { Cell, Door }
import ./puzzle { Puzzle }
import ./solution { is_solution, solves, with_rooms_filled }

pub data Ruling { world: Gluing, region: Region }

pub type Game {
  pub readonly puzzle: Puzzle,
  pub readonly board: Board,
  pub readonly rulings: List<Ruling>,
}
  // A world stays ruled out only while one of the puzzle's regions can't be finished there.
  claim every ruling in @rulings {
    @puzzle.regions.has(ruling.region) and is_broken(@board.glued(ruling.world), ruling.region)
  }
  // A clue is never painted over or erased.
  claim every cell, color in @puzzle.clues { @board.paint.get(cell) == color }

pub fn Game.new(puzzle: Puzzle) -> Game { Game { puzzle, board: puzzle.start(), rulings: [] } }

// The board as the player sees it.
pub fn Game.drawing(self) -> Board { with_rooms_filled(@board, @puzzle.regions) }

pub fn Game.is_solved(self) -> Bool {
  claim result == is_solution(@drawing(), @puzzle.regions)

  solves(@drawing(), @puzzle.regions)
}

// The region that this world was ruled out by.
pub fn Game.reason_against(self, world: Gluing) -> Region? {
  claim if result is some(region) { is_broken(@board.glued(world), region) }

  @rulings.first_where(ruling => ruling.world == world)?.region
}

pub fn Game.worlds_left(self) -> List<Gluing> {
  claim every world in worlds {
    result.has(world) or any region in @puzzle.regions { is_broken(@board.glued(world), region) }
  }

  worlds.filter(world => @reason_against(world) is none)
}

pub fn Game.glue(edit self, gluing: Gluing) { @board.grid.gluing = gluing }

// Does nothing to a clue, or if the region already has all of its cells.
pub fn Game.paint(edit self, cell: Cell, region: Region) {
  require @board.grid.has(cell)
  claim @board.count(region.color) <= max(old @board.count(region.color), region.size)

  if @puzzle.clues.has(cell) or @board.count(region.color) >= region.size { return }
  if @board.paint.get(cell) == region.color { return }
  @board.paint[cell] = region.color
  @rulings = still_standing(@rulings, @board)
}

pub fn Game.erase(edit self, cell: Cell) {
  if @puzzle.clues.has(cell) or not @board.paint.has(cell) { return }
  _ = @board.paint.swap_remove(cell)
  @rulings = still_standing(@rulings, @board)
}

pub fn Game.set_border(edit self, door: Door, is_drawn: Bool) {
  require @board.grid.has(door.cell)
  claim @board.has_border(door) == is_drawn

  if @board.has_border(door) == is_drawn { return }
  if is_drawn {
    @board.borders.add(door)
  } else {
    _ = @board.borders.swap_remove(door)
    if @board.grid.cross(door) is some(arrival) { _ = @board.borders.swap_remove(arrival) }
  }

  @rulings = still_standing(@rulings, @board)
}

// Rules the world out if the region can't be finished there. Otherwise returns a way to finish it.
pub fn Game.challenge(edit self, world: Gluing, region: Region) -> List<Cell>? {
  require @puzzle.regions.has(region)
  claim identical(@board, old @board)
  claim if result is some(cells) {
    is_fit(@board.glued(world), region, cells) and @rulings == old @rulings
  } else {
    @rulings.has(Ruling { world, region })
  }

  fit = find_fit(@board.glued(world), region)
  ruling = Ruling { world, region }
  if fit is none and not @rulings.has(ruling) { @rulings.push(ruling) }
  fit
}

fn still_standing(rulings: [Ruling], board: Board) -> List<Ruling> {
  claim every ruling in result {
    rulings.has(ruling) and is_broken(board.glued(ruling.world), ruling.region)
  }

  claim every ruling in rulings {
    result.has(ruling) or not is_broken(board.glued(ruling.world), ruling.region)
  }

  var standing = List<Ruling>()
  for ruling in rulings {
    if find_fit(board.glued(ruling.world), ruling.region) is none { standing.push(ruling) }
  }

  standing
}

// The harm that rulings could do is to hide the answer. But if coloring more cells can turn the
// player's board into a solution, then that solution's world hasn't been ruled out.
pub proof fn the_answer_is_never_ruled_out(game: Game, answer: Board, ruling: Ruling) {
  require is_solution(answer, game.puzzle.regions)
  require answer.grid.width == game.board.grid.width
    and identical(answer.borders, game.board.borders)
  require every cell, color in game.board.paint { answer.paint.get(cell) == color }
  require game.rulings.has(ruling)
  claim ruling.world != answer.grid.gluing

  spec board = game.board.glued(answer.grid.gluing)
  prove every from: Cell {
    every to: Cell { touches(answer, from, to) == touches(board, from, to) }
  }

  prove every cells: List<Cell> {
    if is_fit(answer, ruling.region, cells) { is_fit(board, ruling.region, cells) }
  }
}
