// Boards and moves that the tests share.
import random
import ./board { Board, Color }
import ./game { Game }
import ./gluing { Gluing, Side, worlds }
import ./grid { Cell, Door, Grid }
import ./hint { next_hint }
import ./link { Clues }
import ./puzzle { Puzzle }

// These four glue top to bottom first, and left to right second.
pub const torus = Gluing { first: :plain, second: :plain }
pub const one_twist = Gluing { first: :plain, second: :twisted }
pub const top_twist = Gluing { first: :twisted, second: :plain }
pub const two_twists = Gluing { first: :twisted, second: :twisted }

pub const sphere = Gluing { pairing: :top_left, first: :plain, second: :plain }

pub fn cell_at(row: Int, column: Int) -> Cell { Cell { row, column } }

pub fn door_at(row: Int, column: Int, side: Side) -> Door {
  Door { cell: cell_at(row, column), side }
}

pub fn board_of(rows: [Str], gluing: Gluing) -> Board {
  var board = Board { grid: Grid { width: rows.size, gluing } }
  for cell in board.grid.cells() {
    letter = "{Char(rows[cell.row][cell.column])}"
    if Color.from_letter(letter) is some(color) { board.paint[cell] = color }
  }

  board
}

pub fn linked(text: Str) -> Puzzle { Clues.parse(text).to_puzzle(() => false) }

// Regions of up to seven cells, each grown until it stops by chance, with some cells as clues.
pub fn setter_puzzle(width: Int, seed: Int) -> Puzzle {
  var rng = random.new(seed)
  loop {
    var board = Board { grid: Grid { width, gluing: worlds[rng.below(worlds.size)] } }
    cells = board.grid.cells()
    for color in Color.all {
      var next = rng.choice(cells.filter(cell => not board.paint.has(cell)))
      for _ in 0..1 + rng.below(7) {
        board.paint[next else break] = color
        beside = board.cells_of(color)
          .flat_map(cell => Side.all.filter_map(side => board.neighbor(cell, side)))
        next = rng.choice(beside.filter(cell => not board.paint.has(cell)))
      }
    }

    if Puzzle(board, cells.filter(_ => rng.below(3) > 0)) is some(puzzle) { return puzzle }
  }
}

pub type Move =
  | paint(u8, u8)
  | erase(u8)
  | border(u8, Side)
  | fence(u8)
  | glue(Gluing)
  | challenge(u8)
  | try_on(u8)
  | mark(u8, u8)
  | unmark(u8)
  | ink_sketch

pub fn make_move(edit game: Game, move: Move) {
  cells = game.board.grid.cells()
  regions = copy game.puzzle.regions
  gluing = game.board.grid.gluing
  match move {
    :paint(cell, region) => game.paint(cells[cell % cells.size], regions[region % regions.size])
    :erase(cell) => game.erase(cells[cell % cells.size])
    :border(cell, side) => game.set_border(Door { cell: cells[cell % cells.size], side }, true)
    :fence(region) => fence_off(edit game, regions[region % regions.size].color)
    :glue(chosen) => game.glue(chosen)
    :challenge(region) => if gluing.is_world() {
      _ = game.challenge(gluing, regions[region % regions.size])
    }
    :try_on(world) => game.glue(worlds[world % worlds.size])
    :mark(cell, region) => if gluing.is_world() {
      game.mark(gluing, cells[cell % cells.size], regions[region % regions.size])
    }
    :unmark(cell) => game.unmark(gluing, cells[cell % cells.size])
    :ink_sketch => game.ink_sketch(gluing)
  }
}

// The borders that a region has in the answer.
pub fn fence_round(puzzle: Puzzle, color: Color) -> List<Door> {
  var doors = List<Door>()
  for cell in puzzle.answer.cells_of(color) {
    for side in Side.all {
      beyond = puzzle.answer.neighbor(cell, side) else panic("an answer has no border or open edge")
      if puzzle.answer.paint.get(beyond) != color { doors.push(Door { cell, side }) }
    }
  }

  doors
}

pub fn fence_off(edit game: Game, color: Color) {
  for door in fence_round(game.puzzle, color) { game.set_border(door, true) }
}

// Makes the moves, and then takes hints until there are none.
pub fn after_hints(puzzle: Puzzle, moves: [Move] = []) -> Game {
  var game = Game(puzzle), taken = 0
  for move in moves { make_move(edit game, move) }
  while next_hint(game) is some(hint) {
    // There's at most one hint for each mistake, each world and each cell.
    taken += 1
    expect taken <= moves.size + 12 + 49
    if hint is :color(forced, 1) { expect not game.drawing().paint.has(forced.cell) }
    hint.apply(edit game)
  }

  game
}
