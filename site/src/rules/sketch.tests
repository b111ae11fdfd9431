import ./game { Game }
import ./gluing { worlds }
import ./levels { levels }
import ./samples {
  Move, cell_at, door_at, fence_off, fence_round, make_move, one_twist, torus, two_twists,
}

fn region(game: Game, color: Color) -> Region {
  game.puzzle.region(color) else panic("the puzzle should have that color")
}

fn mark(edit game: Game, world: Gluing, color: Color, cells: [(Int, Int)]) {
  for (row, column) in cells { game.mark(world, cell_at(row, column), region(game, color)) }
}

fn shown_in(game: Game, world: Gluing) -> Map<Cell, Color> {
  var tried = copy game
  tried.glue(world)
  tried.drawing().paint
}

// A fence is many moves, and any of its borders may color cells in until the next is drawn.
fn border_by_border(game: Game, move: Move) -> List<Move> {
  :fence(number) = move else return [move]
  color = game.puzzle.regions[number % game.puzzle.regions.size].color
  fence_round(game.puzzle, color)
    .map(door => :border(u8(door.cell.row * game.puzzle.width() + door.cell.column), door.side))
}

test "after any move, each world has just the marks that the ink leaves room for" (
  level: u8,
  start: List<(u8, u8)>,
  moves: List<Move>,
) {
  set_time_limit(120s)
  var game = Game(levels[level % 8].puzzle)
  for (cell, color) in start {
    make_move(edit game, :try_on(color / 16))
    make_move(edit game, :mark(cell, color))
  }

  for move in moves.flat_map(it => border_by_border(game, it)) {
    before = copy game
    make_move(edit game, move)
    is_pencil = move is :mark(_, _) | :unmark(_)
    expect not is_pencil or (game.board == before.board and game.rulings == before.rulings)
    for world in worlds {
      (ink, marks) = (shown_in(game, world), game.sketch(world).marks)
      expect game.sketches.has(world) == (marks.size > 0) and not marks.any((at, _) => ink.has(at))
      for it in game.puzzle.regions {
        inked = ink.count((_, color) => color == it.color)
        kept = marks.filter((_, color) => color == it.color)
        expect inked + kept.size <= it.size
        if is_pencil and world == game.board.grid.gluing { continue }
        blank =
          before.sketch(world).marks.filter((at, color) => color == it.color and not ink.has(at))
        expect kept == if inked + blank.size > it.size { Map() } else { blank }
      }
    }
  }
}

test "a fence takes the marks in just the worlds where it's closed" {
  var game = Game(levels[0].puzzle)
  for world in [torus, two_twists] { mark(edit game, world, :blue, [(1, 0)]) }
  mark(edit game, torus, :green, [(2, 1)])

  // On a torus, the borders on the far edges close Yellow's corner.
  for door in [
    door_at(0, 1, :right), door_at(1, 1, :right), door_at(1, 1, :bottom), door_at(1, 0, :bottom),
    door_at(3, 0, :bottom), door_at(3, 1, :bottom), door_at(0, 3, :right), door_at(1, 3, :right),
  ] {
    game.set_border(door, true)
  }

  expect game.sketch(torus).marks.keys() == [cell_at(2, 1)]
  expect game.sketch(two_twists).marks.keys() == [cell_at(1, 0)]
}

test "a mark goes when a fence inks its cell, even if a later border blanks it again" {
  var game = Game(levels[4].puzzle)
  for move in [Move.fence(76), :fence(92), :try_on(121), :fence(245), :mark(3, 0)] {
    make_move(edit game, move)
  }

  expect game.sketches.size == 1
  make_move(edit game, :fence(121))
  expect game.sketches.is_empty() and not game.drawing().paint.has(cell_at(0, 3))
}

test "a cell that a fence has filled takes no mark, and nor does its region" {
  var game = Game(levels[0].puzzle)
  fence_off(edit game, :yellow)
  mark(edit game, torus, :blue, [(0, 0)])
  mark(edit game, torus, :yellow, [(2, 1)])
  expect game.sketches.is_empty()
}

test "inking a sketch is one move to the other worlds, whichever mark came first" {
  var game = Game(levels[0].puzzle)
  mark(edit game, one_twist, :green, [(0, 0), (0, 1)])
  mark(edit game, torus, :green, [(2, 1)])
  mark(edit game, torus, :yellow, [(0, 0)])
  game.ink_sketch(torus)
  expect game.board.cells_of(:green).has(cell_at(2, 1)) and not game.sketches.has(torus)
  expect game.sketch(one_twist).marks.keys() == [cell_at(0, 1)]
}
