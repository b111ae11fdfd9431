import random
import ./gluing { Gluing, worlds }
import ./levels { levels }
import ./puzzle { Puzzle }
import ./samples { cell_at, door_at, fence_off }
import ./sketch { ink_in }

const whole_ghosts = Viewport { low: -4.25, high: 8.25 }

fn new_game() -> Game {
  var game =
    Game(Puzzle.parse("top_bottom plain plain Rrrr/bbbb/bbBb/bbbb") else panic("it should parse"))
  game.glue(Gluing { first: :twisted })
  game
}

fn drag(edit game: Game, tool: Tool, points: [(F64, F64)], brush: Region? = none) {
  spots = points.map(((x, y)) => Spot { x, y })
  var stroke = Stroke.begin(edit game, effect_of(tool, false), brush, whole_ghosts, spots[0])
  for spot in spots[1..] { stroke.move_to(edit game, spot) }
  stroke.finish(edit game)
}

test "a quick drag from a clue colors every cell on its way" {
  var game = new_game()
  drag(edit game, :color, [(0.5, 0.5), (2.5, 0.5)])
  expect game.board.cells_of(:red) == [cell_at(0, 0), cell_at(0, 1), cell_at(0, 2)]
}

test "a drag into a ghost colors the cells that it shows, and one off an open edge colors none" {
  var game = new_game()
  drag(edit game, :color, [(0.5, 0.5), (0.5, -1.5)])
  drag(edit game, :color, [(0.5, 0.5), (-1.5, 0.5)])
  expect game.board.cells_of(:red) == [cell_at(0, 0), cell_at(3, 3), cell_at(2, 3)]
}

test "a tap colors a blank cell, picks up another color, and clears the brush's own" {
  var game = new_game()
  (red, blue) = (game.puzzle.region(:red), game.puzzle.region(:blue))
  drag(edit game, :color, [(1.5, 1.5)], brush: red)
  drag(edit game, :color, [(1.5, 1.5)], brush: blue)
  expect game.board.paint.get(cell_at(1, 1)) == :red
  drag(edit game, :color, [(1.5, 1.5), (1.6, 1.4)], brush: red)
  expect game == new_game()
}

test "a shaky drag along a line draws just that line, and a second one removes it" {
  var game = new_game()
  drag(edit game, :border, [(0.0, 1.0), (1.1, 1.2), (2.0, 1.1)])
  expect game.board.borders.size == 2
  expect game.board.has_border(door_at(1, 0, :top)) and game.board.has_border(door_at(1, 1, :top))
  drag(edit game, each(Tool.border, :erase), [(0.0, 1.0), (3.0, 1.0)])
  expect game == new_game()
}

test "a tap draws the nearest border, on a ghost or from beyond an open edge" {
  var game = new_game()
  drag(edit game, :border, [(0.65, -0.5)])
  drag(edit game, :border, [(-0.1, 1.5)])
  expect game.board.borders == Set.of([door_at(3, 3, :left), door_at(1, 0, :left)])
}

test "the eraser leaves the cells beside a line that it follows" {
  var game = new_game()
  drag(edit game, :color, [(0.5, 0.5), (2.5, 0.5)])
  drag(edit game, :erase, [(0.0, 0.98), (4.0, 0.98)])
  expect game.board.count(:red) == 3
  drag(edit game, :erase, [(0.5, 0.5), (3.5, 0.5)])
  expect game == new_game()
}

test "a border that's drawn from the ghost's side of a seam stays put when the seam is cut" {
  var game = new_game()
  drag(edit game, :border, [(1.5, -0.1)])
  game.glue(Gluing {})
  expect game.board.has_border(door_at(0, 1, :top))
}

// A game in the right world, with some fences, some ink, and marks in every world.
fn sketched_game(edit rng: random.Rng) -> Game {
  var game = Game(levels[rng.below(4)].puzzle)
  (cells, regions) = (game.board.grid.cells(), copy game.puzzle.regions)
  game.glue(game.puzzle.world())
  for region in regions {
    if rng.below(2) == 0 { fence_off(edit game, region.color) }
  }

  for cell in cells {
    right = game.puzzle.region(game.puzzle.answer.paint[cell]) else panic("it has that color")
    if rng.below(5) == 0 { game.paint(cell, right) }
    for world in worlds { game.mark(world, cell, regions[rng.below(regions.size)]) }
  }

  game
}

fn expect_just_the_marks_with_room(before: Game, after: Game) {
  for world in worlds {
    ink = ink_in(after.board, after.puzzle.regions, world)
    for region in after.puzzle.regions {
      blank = before.sketch(world).cells_of(region.color).filter(cell => not ink.paint.has(cell))
      has_room = ink.count(region.color) + blank.size <= region.size
      expect Set.of(after.sketch(world).cells_of(region.color))
        == if has_room { Set.of(blank) } else { Set() }
    }
  }
}

test "a tap in ink costs just the marks that it leaves no room for, and none if nothing shows" (
  seed: Int,
) {
  set_time_limit(120s)
  var rng = random.new(seed)
  before = sketched_game(edit rng)
  for cell in before.board.grid.cells() {
    var game = copy before
    brush = rng.choice(before.puzzle.regions)
    drag(edit game, Tool.all[rng.below(3)], [(middle(cell).x, middle(cell).y)], brush: brush)
    expect game.drawing() != before.drawing() or game.sketches == before.sketches
    expect_just_the_marks_with_room(before, game)
  }
}

test "a drag in ink costs just the marks that it leaves no room for" (seed: Int) {
  set_time_limit(120s)
  var rng = random.new(seed)
  before = sketched_game(edit rng)
  for tool in Tool.all {
    var game = copy before
    points =
      List.filled_by(2 + rng.below(4), _ => (rng.float() * 6.0 - 1.0, rng.float() * 6.0 - 1.0))
    drag(edit game, tool, points, brush: rng.choice(before.puzzle.regions))
    expect_just_the_marks_with_room(before, game)
  }
}
