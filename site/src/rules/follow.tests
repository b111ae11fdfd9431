import random
import ./board { Color }
import ./deduce { forced_cell, unbroken_worlds }
import ./gluing { worlds }
import ./levels { levels }
import ./model { cells_that_follow, ways_to_finish }
import ./samples { cell_at, one_twist, sphere }

fn as_map(cells: [Painted]) -> Map<Cell, Color> { Map.of(cells, it => (it.cell, it.color)) }

fn painted(row: Int, column: Int, color: Color) -> Painted {
  Painted { cell: cell_at(row, column), color }
}

// The cells that a solver would color, in turn, if they supposed this world.
fn supposed(puzzle: Puzzle, world: Gluing) -> List<Painted> {
  var cells = List<Painted>()
  while forced_cell(clues_with(puzzle, world, cells), puzzle.regions, [world]) is some(forced) {
    cells.push(Painted { cell: forced.cell, color: forced.region.color })
  }

  cells
}

test "a cell follows only once the cells that it needs are colored too" {
  puzzle = levels[6].puzzle
  (first, second, yellow) = (painted(3, 0, :red), painted(3, 1, :red), painted(2, 3, :yellow))
  expect following(puzzle, one_twist, [first, second]).is_empty()
  expect following(puzzle, one_twist, [first, second, yellow]) == [yellow, second]
}

test "a cell still follows once its own region is broken" {
  puzzle = levels[0].puzzle
  violet = puzzle.region(:violet) else panic("the first puzzle has violet")
  far_off = painted(1, 0, :violet)
  expect does_break(puzzle, sphere, [], violet)
  expect following(puzzle, sphere, [far_off]) == [far_off]
  expect following(puzzle, puzzle.world(), [far_off]).is_empty()
}

test "the cells that follow, in any order, and the grounds among them, match a plain model" (
  level: u8,
  seed: Int,
  slips: u8,
) {
  set_time_limit(120s)
  puzzle = levels[level % levels.size].puzzle
  var rng = random.new(seed)
  standing = unbroken_worlds(puzzle.start(), puzzle.regions, worlds)
  world = rng.choice(if rng.chance(0.8) { standing } else { worlds }) else panic("one stands")
  region = puzzle.regions[rng.below(puzzle.regions.size)]

  // Random colors seldom follow, so these are good ones with a few slips.
  var colored = as_map(supposed(puzzle, world))
  for cell in rng.sample(puzzle.answer.grid.cells(), slips % 6) {
    colored[cell] = puzzle.regions[rng.below(puzzle.regions.size)].color
    if rng.chance(0.5) { colored.swap_remove(cell) }
  }

  var shuffled = colored.map((cell, color) => Painted { cell, color })
  rng.shuffle(edit shuffled)
  chain = following(puzzle, world, shuffled)
  expect as_map(chain) == cells_that_follow(puzzle, world, colored)

  grounds = grounds_in(puzzle, world, region, chain)
  expect (grounds is not none) == ways_to_finish(puzzle, world, region, as_map(chain)).is_empty()
  if grounds is some(cells) {
    expect world != puzzle.world()
    expect cells_that_follow(puzzle, world, as_map(cells)) == as_map(cells)
    expect ways_to_finish(puzzle, world, region, as_map(cells)).is_empty()
    expect cells.is_empty() == ways_to_finish(puzzle, world, region, Map()).is_empty()
  }
}
