// A slow, plain solver to check the real ones against. It shares only `Grid.cross` with them.
import ./board { Color, Region }
import ./gluing { Gluing, Side, worlds }
import ./grid { Cell, Door, Grid }
import ./puzzle { Puzzle }

// How many answers the clues have, over all twelve worlds.
pub fn count_answers(puzzle: Puzzle) -> Int {
  worlds.sum(world => {
    grid = Grid { width: puzzle.width(), gluing: world }
    choices = puzzle.regions.map(region => placements(puzzle, grid, region))
    count_tilings(choices.sorted_by(shapes => shapes.size), [])
  })
}

// Whether some region has nowhere to go on a board with no seams.
pub fn has_to_cross_an_edge(puzzle: Puzzle) -> Bool {
  puzzle.regions.any(
    region => placements(puzzle, Grid { width: puzzle.width() }, region).is_empty()
  )
}

// How many worlds have a place for each region, given the clues alone.
pub fn count_standing_worlds(puzzle: Puzzle) -> Int {
  worlds.count(world => {
    grid = Grid { width: puzzle.width(), gluing: world }
    puzzle.regions.all(region => not placements(puzzle, grid, region).is_empty())
  })
}

// The colored cells that follow. Each round takes all that follow from the rounds before it.
pub fn cells_that_follow(
  puzzle: Puzzle,
  world: Gluing,
  colored: Map<Cell, Color>,
) -> Map<Cell, Color> {
  var found = Map<Cell, Color>()
  loop {
    ways = Map.of(puzzle.regions, it => (it.color, ways_to_finish(puzzle, world, it, found)))
    next = colored.filter(
      (cell, color) => not puzzle.clues.has(cell)
        and (ways[color].all(shape => shape.has(cell))
          or ways.all(
            (other, shapes) => other == color or not shapes.any(shape => shape.has(cell))
          ))
    )
    if next == found { return found }
    found = next
  }
}

// The ways to finish a region that keep to the clues and these colors.
pub fn ways_to_finish(
  puzzle: Puzzle,
  world: Gluing,
  region: Region,
  colored: Map<Cell, Color>,
) -> List<List<Cell>> {
  placements(puzzle, Grid { width: puzzle.width(), gluing: world }, region)
    .filter(shape => colored.all((cell, color) => shape.has(cell) == (color == region.color)))
}

// Every connected set of the region's size that has its clues and no others.
fn placements(puzzle: Puzzle, grid: Grid, region: Region) -> List<List<Cell>> {
  var shapes: List<List<Cell>> = [[region.home]]
  for _ in 1..region.size {
    var larger = Map<List<Cell>, Bool>()
    for shape in shapes {
      for next in shape.flat_map(
        cell => Side.all.filter_map(side => grid.cross(Door { cell, side })?.cell)
      ) {
        if shape.has(next) or (puzzle.clues.get(next) else region.color) != region.color {
          continue
        }

        larger[(shape + [next]).sorted_by(cell => (cell.row, cell.column))] = true
      }
    }

    shapes = larger.keys()
  }

  shapes.filter(
    shape => puzzle.clues.all((cell, color) => color != region.color or shape.has(cell))
  )
}

// The regions' sizes add up to the grid's, so shapes that don't overlap cover it.
fn count_tilings(choices: [List<List<Cell>>], used: [Cell]) -> Int {
  shapes = choices.first() else return 1
  shapes.sum(shape => if shape.any(cell => used.has(cell)) {
    0
  } else {
    count_tilings(choices[1..], used + shape)
  })
}
