// A slow, plain solver to check the real ones against. It shares only `Grid.cross` with them.
import ./board { Region }
import ./gluing { Side, worlds }
import ./grid { Cell, Door, Grid }
import ./puzzle { Puzzle }

// How many answers the clues have, over all twelve worlds.
pub fn count_answers(puzzle: Puzzle) -> Int {
  worlds.sum(world => {
    grid = Grid { width: puzzle.width(), gluing: world }
    choices = puzzle.regions.map(region => placements(puzzle, grid, region))
    count_tilings(choices.sorted_by(shapes => shapes.size), [])
  })
}

// Whether some region has nowhere to go on a board with no seams.
pub fn has_to_cross_an_edge(puzzle: Puzzle) -> Bool {
  puzzle.regions.any(
    region => placements(puzzle, Grid { width: puzzle.width() }, region).is_empty()
  )
}

// How many worlds have a place for each region, given the clues alone.
pub fn count_standing_worlds(puzzle: Puzzle) -> Int {
  worlds.count(world => {
    grid = Grid { width: puzzle.width(), gluing: world }
    puzzle.regions.all(region => not placements(puzzle, grid, region).is_empty())
  })
}

// Every connected set of the region's size that has its clues and no others.
fn placements(puzzle: Puzzle, grid: Grid, region: Region) -> List<List<Cell>> {
  var shapes: List<List<Cell>> = [[region.home]]
  for _ in 1..region.size {
    var larger = Map<List<Cell>, Bool>()
    for shape in shapes {
      for next in shape.flat_map(
        cell => Side.all.filter_map(side => grid.cross(Door { cell, side })?.cell)
      ) {
        if shape.has(next) or (puzzle.clues.get(next) else region.color) != region.color {
          continue
        }

        larger[(shape + [next]).sorted_by(cell => (cell.row, cell.column))] = true
      }
    }

    shapes = larger.keys()
  }

  shapes.filter(
    shape => puzzle.clues.all((cell, color) => color != region.color or shape.has(cell))
  )
}

// The regions' sizes add up to the grid's, so shapes that don't overlap cover it.
fn count_tilings(choices: [List<List<Cell>>], used: [Cell]) -> Int {
  shapes = choices.first() else return 1
  shapes.sum(shape => if shape.any(cell => used.has(cell)) {
    0
  } else {
    count_tilings(choices[1..], used + shape)
  })
}
