import ./gluing { worlds }
import ./samples { cell_at, torus }

test "a seam's ghosts are flipped or turned to match" {
  expect ghosts_of(Gluing {}).is_empty()
  expect ghosts_of(Gluing { first: :twisted }) == [
    Ghost { place: cell_at(-1, 0), is_mirrored: true, turns: 0 },
    Ghost { place: cell_at(1, 0), is_mirrored: true, turns: 0 },
  ]
  expect ghosts_of(Gluing { pairing: :top_left, first: :plain }) == [
    Ghost { place: cell_at(-1, -1), is_mirrored: false, turns: 2 },
    Ghost { place: cell_at(-1, 0), is_mirrored: false, turns: 3 },
    Ghost { place: cell_at(0, -1), is_mirrored: false, turns: 1 },
  ]
}

test "a corner where three cells meet has no ghost" {
  expect ghosts_of(torus).size == 8
  expect ghosts_of(Gluing { pairing: :top_left, first: :twisted, second: :plain }).size == 5
}

test "any two cells that touch on the sheet really touch" {
  grid = Grid { width: 4, gluing: worlds[each(0..12)] }
  for row in -4..8 {
    for column in -4..8 {
      for side in Side.all {
        cell = cell_at(row, column)
        here = shown_door(grid, Door { cell, side }) else continue
        there =
          shown_door(grid, Door { cell: cell.beside(side), side: side.opposite }) else continue
        expect grid.cross(here) == there
      }
    }
  }
}
