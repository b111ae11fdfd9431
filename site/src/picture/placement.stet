// Where each ghost is drawn. The pointer and the cursor find their cells another way, by
// `shown_door` and `shown_cell`, so this proves that the two agree.
import ../rules/ghosts { Ghost, ghost_under, ghosts_of, shown_door }
import ../rules/grid { Door, Grid, Width }
import ./paths { unit }

// The numbers in the CSS transform `translate(x, y) rotate(degrees) scaleX(flip)`.
pub data Placement { x: Int, y: Int, degrees: Int, flip: Int }

pub fn placement_of(ghost: Ghost, width: Width) -> Placement {
  Placement {
    x: ghost.place.column * width * unit,
    y: ghost.place.row * width * unit,
    // A ghost turns the short way round as it slides out.
    degrees: if ghost.turns == 3 { -90 } else { 90 * ghost.turns },
    flip: if ghost.is_mirrored { -1 } else { 1 },
  }
}

// A point that stands for one side of one cell: halfway from the cell's middle to that side. The
// board's middle is the origin.
spec fn point_for(grid: Grid, door: Door) -> (Int, Int) {
  first_middle = unit / 2 - grid.width * unit / 2
  (
    first_middle + door.cell.column * unit + door.side.across * (unit / 4),
    first_middle + door.cell.row * unit + door.side.down * (unit / 4),
  )
}

// Whether CSS moves the one point to the other. It applies a transform from right to left, and
// since y runs down the page, a positive angle is clockwise.
spec fn moves(placement: Placement, from: (Int, Int), to: (Int, Int)) -> Bool {
  (x, y) = (placement.flip * from.0, from.1)
  turned = (to.0 - placement.x, to.1 - placement.y)
  match placement.degrees {
    0 => turned == (x, y)
    90 => turned == (-y, x)
    180 => turned == (-x, -y)
    -90 => turned == (y, -x)
    else => false
  }
}

// Whether the ghost draws this door of the board at that door of the sheet.
spec fn draws(grid: Grid, ghost: Ghost, door: Door, seen: Door) -> Bool {
  grid.has(door.cell)
    and moves(placement_of(ghost, grid.width), point_for(grid, door), point_for(grid, seen))
}

// Anywhere off the board, the pointer gets just what's drawn there, and nothing where nothing is.
pub proof fn the_pointer_gets_what_is_drawn(grid: Grid, seen: Door, door: Door) {
  require not grid.has(seen.cell)
  claim (shown_door(grid, seen) == door)
    == any ghost in ghosts_of(grid.gluing) { draws(grid, ghost, door, seen) }

  prove every ghost in ghosts_of(grid.gluing) {
    draws(grid, ghost, door, seen)
      == (ghost_under(grid, seen.cell) == ghost and shown_door(grid, seen) == door)
  }

  prove if ghost_under(grid, seen.cell) is some(ghost) { ghosts_of(grid.gluing).has(ghost) }
}
