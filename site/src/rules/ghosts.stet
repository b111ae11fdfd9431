// The copies of the board that lie beyond its seams. The board and its ghosts make up a flat sheet,
// on which the board's own cells keep their rows and columns.
import ./gluing { Gluing, Side }
import ./grid { Cell, Door, Grid }

pub type Turns = Int where 0 <= it <= 3

// `place` counts whole boards from the real one. A ghost is mirrored from left to right first, and
// then given its quarter turns clockwise.
pub data Ghost { place: Cell, is_mirrored: Bool, turns: Turns }

const original = Ghost { place: Cell { row: 0, column: 0 }, is_mirrored: false, turns: 0 }

table mirrored(side: Side) -> Side {
  :left   => :right
  :right  => :left
  :top    => :top
  :bottom => :bottom
}

// Which of the board's sides faces this way in the ghost.
fn Ghost.source_side(self, facing: Side) -> Side {
  side = Side.all[(Int(facing) + 4 - @turns) % 4]
  if @is_mirrored { mirrored(side) } else { side }
}

// Which of the board's cells the ghost shows at this cell of the sheet.
fn Ghost.source_cell(self, grid: Grid, cell: Cell) -> Cell {
  last = grid.width - 1
  (down, across) = (cell.row - @place.row * grid.width, cell.column - @place.column * grid.width)
  (row, column) = match @turns {
    0 => (down, across)
    1 => (last - across, down)
    2 => (last - down, last - across)
    else => (across, last - down)
  }

  Cell { row, column: if @is_mirrored { last - column } else { column } }
}

// The next ghost in that direction, turned so that the glued edges lie together.
fn Ghost.beyond(self, gluing: Gluing, facing: Side) -> Ghost? {
  side = @source_side(facing)
  if gluing.seam(side) == :open { return none }
  is_mirrored = @is_mirrored != (gluing.seam(side) == :twisted)
  partner = gluing.pairing.partner(side)
  unturned = if is_mirrored { mirrored(partner) } else { partner }
  turns = (Int(facing.opposite) + 4 - Int(unturned)) % 4
  Ghost { place: @place.beside(facing), is_mirrored, turns }
}

fn ghost_at(gluing: Gluing, place: Cell) -> Ghost? {
  claim if -1 <= place.row <= 1 and -1 <= place.column <= 1 and result is some(ghost) {
    ghost.place == place
  }

  vertical = if place.row < 0 { Side.top } else { :bottom }
  horizontal = if place.column < 0 { Side.left } else { :right }
  if place == original.place { return original }
  if place.column == 0 { return original.beyond(gluing, vertical) }
  if place.row == 0 { return original.beyond(gluing, horizontal) }

  // In some worlds just three cells meet at a corner, so the two ways round it lead to different
  // ghosts. Either would be a lie along one of its edges, so the corner is left empty.
  one_way = (try original.beyond(gluing, vertical)).beyond(gluing, horizontal)
  other_way = (try original.beyond(gluing, horizontal)).beyond(gluing, vertical)
  if one_way == other_way { one_way } else { none }
}

pub fn ghosts_of(gluing: Gluing) -> List<Ghost> {
  claim every ghost: Ghost {
    result.has(ghost)
      == (-1 <= ghost.place.row <= 1
        and -1 <= ghost.place.column <= 1
        and ghost != original
        and ghost_at(gluing, ghost.place) == ghost)
  }

  places = [-1, 0, 1].flat_map(row => [-1, 0, 1].map(column => Cell { row, column }))
  prove every place: Cell {
    places.has(place) == (-1 <= place.row <= 1 and -1 <= place.column <= 1)
  }

  all = places.filter_map(place => ghost_at(gluing, place))
  prove every place in places {
    if ghost_at(gluing, place) is some(ghost) { all.has(ghost) }
  }

  prove every ghost: Ghost {
    if places.has(ghost.place) and ghost_at(gluing, ghost.place) == ghost { all.has(ghost) }
  }

  all.filter(ghost => ghost != original)
}

pub fn ghost_under(grid: Grid, cell: Cell) -> Ghost? {
  place = Cell { row: try boards_away(grid, cell.row), column: try boards_away(grid, cell.column) }
  ghost_at(grid.gluing, place)
}

fn boards_away(grid: Grid, line: Int) -> Int? {
  if line < -grid.width or line >= 2 * grid.width { return none }
  if line < 0 { -1 } else if line < grid.width { 0 } else { 1 }
}

// The board's cell that's shown at this cell of the sheet, if any is.
pub fn shown_cell(grid: Grid, cell: Cell) -> Cell? {
  claim if result is some(shown) { grid.has(shown) }
  claim if grid.has(cell) { result == cell }

  ghost_under(grid, cell)?.source_cell(grid, cell)
}

pub fn shown_door(grid: Grid, door: Door) -> Door? {
  claim result?.cell == shown_cell(grid, door.cell)
  claim if grid.has(door.cell) { result == door }

  ghost = try ghost_under(grid, door.cell)
  Door { cell: ghost.source_cell(grid, door.cell), side: ghost.source_side(door.side) }
}

// What lies just beyond an edge is what a step across that edge arrives at.
pub proof fn ghosts_match_the_seams(grid: Grid, door: Door) {
  require grid.has(door.cell)
  claim shown_door(grid, Door { cell: door.cell.beside(door.side), side: door.side.opposite })
    == grid.cross(door)
}

// However deep in the ghosts, and on the corner ones too, a step on the sheet is a step in the
// world.
pub proof fn the_sheet_matches_the_world(grid: Grid, from: Door, to: Door) {
  require to.cell.row == from.cell.row + from.side.down
  require to.cell.column == from.cell.column + from.side.across
  require to.side == from.side.opposite
  claim if shown_door(grid, from) is some(here) and shown_door(grid, to) is some(there) {
    grid.cross(here) == there
  }
}
