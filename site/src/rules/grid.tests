import ./gluing { Pairing, Seam, worlds }

// Steps up from the second cell of a 5 by 5 grid's top row.
fn step_off_top(pairing: Pairing, first: Seam) -> (Int, Int, Side)? {
  grid = Grid { width: 5, gluing: Gluing { pairing, first } }
  arrival = try grid.cross(Door { cell: Cell { row: 0, column: 1 }, side: :top })
  (arrival.cell.row, arrival.cell.column, arrival.side)
}

test step_off_top {
  :top_bottom, :open    => none
  :top_bottom, :plain   => some((4, 1, :bottom))
  :top_bottom, :twisted => some((4, 3, :bottom))
  :top_left, :plain     => some((1, 0, :left))
  :top_left, :twisted   => some((3, 0, :left))
  :top_right, :plain    => some((3, 4, :right))
  :top_right, :twisted  => some((1, 4, :right))
}

// Counts the points where cells meet, by walking round each one in both directions.
fn count_corners(grid: Grid) -> Int {
  var seen = Set<(Door, Int)>(), walks = 0
  doors = grid.cells().flat_map(cell => Side.all.map(side => Door { cell, side }))
  for start in doors {
    for first_turn in [1, 3] {
      var door = start, turn = first_turn
      if not seen.has((door, turn)) { walks += 1 }
      while not seen.has((door, turn)) {
        seen.add((door, turn))
        arrival = grid.cross(door) else panic("a world has no open edge")

        // A twisted seam swaps the walker's left and right.
        is_seam = not grid.has(door.cell.beside(door.side))
        if is_seam and grid.gluing.seam(door.side) == :twisted { turn = 4 - turn }
        door = Door { ..arrival, side: Side.all[(Int(arrival.side) + turn) % 4] }
      }
    }
  }

  walks / 2
}

test "each world's name agrees with its Euler characteristic" {
  for world in worlds {
    (edges, faces) = (18, 9)
    euler = count_corners(Grid { width: 3, gluing: world }) - edges + faces
    is_one_sided = world.first == :twisted or world.second == :twisted
    expect (euler, is_one_sided) == match world.shape() {
      :sphere => (2, false)
      :torus => (0, false)
      :projective_plane => (1, true)
      :klein_bottle => (0, true)
    }
  }
}
