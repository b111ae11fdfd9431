import ../rules/samples { board_of, torus }

test "before it's folded, the globe is the board" {
  patches =
    Globe(board_of(["RB", "RR"], torus), 36).patches(Pose { fold: 0.0, spin: 0.0, tilt: 0.0 })
  blue = patches.filter(it => it.ink == :land(:blue))
  expect blue.size == 18 * 18 and blue[0].path == "M0 -707 39 -707 39 -668 0 -668z"

  // Blue has four sides, and the two that are on seams show at both ends.
  expect patches.count(it => it.ink == :border) == 6 * 18
  expect patches.first_where(it => it.ink == :second_seam)?.path == "M-707 -707 -707 -668"
}

test "nearer patches are drawn later" {
  patches =
    Globe(board_of(["RB", "RR"], torus), 36).patches(Pose { fold: 1.0, spin: 1.0, tilt: 0.5 })
  for at in 1..patches.size { expect patches[at - 1].depth <= patches[at].depth }
}
