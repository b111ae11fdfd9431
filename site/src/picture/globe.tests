import ../rules/gluing { worlds }
import ../rules/levels { levels }
import ../rules/samples { board_of, torus }

test "before it's folded, the globe is the board" {
  patches =
    Globe(board_of(["RB", "RR"], torus), 36).patches(Pose { fold: 0.0, spin: 0.0, tilt: 0.0 })
  blue = patches.filter(it => it.feature == :land(:blue))
  expect blue.size == 18 * 18 and blue[0].path == "M0 -707 39 -707 39 -668 0 -668z"

  // Blue has four sides, and the two that are on seams show at both ends.
  expect patches.filter(it => it.feature == :border).sum(it => it.path.bytes.count(c => c == 'M'))
    == 6 * 18
  expect patches.first_where(it => it.feature == :second_seam)?.path == "M-707 -707 -707 -668"
}

test "nearer patches are drawn later" {
  patches =
    Globe(board_of(["RB", "RR"], torus), 36).patches(Pose { fold: 1.0, spin: 1.0, tilt: 0.5 })
  for at in 1..patches.size { expect patches[at - 1].depth <= patches[at].depth }
}

// How far down the drawing goes in each column of the picture, or how far up if `way` is -1.
fn skyline(patches: [Patch], way: Int) -> List<Int> {
  column_width = 8
  var farthest = Map<Int, Int>()
  for patch in patches.filter(it => it.feature is :land(_)) {
    for shape in patch.path.replace("z", "").split('M') {
      numbers = shape.words().list().map(word => word.to_int() else panic("it should be a number"))
      for at in 0..numbers.size by 2 {
        (x, y) = (numbers[at], way * numbers[at + 1])
        (to_x, to_y) = (numbers[(at + 2) % numbers.size], way * numbers[(at + 3) % numbers.size])
        if x == to_x { continue }
        for column in min(x, to_x).ceil_div(column_width)..=max(x, to_x).floor_div(column_width) {
          here = y + (to_y - y) * (column * column_width - x) / (to_x - x)
          farthest[column] = max(here, farthest.get(column) else here)
        }
      }
    }
  }

  farthest.keys().sorted().map(column => farthest.get(column) else panic("it's a key"))
}

// A notch counts if it's over a pixel deep, which is five units.
fn count_notches(heights: [Int]) -> Int {
  var notches = 0, extreme = heights[0], is_rising = true
  for height in heights {
    if (height > extreme) == is_rising {
      extreme = height
    } else if (height - extreme).abs() > 5 {
      is_rising = not is_rising
      extreme = height
      if is_rising { notches += 1 }
    }
  }

  notches
}

test "no world's outline has saw teeth at either end, whether it's at rest or being turned" {
  set_time_limit(240s)
  globe = Globe(levels[14].puzzle.answer.glued(worlds[each(0..12)]), each(25, 56))
  for (spin, tilt) in [(0.4, 0.15), (0.4, 0.6), (2.0, 0.0), (4.0, -0.5)] {
    patches = globe.patches(Pose { fold: 1.0, spin, tilt })
    for way in [1, -1] { expect count_notches(skyline(patches, way)) == 0 }
  }
}

test "no piece passes through the surface, and cutting loses none of the board" {
  world = worlds[each(0..12)]
  globe = Globe(levels[14].puzzle.answer.glued(world), 25)
  var area = 0.0
  for piece in globe.pieces {
    for Triangle { a, b, c } in piece.triangles {
      area += globe.flat[b].minus(globe.flat[a]).cross(globe.flat[c].minus(globe.flat[a])).z / 2.0
    }

    // The mesh has 43 points each way, and any later ones are where pieces were cut.
    sides = piece.corners
      .filter(at => at < 43 * 43)
      .map(at => side_of_crossing(world, point_on(world, F64(at % 43) / 42.0, F64(at / 43) / 42.0)))
    expect sides.all(side => side >= 0.0) or sides.all(side => side <= 0.0)
  }

  // A facet that the crossing grazes, or cuts twice, has halves that overlap. That doesn't show,
  // and it adds up to one facet at most.
  expect 2.0 - 1e-9 < area < 2.0 + 2.0 / (21.0 * 21.0) + 1e-9
}
