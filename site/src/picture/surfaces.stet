// Where each point of the square goes when its edges are really brought together.
import ../rules/gluing { Gluing }
import ./bottle { klein_bottle, side_of_neck }
import ./space { Point, full_turn }

// `x` and `y` run from 0 to 1 across the board.
pub fn point_on(world: Gluing, x: F64, y: F64) -> Point {
  twists = (world.first == :twisted, world.second == :twisted)
  match world.pairing {
    :top_bottom => join_opposites(twists, x, y)
    :top_left => join_neighbors(twists, x, y)
    :top_right => join_neighbors(twists, 1.0 - x, y)
  }
}

// A number that changes its sign wherever the world's surface passes through itself.
pub fn side_of_crossing(world: Gluing, point: Point) -> F64 {
  side = match world.shape() {
    :klein_bottle => side_of_neck(point)
    // A cross-cap's crease lies in the plane z = 0.
    :projective_plane => point.z
    :torus | :sphere => 0.0
  }

  // A point that's right on the crossing mustn't be put to one side by rounding.
  if side.abs() < 1e-9 { 0.0 } else { side }
}

fn join_opposites(twists: (Bool, Bool), x: F64, y: F64) -> Point {
  match twists {
    (false, false) => torus(x, y)
    (true, false) => klein_bottle(y, x)
    (false, true) => klein_bottle(x, y)
    (true, true) => {
      (across, down) = (2.0 * x - 1.0, 2.0 * y - 1.0)
      cross_cap(max(across.abs(), down.abs()), down.atan2(across))
    }
  }
}

// The top meets the left, and the bottom meets the right.
fn join_neighbors(twists: (Bool, Bool), x: F64, y: F64) -> Point {
  match twists {
    // The two corners that the seams start from become the poles.
    (false, false) => {
      breadth = max(min(x + y, 2.0 - x - y), 1e-9)
      sphere((x + y) / 2.0, (x - y) / breadth / 2.0)
    }
    (true, false) => closed_cone(1.0 - x, 1.0 - y)
    (false, true) => closed_cone(x, y)

    // Cut along its diagonal, the square's two halves go together as the usual Klein bottle.
    (true, true) if x >= y => klein_bottle(x - y, (x + y - 0.5) / 2.0)
    (true, true) => klein_bottle(x - y + 1.0, (0.5 - x - y) / 2.0)
  }
}

// A plain seam rolls the square into a cone about the corner (0, 0), and a twisted one closes it.
fn closed_cone(x: F64, y: F64) -> Point {
  radius = max(max(x, y), 1e-9)
  along_rim = if x >= y { y / radius } else { 2.0 - x / radius }

  // The quarter turn keeps the plain seam out of the cross-cap's crease, where it would be hidden.
  cross_cap(radius, (along_rim / 2.0 + 0.25) * full_turn)
}

fn torus(along: F64, around: F64) -> Point {
  (ring, tube) = ((along - 0.5) * full_turn, (around - 0.5) * full_turn)
  distance = 1.0 + 0.5 * tube.cos()
  Point { x: distance * ring.sin(), y: 0.5 * tube.sin(), z: distance * ring.cos() }
}

fn sphere(down: F64, around: F64) -> Point {
  (polar, longitude) = (down * full_turn / 2.0, around * full_turn)
  Point { x: polar.sin() * longitude.sin(), y: -polar.cos(), z: polar.sin() * longitude.cos() }
}

// This takes a point of the unit disk, and sends opposite points of the rim to the same place.
fn cross_cap(radius: F64, angle: F64) -> Point {
  dome = sphere(radius / 2.0, angle / full_turn)
  Point { x: 2.0 * dome.x * dome.z, y: dome.x * dome.x - dome.z * dome.z, z: 1.7 * dome.x * dome.y }
}
