// The Klein bottle. It stands on the plane y = 0, and lengths are in radii of its neck.
import ./space { Point, full_turn }

const half_turn = full_turn / 2.0
const body_radius = 3.8
const body_height = 7.5
const base_depth = 2.2

// The radius of the bend at the top.
const bend = 2.5

// A tube whose end meets its start with `around` reversed. It rises as the body, bends over, comes
// down through the body's side as the neck, and turns inside out as the base.
pub fn klein_bottle(along: F64, around: F64) -> Point {
  quarter = (4.0 * along).to_int_clamped(0, 3)
  share = 4.0 * along - F64(quarter)
  (across, out) = ((around * full_turn).sin(), (around * full_turn).cos())
  (sine, cosine) = ((share * half_turn).sin(), (share * half_turn).cos())
  match quarter {
    0 => {
      radius = girth(share)
      Point { x: radius * across, y: -body_height * share, z: radius * out }
    }
    1 => Point {
      x: (bend + across) * cosine - bend,
      y: -body_height - (bend + across) * sine,
      z: out,
    }
    2 => {
      (middle, breadth) = neck(1.0 - share)
      Point { x: middle - breadth * across, y: -body_height * (1.0 - share), z: out }
    }
    else => {
      radius = girth(1.0 - share)
      Point { x: -radius * across, y: base_depth * sine, z: radius * out }
    }
  }
}

// This changes its sign where the neck and the body cross, on both of them.
pub fn side_of_neck(point: Point) -> F64 {
  height = -point.y / body_height
  if not 0.0 < height < 1.0 { return 0.0 }
  (middle, breadth) = neck(height)
  outside_body = point.x.hypot(point.z) - girth(height)
  outside_neck = ((point.x - middle) / breadth).hypot(point.z) - 1.0
  outside_body - outside_neck
}

// The body's radius. `height` runs from 0 at the base to 1 at the bend.
fn girth(height: F64) -> F64 {
  1.0 + (body_radius - 1.0) * (1.0 + (height * half_turn).cos()) / 2.0
}

// The middle of a level slice of the neck, and half its breadth, which is more where the neck
// leans.
fn neck(height: F64) -> (F64, F64) {
  slope = bend * half_turn / body_height * (height * half_turn).sin()
  (bend * ((height * half_turn).cos() - 1.0), slope.hypot(1.0))
}
