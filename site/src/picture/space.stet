// Points in three dimensions. x runs right, y runs down, and z runs toward the viewer.

pub const full_turn = 6.283185307179586

pub data Point { x: F64, y: F64, z: F64 }

pub fn Point.minus(self, other: Point) -> Point {
  Point { x: @x - other.x, y: @y - other.y, z: @z - other.z }
}

pub fn Point.scaled(self, factor: F64) -> Point {
  Point { x: @x * factor, y: @y * factor, z: @z * factor }
}

pub fn Point.toward(self, other: Point, share: F64) -> Point { @minus(@minus(other).scaled(share)) }

pub fn Point.dot(self, other: Point) -> F64 { @x * other.x + @y * other.y + @z * other.z }

pub fn Point.length(self) -> F64 { @dot(self).sqrt() }

pub fn Point.cross(self, other: Point) -> Point {
  Point {
    x: @y * other.z - @z * other.y,
    y: @z * other.x - @x * other.z,
    z: @x * other.y - @y * other.x,
  }
}

// Spins the point about the upright axis, and then tips it. The angles are in radians.
pub fn Point.turned(self, spin: F64, tilt: F64) -> Point {
  depth = @z * spin.cos() - @x * spin.sin()
  Point {
    x: @x * spin.cos() + @z * spin.sin(),
    y: @y * tilt.cos() + depth * tilt.sin(),
    z: depth * tilt.cos() - @y * tilt.sin(),
  }
}
