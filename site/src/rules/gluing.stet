// The ways to join a square's four edges in two pairs.
import json { Json }

pub table Side | opposite: Side | down: Int | across: Int {
  top          | :bottom        | -1        | 0
  right        | :left          | 0         | 1
  bottom       | :top           | 1         | 0
  left         | :right         | 0         | -1
}

// Choosing the top edge's partner settles the other pair too.
pub table Pairing | first: (Side, Side) | second: (Side, Side) {
  top_bottom      | (:top, :bottom)     | (:left, :right)
  top_left        | (:top, :left)       | (:bottom, :right)
  top_right       | (:top, :right)      | (:bottom, :left)
}

// Whatever crosses a twisted seam comes back as its mirror image. Nothing crosses an open one.
pub type Seam = open | plain | twisted

// A gluing with no open seam is called a world.
pub data Gluing { pairing: Pairing = :top_bottom, first: Seam = :open, second: Seam = :open }

Side is Json
Pairing is Json
Seam is Json
Gluing is Json

pub const worlds: List<Gluing> = Pairing.all.flat_map(pairing => [
  Gluing { pairing, first: :plain, second: :plain },
  Gluing { pairing, first: :plain, second: :twisted },
  Gluing { pairing, first: :twisted, second: :plain },
  Gluing { pairing, first: :twisted, second: :twisted },
])

pub table Shape    | title: Str {
  torus            | "torus"
  sphere           | "sphere"
  klein_bottle     | "Klein bottle"
  projective_plane | "projective plane"
}

pub fn Pairing.is_first(self, side: Side) -> Bool { side == @first.0 or side == @first.1 }

pub fn Pairing.partner(self, side: Side) -> Side {
  (one, other) = if @is_first(side) { @first } else { @second }
  if side == one { other } else { one }
}

// The four edges always make two pairs.
claim every pairing: Pairing {
  every side: Side {
    pairing.partner(side) != side and pairing.partner(pairing.partner(side)) == side
  }
}

pub fn Gluing.seam(self, side: Side) -> Seam {
  if @pairing.is_first(side) { @first } else { @second }
}

pub fn Gluing.with_seam(self, side: Side, seam: Seam) -> Gluing {
  if @pairing.is_first(side) {
    Gluing { ..self, first: seam }
  } else {
    Gluing { ..self, second: seam }
  }
}

// Joins two edges with a plain seam. The other seam is kept if it can be.
pub fn Gluing.joining(self, one: Side, other: Side) -> Gluing {
  require one != other
  claim result.pairing.partner(one) == other and result.seam(one) == :plain

  if @pairing.partner(one) == other { return @with_seam(one, :plain) }
  pairing = Pairing.all.first_where(it => it.partner(one) == other) else panic("edges always pair")
  Gluing { pairing }.with_seam(one, :plain)
}

// The direction of the edge's arrow. Of each pair, one always runs clockwise round the square, and
// the other does too if the seam is twisted.
pub fn Gluing.runs_clockwise(self, side: Side) -> Bool {
  side == @pairing.first.0 or side == @pairing.second.0 or @seam(side) == :twisted
}

pub fn Gluing.is_world(self) -> Bool { @first != :open and @second != :open }

pub fn Gluing.is_unglued(self) -> Bool { @first == :open and @second == :open }

// Whether closing this gluing's open seams can make that world.
pub fn Gluing.can_become(self, world: Gluing) -> Bool {
  if @is_unglued() { return true }
  @pairing == world.pairing
    and (@first == :open or @first == world.first)
    and (@second == :open or @second == world.second)
}

pub fn Gluing.shape(self) -> Shape {
  require @is_world()

  shape_of(@pairing, @first == :twisted, @second == :twisted)
}

table shape_of(pairing: Pairing, is_first_twisted: Bool, is_second_twisted: Bool) -> Shape {
  :top_bottom | false | false => :torus
  :top_bottom | true  | true  => :projective_plane
  :top_bottom | _     | _     => :klein_bottle
  _           | false | false => :sphere
  _           | true  | true  => :klein_bottle
  _           | _     | _     => :projective_plane
}
