// A solved board, folded up into its surface and drawn as flat patches from back to front.
import ../rules/board { Board, Color }
import ../rules/gluing { Side }
import ../rules/grid { Cell, Door }
import ./paths
import ./space { Point }
import ./surfaces { point_on }

const light = Point { x: -0.36, y: -0.48, z: 0.8 }

// Lines are drawn as if they were this much nearer, so that their own facets don't cover them.
const line_lift = 0.05

pub type Ink = land(Color) | border | first_seam | second_seam

// `corners` are indexes into a globe's points.
data Piece { ink: Ink, corners: List<Int> }

pub type Globe { flat: List<Point>, folded: List<Point>, pieces: List<Piece> }

// `fold` runs from 0 for the flat board to 1 for the closed surface.
pub data Pose { fold: F64, spin: F64, tilt: F64 }

// `path` stays within 1,000 units of the origin, and `brightness` is a percentage.
pub data Patch { ink: Ink, path: Text, brightness: Int, depth: F64 }

// About `facets_across` facets run along each edge.
pub fn Globe.new(board: Board, facets_across: Int) -> Globe {
  mesh = Mesh { width: board.grid.width, per_cell: facets_across / board.grid.width }
  shares = List.filled_by(mesh.across() + 1, at => F64(at) / F64(mesh.across()))
  flat = shares.flat_map(y => shares.map(x => Point { x, y, z: 0.0 }))
  folded = flat.map(point => point_on(board.grid.gluing, point.x, point.y))
  Globe { flat: fitted(flat), folded: fitted(folded), pieces: pieces_of(board, mesh) }
}

pub fn Globe.patches(self, pose: Pose) -> List<Patch> {
  points = List.filled_by(
    @flat.size,
    at => @flat[at].toward(@folded[at], pose.fold).turned(pose.spin, pose.tilt),
  )
  var patches = @pieces.map(piece => patch(piece.ink, piece.corners.map(at => points[at])))
  patches.sort_by(it => it.depth)
  patches
}

fn patch(ink: Ink, corners: [Point]) -> Patch {
  path = "M" + corners.map(point => "{to_units(point.x)} {to_units(point.y)}").join(" ")
  depth = corners.sum(point => point.z) / F64(corners.size)
  [a, b, c, d] = corners else return Patch { ink, path, brightness: 100, depth: depth + line_lift }

  // Some of these surfaces have no outside, so both faces are lit alike.
  normal = c.minus(a).cross(d.minus(b))
  facing = normal.dot(light).abs() / max(normal.length(), 1e-12)
  Patch { ink, path: path + "z", brightness: (62.0 + 38.0 * facing).to_int_clamped(0, 100), depth }
}

fn to_units(length: F64) -> Int { (length * 1000.0).round().to_int_clamped() }

// Centers the points on the origin, and scales them to fill a ball of radius 1.
fn fitted(points: [Point]) -> List<Point> {
  center = Point {
    x: midrange(points.map(point => point.x)),
    y: midrange(points.map(point => point.y)),
    z: midrange(points.map(point => point.z)),
  }

  radius = points.map(point => point.minus(center).length()).max() else 1.0
  points.map(point => point.minus(center).scaled(1.0 / radius))
}

fn midrange(values: [F64]) -> F64 { ((values.min() else 0.0) + (values.max() else 0.0)) / 2.0 }

fn pieces_of(board: Board, mesh: Mesh) -> List<Piece> {
  var pieces = List<Piece>()
  for cell, color in board.paint { pieces.append(mesh.facets(cell, color)) }
  for door in paths.borders(board) { pieces.append(mesh.line(door, :border)) }
  for door in paths.grid_lines(board.grid) {
    if board.grid.has(door.cell.beside(door.side)) { continue }
    is_first = board.grid.gluing.pairing.is_first(door.side)
    pieces.append(mesh.line(door, if is_first { :first_seam } else { :second_seam }))
  }

  pieces
}

// A finer grid that's laid over the board's.
data Mesh { width: Int, per_cell: Int }

fn Mesh.across(self) -> Int { @width * @per_cell }

// The index of the point that's so many facets down and right from a cell's top left corner.
fn Mesh.point(self, cell: Cell, down: Int, right: Int) -> Int {
  (cell.row * @per_cell + down) * (@across() + 1) + cell.column * @per_cell + right
}

fn Mesh.facets(self, cell: Cell, color: Color) -> List<Piece> {
  List.filled_by(@per_cell * @per_cell, at => {
    corner = @point(cell, at / @per_cell, at % @per_cell)
    below = corner + @across() + 1
    Piece { ink: :land(color), corners: [corner, corner + 1, below + 1, below] }
  })
}

fn Mesh.line(self, door: Door, ink: Ink) -> List<Piece> {
  List.filled_by(@per_cell, at => Piece { ink, corners: [@along(door, at), @along(door, at + 1)] })
}

fn Mesh.along(self, door: Door, distance: Int) -> Int {
  match door.side {
    :top => @point(door.cell, 0, distance)
    :bottom => @point(door.cell, @per_cell, distance)
    :left => @point(door.cell, distance, 0)
    :right => @point(door.cell, distance, @per_cell)
  }
}
