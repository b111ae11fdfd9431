// A solved board, folded up into its surface and drawn as flat patches from back to front.
import ../rules/board { Board, Color }
import ../rules/gluing { Side }
import ../rules/grid { Cell, Door }
import ./paths
import ./space { Point }
import ./surfaces { point_on, side_of_crossing }

const light = Point { x: -0.36, y: -0.48, z: 0.8 }

// Lines are drawn as if they were this much nearer, so that their own facets don't cover them.
const line_lift = 0.05

// A frame's time goes by its number of paths, so the borders in a layer this deep share one.
const border_layer = 0.025

// However few the facets, their sides pass through about this many points along each edge.
const points_across = 56

// What a piece of the surface shows.
pub type Feature = land(Color) | border | first_seam | second_seam

// These hold indexes into a globe's points. A facet is made of triangles, and a line has none.
data Triangle { a: Int, b: Int, c: Int }

data Piece {
  feature: Feature,
  corners: List<Int>,
  triangles: List<Triangle> = [],
  is_cut: Bool = false,
}

pub type Globe { flat: List<Point>, folded: List<Point>, pieces: List<Piece> }

// `fold` runs from 0 for the flat board to 1 for the closed surface.
pub data Pose { fold: F64, spin: F64, tilt: F64 }

// `path` stays within 1,000 units of the origin, and `brightness` is a percentage.
pub data Patch { feature: Feature, path: Text, brightness: Int, depth: F64 }

// About `facets_across` facets run along each edge.
pub fn Globe.new(board: Board, facets_across: Int) -> Globe {
  require board.grid.width <= facets_across <= points_across

  (width, world) = (board.grid.width, board.grid.gluing)
  mesh = Mesh { width, per_cell: facets_across / width, steps: points_across / facets_across }
  shares = List.filled_by(mesh.across() + 1, at => F64(at) / F64(mesh.across()))
  flat = shares.flat_map(y => shares.map(x => Point { x, y, z: 0.0 }))
  folded = flat.map(point => point_on(world, point.x, point.y))
  sides = folded.map(point => side_of_crossing(world, point))
  var globe = Globe { flat: fitted(flat), folded: fitted(folded), pieces: [] }
  for piece in pieces_of(board, mesh, folded) { globe.add(piece, sides) }
  globe
}

// A piece is drawn wholly over or under another, so two that cross would show as saw teeth. This
// cuts a piece in two where the surface passes through itself.
fn Globe.add(edit self, piece: Piece, sides: [F64]) {
  Piece { feature, corners, .. } = piece
  if corners.all(at => sides[at] >= 0.0) or corners.all(at => sides[at] <= 0.0) {
    @pieces.push(piece)
    return
  }

  var above = List<Int>(), below = List<Int>()
  for index, from in corners {
    if sides[from] >= 0.0 { above.push(from) }
    if sides[from] <= 0.0 { below.push(from) }

    // A facet closes up, and a line doesn't.
    to = corners.get(index + 1) else if feature is :land(_) { corners[0] } else { from }
    if sides[from] * sides[to] >= 0.0 { continue }
    share = sides[from] / (sides[from] - sides[to])
    above.push(@flat.size)
    below.push(@flat.size)
    @flat.push(@flat[from].toward(@flat[to], share))
    @folded.push(@folded[from].toward(@folded[to], share))
  }

  for half in [above, below] {
    fan = List.filled_by(if feature is :land(_) { half.size - 2 } else { 0 }, at => Triangle {
      a: half[0],
      b: half[at + 1],
      c: half[at + 2],
    })

    @pieces.push(Piece { feature, corners: half, triangles: fan, is_cut: true })
  }
}

pub fn Globe.patches(self, pose: Pose) -> List<Patch> {
  points = List.filled_by(
    @flat.size,
    at => @flat[at].toward(@folded[at], pose.fold).turned(pose.spin, pose.tilt),
  )
  frame = Frame { texts: points.map(it => "{to_units(it.x)} {to_units(it.y)}"), points }
  var patches = List<Patch>(), borders = Map<Int, Text>()
  for piece in @pieces {
    patch = frame.patch(piece, pose.fold)
    if patch.feature == :border {
      layer = (patch.depth / border_layer).round().to_int_clamped()
      borders.get_or_insert(layer, "").add(patch.path)
    } else {
      patches.push(patch)
    }
  }

  for layer, path in borders {
    patches.push(Patch {
      feature: :border,
      path,
      brightness: 100,
      depth: F64(layer) * border_layer,
    })
  }

  patches.sort_by(it => it.depth)
  patches
}

// A globe's points in one pose, and how each is written in a path.
data Frame { points: List<Point>, texts: List<Text> }

fn Frame.patch(self, piece: Piece, fold: F64) -> Patch {
  Piece { feature, corners, triangles, is_cut } = piece
  depth = corners.sum(at => @points[at].z) / F64(corners.size)
  if feature is not :land(_) {
    // Where a line passes through the surface, a lift would show its hidden half.
    lift = if is_cut { line_lift * (1.0 - fold) } else { line_lift }
    return Patch { feature, path: @path(corners), brightness: 100, depth: depth + lift }
  }

  var normal = Point { x: 0.0, y: 0.0, z: 0.0 }, clockwise = 0
  for triangle in triangles {
    part = @normal(triangle)
    normal = normal.minus(part)
    if part.z > 0.0 { clockwise += 1 }
  }

  // A facet that bends away over the surface's rim covers more than its sides enclose, and the
  // notches would show as saw teeth.
  is_bent = 0 < clockwise < triangles.size
  path = if is_bent {
    triangles.map(it => @clockwise_path(it)).join("")
  } else {
    @path(corners) + "z"
  }

  // Some of these surfaces have no outside, so both faces are lit alike.
  facing = normal.dot(light).abs() / max(normal.length(), 1e-12)
  Patch { feature, path, brightness: (62.0 + 38.0 * facing).to_int_clamped(0, 100), depth }
}

// Its z is positive if the triangle runs clockwise on the screen.
fn Frame.normal(self, triangle: Triangle) -> Point {
  Triangle { a, b, c } = triangle
  @points[b].minus(@points[a]).cross(@points[c].minus(@points[a]))
}

// In one path, triangles that ran opposite ways would cancel out.
fn Frame.clockwise_path(self, triangle: Triangle) -> Text {
  Triangle { a, b, c } = triangle
  @path(if @normal(triangle).z > 0.0 { [a, b, c] } else { [a, c, b] }) + "z"
}

fn Frame.path(self, corners: [Int]) -> Text { "M" + corners.map(at => @texts[at]).join(" ") }

fn to_units(length: F64) -> Int { (length * 1000.0).round().to_int_clamped() }

// Centers the points on the origin, and scales them to fill a ball of radius 1.
fn fitted(points: [Point]) -> List<Point> {
  center = Point {
    x: midrange(points.map(point => point.x)),
    y: midrange(points.map(point => point.y)),
    z: midrange(points.map(point => point.z)),
  }

  radius = points.map(point => point.minus(center).length()).max() else 1.0
  points.map(point => point.minus(center).scaled(1.0 / radius))
}

fn midrange(values: [F64]) -> F64 { ((values.min() else 0.0) + (values.max() else 0.0)) / 2.0 }

fn pieces_of(board: Board, mesh: Mesh, folded: [Point]) -> List<Piece> {
  var pieces = List<Piece>()
  for cell, color in board.paint { pieces.append(mesh.facets(cell, color, folded)) }
  for door in paths.borders(board) { pieces.append(mesh.line(door, :border)) }
  for door in paths.grid_lines(board.grid) {
    if board.grid.has(door.cell.beside(door.side)) { continue }
    is_first = board.grid.gluing.pairing.is_first(door.side)
    pieces.append(mesh.line(door, if is_first { :first_seam } else { :second_seam }))
  }

  pieces
}

// A finer grid that's laid over the board's. A facet's side goes from point to point in `steps`.
data Mesh { width: Int, per_cell: Int, steps: Int }

fn Mesh.cell_length(self) -> Int { @per_cell * @steps }

fn Mesh.across(self) -> Int { @width * @cell_length() }

// The index of the point that's so many steps down and right from a cell's top left corner.
fn Mesh.point(self, cell: Cell, down: Int, right: Int) -> Int {
  (cell.row * @cell_length() + down) * (@across() + 1) + cell.column * @cell_length() + right
}

fn Mesh.facets(self, cell: Cell, color: Color, folded: [Point]) -> List<Piece> {
  row = @across() + 1
  List.filled_by(@per_cell * @per_cell, at => {
    var corner = @point(cell, at / @per_cell * @steps, at % @per_cell * @steps)
    var corners = List<Int>()
    for stride in [1, row, -1, -row] {
      for _ in 0..@steps {
        corners.push(corner)
        corner += stride
      }
    }

    squares = List.filled_by(@steps * @steps, it => corner + it / @steps * row + it % @steps)
    triangles = squares.flat_map(it => halves([it, it + 1, it + row + 1, it + row], folded))
    Piece { feature: :land(color), corners, triangles }
  })
}

// Splits a square along its shorter diagonal, which keeps closer to the surface.
fn halves(square: [Int; 4], folded: [Point]) -> List<Triangle> {
  [a, b, c, d] = square
  if folded[a].minus(folded[c]).length() <= folded[b].minus(folded[d]).length() {
    [Triangle { a, b, c }, Triangle { a, b: c, c: d }]
  } else {
    [Triangle { a, b, c: d }, Triangle { a: b, b: c, c: d }]
  }
}

fn Mesh.line(self, door: Door, feature: Feature) -> List<Piece> {
  List.filled_by(@per_cell, at => Piece {
    feature,
    corners: List.filled_by(@steps + 1, step => @along(door, at * @steps + step)),
  })
}

fn Mesh.along(self, door: Door, distance: Int) -> Int {
  match door.side {
    :top => @point(door.cell, 0, distance)
    :bottom => @point(door.cell, @cell_length(), distance)
    :left => @point(door.cell, distance, 0)
    :right => @point(door.cell, distance, @cell_length())
  }
}
