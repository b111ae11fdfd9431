// What a drag across the sheet does to a game. It works the same on a ghost as on the board.
import ./board { Color, Region, painted_count }
import ./game { Game, only_pencils_in }
import ./ghosts { shown_cell, shown_door }
import ./gluing { Side }
import ./grid { Cell, Door, Grid }

pub table Tool | title: Str {
  color        | "Color"
  border       | "Border"
  erase        | "Erase"
}

// A point on the sheet, measured in cells from the board's top left corner.
pub data Spot { x: F64, y: F64 }

// The square of the sheet that's shown, which runs from `low` to `high` both across and down.
pub data Picture { low: F64, high: F64 }

pub fn Picture.has(self, spot: Spot) -> Bool { @low <= spot.x <= @high and @low <= spot.y <= @high }

// A drag takes in a line when it passes this close to the line's middle. That's under half a cell,
// so a shaky drag along one line leaves alone those that cross it.
const line_reach = 0.27

// The eraser clears a cell from this close to its middle, which a drag along a line never is.
const cell_reach = 0.45
const samples_per_cell = 10.0

pub type Stroke {
  tool: Tool,
  // Such a stroke makes or removes only the marks of the world that's tried on.
  pub readonly is_pencil: Bool,
  pub readonly brush: Region?,
  // The pointer may leave this and come back, and does nothing while it's out.
  picture: Picture,
  at: Spot,
  // A tap on a cell that already has the brush's color clears it.
  tapped_cell: Cell? = none,
  // The first line that a stroke meets decides whether it draws borders or removes them.
  is_drawing: Bool? = none,
}
  // Borders are always ink.
  claim not (@is_pencil and @tool == :border)

pub fn Stroke.begin(
  edit game: Game,
  tool: Tool,
  brush: Region?,
  picture: Picture,
  at: Spot,
  is_pencil: Bool = false,
) -> Stroke {
  require not (is_pencil and tool == :border)
  claim result.is_pencil == is_pencil
  claim if is_pencil { only_pencils_in(old game.board.grid.gluing, old game, game) }

  var stroke = Stroke { tool, is_pencil, brush, picture, at }
  if tool == :color and region_at(game, at, is_pencil) is some(region) {
    if brush == region { stroke.tapped_cell = at.cell() }
    stroke.brush = region
  }

  stroke.touch(edit game, at)
  stroke
}

// A quick drag is reported in jumps, so this visits the points in between.
pub fn Stroke.move_to(edit self, edit game: Game, to: Spot) {
  claim @is_pencil == old @is_pencil
  claim if @is_pencil { only_pencils_in(old game.board.grid.gluing, old game, game) }

  from = @at
  steps = (from.distance(to) * samples_per_cell).ceil().to_int_clamped(1, 1000)
  for step in 1..=steps {
    share = F64(step) / F64(steps)
    @touch(edit game, Spot {
      x: from.x + (to.x - from.x) * share,
      y: from.y + (to.y - from.y) * share,
    })
  }

  @at = to
}

pub fn Stroke.finish(self, edit game: Game) {
  claim if @is_pencil { only_pencils_in(old game.board.grid.gluing, old game, game) }
  claim @picture.has(@at) or identical(game, old game)

  if not @picture.has(@at) { return }
  grid = game.board.grid
  if @tapped_cell is some(tapped) and shown_cell(grid, tapped) is some(cell) {
    @clear(edit game, cell)
  }

  // A tap that missed every line goes to the nearest one.
  if @tool == :border and @is_drawing is none and on_board(grid, @at.nearest_line()) is some(door) {
    game.set_border(door, not game.board.has_border(door))
  }
}

// Whether the stroke ended on a cell that it meant to color, and couldn't.
pub fn Stroke.has_run_dry(self, game: Game) -> Bool {
  if not @picture.has(@at) { return false }
  cell = shown_cell(game.board.grid, @at.cell()) else return false
  is_blank = if @is_pencil {
    color_at(game, cell, is_pencil: true) is none
  } else {
    not game.board.paint.has(cell)
  }

  @tool == :color and @tapped_cell is none and is_blank
}

fn Stroke.touch(edit self, edit game: Game, spot: Spot) {
  // A region that the player sees as full gains no cell, even if it's a fence that fills it.
  claim every region in old game.puzzle.regions {
    painted_count((old game).drawing(), region.color) < region.size
      or every cell, color in game.board.paint {
        color != region.color or (old game).drawing().paint.get(cell) == color
      }
  }

  claim if @is_pencil { only_pencils_in(old game.board.grid.gluing, old game, game) }
  claim (old @picture).has(spot) or identical(game, old game)

  grid = game.board.grid
  if @tapped_cell != spot.cell() { @tapped_cell = none }
  if not @picture.has(spot) { return }
  match @tool {
    :color => {
      cell = shown_cell(grid, spot.cell()) else return
      region = @brush else return
      if @is_pencil {
        if grid.gluing.is_world() { game.mark(grid.gluing, cell, region) }
      } else if can_spread(game, region, cell) {
        game.paint(cell, region)
      }
    }
    :border => {
      door = line_at(grid, spot) else return
      is_drawing = @is_drawing else (not game.board.has_border(door))
      @is_drawing = is_drawing
      game.set_border(door, is_drawing)
    }
    :erase => if not @is_pencil and line_at(grid, spot) is some(door) {
      game.set_border(door, false)
    } else if spot.distance(middle(spot.cell())) < cell_reach
        and shown_cell(grid, spot.cell()) is some(cell) {
      @clear(edit game, cell)
    }
  }
}

fn Stroke.clear(self, edit game: Game, cell: Cell) {
  if @is_pencil { game.unmark(game.board.grid.gluing, cell) } else { game.erase(cell) }
}

// A fenced cell can still be painted over, so that it keeps its color when the fence goes.
fn can_spread(game: Game, region: Region, cell: Cell) -> Bool {
  drawing = game.drawing()
  drawing.count(region.color) < region.size or drawing.paint.get(cell) == region.color
}

fn region_at(game: Game, spot: Spot, is_pencil: Bool) -> Region? {
  cell = try shown_cell(game.board.grid, spot.cell())
  game.puzzle.region(try color_at(game, cell, is_pencil))
}

// To anything but the pencil, a marked cell is blank.
fn color_at(game: Game, cell: Cell, is_pencil: Bool) -> Color? {
  if is_pencil and game.sketch(game.board.grid.gluing).marks.get(cell) is some(color) {
    return color
  }

  game.drawing().paint.get(cell)
}

fn line_at(grid: Grid, spot: Spot) -> Door? {
  line = spot.nearest_line()
  if spot.distance(middle_of_line(line)) < line_reach { on_board(grid, line) } else { none }
}

// A line along the board's edge belongs to the board, even if the pointer is just outside it. So a
// border that's drawn there stays put when the gluing changes.
fn on_board(grid: Grid, line: Door) -> Door? {
  from_behind = Door { cell: line.cell.beside(line.side), side: line.side.opposite }
  if grid.has(from_behind.cell) { return from_behind }
  shown_door(grid, line) else shown_door(grid, from_behind)
}

pub fn middle(cell: Cell) -> Spot { Spot { x: F64(cell.column) + 0.5, y: F64(cell.row) + 0.5 } }

pub fn middle_of_line(line: Door) -> Spot {
  center = middle(line.cell)
  Spot { x: center.x + F64(line.side.across) / 2.0, y: center.y + F64(line.side.down) / 2.0 }
}

pub fn Spot.cell(self) -> Cell {
  Cell { row: @y.floor().to_int_clamped(-99, 99), column: @x.floor().to_int_clamped(-99, 99) }
}

fn Spot.nearest_line(self) -> Door {
  lines = Side.all.map(side => Door { cell: @cell(), side })
  lines.min_by(line => @distance(middle_of_line(line))) else panic("a cell has four sides")
}

fn Spot.distance(self, other: Spot) -> F64 { (@x - other.x).hypot(@y - other.y) }
