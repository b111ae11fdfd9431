// What a drag across the sheet does to a game. It works the same on a ghost as on the board.
import ./board { Color, Region, painted_count }
import ./game { Game, ink_wins, only_pencils_in }
import ./ghosts { shown_cell, shown_door }
import ./gluing { Gluing, Side }
import ./grid { Cell, Door, Grid }

pub table Tool | title: Str {
  color        | "Color"
  border       | "Border"
  erase        | "Erase"
}

// A point on the sheet, measured in cells from the board's top left corner.
pub data Spot { x: F64, y: F64 }

// The square of the sheet that's shown, which runs from `low` to `high` both across and down.
pub data Picture { low: F64, high: F64 }

pub fn Picture.has(self, spot: Spot) -> Bool { @low <= spot.x <= @high and @low <= spot.y <= @high }

// A drag takes in a line when it passes this close to the line's middle. That's under half a cell,
// so a shaky drag along one line leaves alone those that cross it.
const line_reach = 0.27

// The eraser clears a cell from this close to its middle, which a drag along a line never is.
const cell_reach = 0.45
const samples_per_cell = 10.0

// With Color, a tap on a colored cell picks that color up, or clears the cell if it's the brush's.
type Tap = plain | picking_up | clearing

pub type Stroke {
  // A stroke is one move, so the marks that it costs are judged from the game that it began with.
  before: Game,
  tool: Tool,
  // Such a stroke makes or removes only the marks of the world that's tried on.
  pub readonly is_pencil: Bool,
  pub readonly brush: Region?,
  // The pointer may leave this and come back, and does nothing while it's out.
  picture: Picture,
  at: Spot,
  // It's a tap until it leaves its first cell.
  tap: Tap? = :plain,
  // The first line that a stroke meets decides whether it draws borders or removes them.
  is_drawing: Bool? = none,
}
  // Borders are always ink.
  claim not (@is_pencil and @tool == :border)

pub fn Stroke.begin(
  edit game: Game,
  tool: Tool,
  brush: Region?,
  picture: Picture,
  at: Spot,
  is_pencil: Bool = false,
) -> Stroke {
  require not (is_pencil and tool == :border)
  claim result.is_pencil == is_pencil and identical(result.before, old game)
  claim is_pencil or costs_just_its_ink(old game, game)
  claim if is_pencil { only_pencils_in(old game.board.grid.gluing, old game, game) }

  var stroke = Stroke { before: game, tool, is_pencil, brush, picture, at }
  if tool == :color and region_at(game, at, is_pencil) is some(region) {
    stroke.tap = if brush == region { :clearing } else { :picking_up }
    stroke.brush = region
  }

  stroke.touch(edit game, at)
  stroke
}

// Every world has lost just the marks that the ink now has no room for.
spec fn costs_just_its_ink(before: Game, now: Game) -> Bool {
  identical(now, before) or every world: Gluing { ink_wins(before, now, world) }
}

// A quick drag is reported in jumps, so this visits the points in between.
pub fn Stroke.move_to(edit self, edit game: Game, to: Spot) {
  claim @is_pencil == old @is_pencil and identical(@before, old @before)
  claim @is_pencil or costs_just_its_ink(@before, game)
  claim if @is_pencil { only_pencils_in(old game.board.grid.gluing, old game, game) }

  from = @at
  steps = (from.distance(to) * samples_per_cell).ceil().to_int_clamped(1, 1000)
  for step in 1..=steps {
    share = F64(step) / F64(steps)
    @touch(edit game, Spot {
      x: from.x + (to.x - from.x) * share,
      y: from.y + (to.y - from.y) * share,
    })
  }

  @at = to
  if not @is_pencil { game.restore_marks(@before) }
}

pub fn Stroke.finish(self, edit game: Game) {
  claim if @is_pencil { only_pencils_in(old game.board.grid.gluing, old game, game) }
  claim @picture.has(@at) or identical(game, old game)
  spec is_in_ink = @picture.has(@at) and not @is_pencil
  claim if is_in_ink { costs_just_its_ink(@before, game) }

  // The harm that a tap could do is to take a mark without a sign.
  claim if is_in_ink and @tap is not none and game.drawing() == @before.drawing() {
    game.sketches == @before.sketches
  }

  if not @picture.has(@at) { return }
  grid = game.board.grid
  if @tap == :clearing and shown_cell(grid, @at.cell()) is some(cell) { @clear(edit game, cell) }

  // A tap that missed every line goes to the nearest one.
  if @tool == :border and @is_drawing is none and on_board(grid, @at.nearest_line()) is some(door) {
    game.set_border(door, not game.board.has_border(door))
  }

  if @is_pencil { return }
  game.restore_marks(@before)

  // Inside a fence, a cell looks the same with or without ink of its own. That isn't worth a mark.
  if @tap is not none
      and game.sketches != @before.sketches
      and game.drawing() == @before.drawing() {
    game = @before
  }
}

// Whether the stroke ended on a cell that it meant to color, and couldn't.
pub fn Stroke.has_run_dry(self, game: Game) -> Bool {
  if not @picture.has(@at) { return false }
  cell = shown_cell(game.board.grid, @at.cell()) else return false
  is_blank = if @is_pencil {
    color_at(game, cell, is_pencil: true) is none
  } else {
    not game.board.paint.has(cell)
  }

  @tool == :color and (@tap is none or @tap == :plain) and is_blank
}

fn Stroke.touch(edit self, edit game: Game, spot: Spot) {
  // A region that the player sees as full gains no cell, even if it's a fence that fills it.
  claim every region in old game.puzzle.regions {
    painted_count((old game).drawing(), region.color) < region.size
      or every cell, color in game.board.paint {
        color != region.color or (old game).drawing().paint.get(cell) == color
      }
  }

  claim if @is_pencil { only_pencils_in(old game.board.grid.gluing, old game, game) }
  claim (old @picture).has(spot) or identical(game, old game)

  grid = game.board.grid
  if spot.cell() != @at.cell() or not @picture.has(spot) { @tap = none }
  if not @picture.has(spot) { return }
  match @tool {
    :color => {
      cell = shown_cell(grid, spot.cell()) else return
      region = @brush else return
      if @is_pencil {
        if grid.gluing.is_world() { game.mark(grid.gluing, cell, region) }
      } else if can_spread(game, region, cell) {
        game.paint(cell, region)
      }
    }
    :border => {
      door = line_at(grid, spot) else return
      is_drawing = @is_drawing else (not game.board.has_border(door))
      @is_drawing = is_drawing
      game.set_border(door, is_drawing)
    }
    :erase => if not @is_pencil and line_at(grid, spot) is some(door) {
      game.set_border(door, false)
    } else if spot.distance(middle(spot.cell())) < cell_reach
        and shown_cell(grid, spot.cell()) is some(cell) {
      @clear(edit game, cell)
    }
  }
}

fn Stroke.clear(self, edit game: Game, cell: Cell) {
  if @is_pencil { game.unmark(game.board.grid.gluing, cell) } else { game.erase(cell) }
}

// A fenced cell can still be painted over, so that it keeps its color when the fence goes.
fn can_spread(game: Game, region: Region, cell: Cell) -> Bool {
  drawing = game.drawing()
  drawing.count(region.color) < region.size or drawing.paint.get(cell) == region.color
}

fn region_at(game: Game, spot: Spot, is_pencil: Bool) -> Region? {
  cell = try shown_cell(game.board.grid, spot.cell())
  game.puzzle.region(try color_at(game, cell, is_pencil))
}

// To anything but the pencil, a marked cell is blank.
fn color_at(game: Game, cell: Cell, is_pencil: Bool) -> Color? {
  if is_pencil and game.sketch(game.board.grid.gluing).marks.get(cell) is some(color) {
    return color
  }

  game.drawing().paint.get(cell)
}

fn line_at(grid: Grid, spot: Spot) -> Door? {
  line = spot.nearest_line()
  if spot.distance(middle_of_line(line)) < line_reach { on_board(grid, line) } else { none }
}

// A line along the board's edge belongs to the board, even if the pointer is just outside it. So a
// border that's drawn there stays put when the gluing changes.
fn on_board(grid: Grid, line: Door) -> Door? {
  from_behind = Door { cell: line.cell.beside(line.side), side: line.side.opposite }
  if grid.has(from_behind.cell) { return from_behind }
  shown_door(grid, line) else shown_door(grid, from_behind)
}

pub fn middle(cell: Cell) -> Spot { Spot { x: F64(cell.column) + 0.5, y: F64(cell.row) + 0.5 } }

pub fn middle_of_line(line: Door) -> Spot {
  center = middle(line.cell)
  Spot { x: center.x + F64(line.side.across) / 2.0, y: center.y + F64(line.side.down) / 2.0 }
}

pub fn Spot.cell(self) -> Cell {
  Cell { row: @y.floor().to_int_clamped(-99, 99), column: @x.floor().to_int_clamped(-99, 99) }
}

fn Spot.nearest_line(self) -> Door {
  lines = Side.all.map(side => Door { cell: @cell(), side })
  lines.min_by(line => @distance(middle_of_line(line))) else panic("a cell has four sides")
}

fn Spot.distance(self, other: Spot) -> F64 { (@x - other.x).hypot(@y - other.y) }
