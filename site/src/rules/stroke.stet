// What a drag across the sheet does to a game. It works the same on a ghost as on the board.
import ./board { Color, Region, painted_count }
import ./game { Game, ink_wins, only_pencils_in }
import ./ghosts { shown_cell, shown_door }
import ./gluing { Gluing, Side }
import ./grid { Cell, Door, Grid }

pub table Tool | title: Str {
  color        | "Color"
  border       | "Border"
  erase        | "Erase"
}

// What a stroke does to what it passes over. The pencil's two effects only make or remove the marks
// of the world that's tried on.
pub table Effect | is_pencil: Bool {
  paint          | false
  border         | false
  erase          | false
  mark           | true
  unmark         | true
}

pub table effect_of(tool: Tool, is_pencil_on: Bool) -> Effect {
  :color  | false => :paint
  :color  | true  => :mark
  :border | _     => :border
  :erase  | false => :erase
  :erase  | true  => :unmark
}

// Borders are always ink, and the other tools go by the Pencil switch.
claim every tool: Tool {
  every is_on: Bool {
    effect_of(tool, is_on).is_pencil == (is_on and tool != :border)
  }
}

// A point on the sheet, measured in cells from the board's top left corner.
pub data Spot { x: F64, y: F64 }

// The square of the sheet that's shown, which runs from `low` to `high` both across and down.
pub data Viewport { low: F64, high: F64 }

pub fn Viewport.has(self, spot: Spot) -> Bool {
  @low <= spot.x <= @high and @low <= spot.y <= @high
}

// A drag takes in a line when it passes this close to the line's middle. That's under half a cell,
// so a shaky drag along one line leaves alone those that cross it.
const line_reach = 0.27

// The eraser clears a cell from this close to its middle, which a drag along a line never is.
const cell_reach = 0.45
const samples_per_cell = 10.0

// With Color, a tap on a colored cell picks that color up, or clears the cell if it's the brush's.
type Tap = plain | picking_up | clearing

pub type Stroke {
  // The game that it began with. A stroke is one move, so the marks that it costs are judged from
  // this, and Undo comes back to it.
  pub readonly before: Game,
  pub readonly effect: Effect,
  pub readonly brush: Region?,
  // The pointer may leave this and come back, and does nothing while it's out.
  viewport: Viewport,
  at: Spot,
  // It's a tap until it leaves its first cell.
  tap: Tap? = :plain,
  // The first line that a stroke meets decides whether it draws borders or removes them.
  draws_borders: Bool? = none,
}

pub fn Stroke.begin(
  edit game: Game,
  effect: Effect,
  brush: Region?,
  viewport: Viewport,
  at: Spot,
) -> Stroke {
  claim result.effect == effect and identical(result.before, old game)
  claim effect.is_pencil or costs_just_its_ink(old game, game)
  claim if effect.is_pencil { only_pencils_in(old game.board.grid.gluing, old game, game) }

  var stroke = Stroke { before: game, effect, brush, viewport, at }
  if region_to_pick_up(game, effect, at) is some(region) {
    stroke.tap = if brush == region { :clearing } else { :picking_up }
    stroke.brush = region
  }

  stroke.touch(edit game, at)
  stroke
}

// Every world has lost just the marks that the ink now has no room for.
spec fn costs_just_its_ink(before: Game, now: Game) -> Bool {
  identical(now, before) or every world: Gluing { ink_wins(before, now, world) }
}

// A quick drag is reported in jumps, so this visits the points in between.
pub fn Stroke.move_to(edit self, edit game: Game, to: Spot) {
  claim @effect == old @effect and identical(@before, old @before)
  claim @effect.is_pencil or costs_just_its_ink(@before, game)
  claim if @effect.is_pencil { only_pencils_in(old game.board.grid.gluing, old game, game) }

  from = @at
  steps = (from.distance(to) * samples_per_cell).ceil().to_int_clamped(1, 1000)
  for step in 1..=steps {
    share = F64(step) / F64(steps)
    @touch(edit game, Spot {
      x: from.x + (to.x - from.x) * share,
      y: from.y + (to.y - from.y) * share,
    })
  }

  @at = to
  if not @effect.is_pencil { game.rejudge_marks(@before) }
}

pub fn Stroke.finish(self, edit game: Game) {
  claim if @effect.is_pencil { only_pencils_in(old game.board.grid.gluing, old game, game) }
  claim @viewport.has(@at) or identical(game, old game)
  spec is_in_ink = @viewport.has(@at) and not @effect.is_pencil
  claim if is_in_ink { costs_just_its_ink(@before, game) }

  // The harm that a tap could do is to take a mark without a sign.
  claim if is_in_ink and @tap is not none and game.drawing() == @before.drawing() {
    game.sketches == @before.sketches
  }

  if not @viewport.has(@at) { return }
  @let_go(edit game)
  if @effect.is_pencil { return }
  game.rejudge_marks(@before)
  if @is_unseen_tap_that_costs_a_mark(game) { game = @before }
}

// Inside a fence, a cell looks the same with or without ink of its own. That isn't worth a mark.
fn Stroke.is_unseen_tap_that_costs_a_mark(self, game: Game) -> Bool {
  @tap is not none and game.sketches != @before.sketches and game.drawing() == @before.drawing()
}

// Whether the stroke ended on a cell that it meant to color, and couldn't.
pub fn Stroke.has_run_dry(self, game: Game) -> Bool {
  if not @viewport.has(@at) or @tap is some(:picking_up | :clearing) { return false }
  cell = shown_cell(game.board.grid, @at.cell()) else return false
  match @effect {
    :paint => not game.board.paint.has(cell)
    :mark => mark_or_ink_at(game, cell) is none
    :border | :erase | :unmark => false
  }
}

// What the stroke does at each point that it passes.
fn Stroke.touch(edit self, edit game: Game, spot: Spot) {
  // A region that the player sees as full gains no cell, even if it's a fence that fills it.
  claim every region in old game.puzzle.regions {
    painted_count((old game).drawing(), region.color) < region.size
      or every cell, color in game.board.paint {
        color != region.color or (old game).drawing().paint.get(cell) == color
      }
  }

  claim if @effect.is_pencil { only_pencils_in(old game.board.grid.gluing, old game, game) }
  claim (old @viewport).has(spot) or identical(game, old game)

  if spot.cell() != @at.cell() or not @viewport.has(spot) { @tap = none }
  if not @viewport.has(spot) { return }
  match @effect {
    :paint => @paint_at(edit game, spot)
    :border => @border_at(edit game, spot)
    :erase => erase_at(edit game, spot)
    :mark => @mark_at(edit game, spot)
    :unmark => unmark_at(edit game, spot)
  }
}

// What has to wait until the pointer is let go.
fn Stroke.let_go(self, edit game: Game) {
  grid = game.board.grid
  match (@effect, @tap) {
    (:paint, some(:clearing)) => game.erase(shown_cell(grid, @at.cell()) else return)
    (:mark, some(:clearing)) => game.unmark(grid.gluing, shown_cell(grid, @at.cell()) else return)

    // A stroke that has missed every line goes to the nearest one.
    (:border, _) if @draws_borders is none => {
      door = on_board(grid, @at.nearest_line()) else return
      game.set_border(door, not game.board.has_border(door))
    }
    else => {}
  }
}

fn Stroke.paint_at(self, edit game: Game, spot: Spot) {
  cell = shown_cell(game.board.grid, spot.cell()) else return
  region = @brush else return
  if can_spread(game, region, cell) { game.paint(cell, region) }
}

fn Stroke.border_at(edit self, edit game: Game, spot: Spot) {
  door = line_at(game.board.grid, spot) else return
  is_drawn = @draws_borders else (not game.board.has_border(door))
  @draws_borders = is_drawn
  game.set_border(door, is_drawn)
}

fn erase_at(edit game: Game, spot: Spot) {
  if line_at(game.board.grid, spot) is some(door) {
    game.set_border(door, false)
  } else if cell_under_eraser(game.board.grid, spot) is some(cell) {
    game.erase(cell)
  }
}

fn Stroke.mark_at(self, edit game: Game, spot: Spot) {
  grid = game.board.grid
  cell = shown_cell(grid, spot.cell()) else return
  region = @brush else return
  if grid.gluing.is_world() { game.mark(grid.gluing, cell, region) }
}

fn unmark_at(edit game: Game, spot: Spot) {
  grid = game.board.grid
  if cell_under_eraser(grid, spot) is some(cell) { game.unmark(grid.gluing, cell) }
}

// A fenced cell can still be painted over, so that it keeps its color when the fence goes.
fn can_spread(game: Game, region: Region, cell: Cell) -> Bool {
  drawing = game.drawing()
  drawing.count(region.color) < region.size or drawing.paint.get(cell) == region.color
}

// To anything but the pencil, a marked cell is blank.
fn region_to_pick_up(game: Game, effect: Effect, spot: Spot) -> Region? {
  cell = try shown_cell(game.board.grid, spot.cell())
  color = match effect {
    :paint => game.drawing().paint.get(cell)
    :mark => mark_or_ink_at(game, cell)
    :border | :erase | :unmark => none
  }

  game.puzzle.region(try color)
}

fn mark_or_ink_at(game: Game, cell: Cell) -> Color? {
  game.sketch(game.board.grid.gluing).marks.get(cell) else game.drawing().paint.get(cell)
}

fn cell_under_eraser(grid: Grid, spot: Spot) -> Cell? {
  if spot.distance(middle(spot.cell())) < cell_reach { shown_cell(grid, spot.cell()) } else { none }
}

fn line_at(grid: Grid, spot: Spot) -> Door? {
  line = spot.nearest_line()
  if spot.distance(middle_of_line(line)) < line_reach { on_board(grid, line) } else { none }
}

// A line along the board's edge belongs to the board, even if the pointer is just outside it. So a
// border that's drawn there stays put when the gluing changes.
fn on_board(grid: Grid, line: Door) -> Door? {
  from_behind = Door { cell: line.cell.beside(line.side), side: line.side.opposite }
  if grid.has(from_behind.cell) { return from_behind }
  shown_door(grid, line) else shown_door(grid, from_behind)
}

pub fn middle(cell: Cell) -> Spot { Spot { x: F64(cell.column) + 0.5, y: F64(cell.row) + 0.5 } }

pub fn middle_of_line(line: Door) -> Spot {
  center = middle(line.cell)
  Spot { x: center.x + F64(line.side.across) / 2.0, y: center.y + F64(line.side.down) / 2.0 }
}

pub fn Spot.cell(self) -> Cell {
  Cell { row: @y.floor().to_int_clamped(-99, 99), column: @x.floor().to_int_clamped(-99, 99) }
}

fn Spot.nearest_line(self) -> Door {
  lines = Side.all.map(side => Door { cell: @cell(), side })
  lines.min_by(line => @distance(middle_of_line(line))) else panic("a cell has four sides")
}

fn Spot.distance(self, other: Spot) -> F64 { (@x - other.x).hypot(@y - other.y) }
