// What the page says about the game.
import ../rules/board { Board, Color, Painted, Region }
import ../rules/follow { clues_with }
import ../rules/game { Game, Outcome }
import ../rules/gluing { Gluing, Seam, Side, worlds }
import ../rules/grid { Cell }
import ../rules/reach { reach, too_small_box }
import ../rules/solution { is_covered, is_whole }
import ../rules/stroke { Effect }

// The cells that a remark is about, and those of them that get a dot of the color.
pub data Spotlight { color: Color, cells: List<Cell>, dots: List<Cell> }

pub data Remark {
  text: Text,
  spotlight: Spotlight? = none,
  ringed: List<Cell> = [],
  // The cells that a certain ruling rests on, which may have been drawn over since.
  grounds: List<Painted> = [],
}

// Such as "top to left, bottom to right with a twist".
pub fn describe(gluing: Gluing) -> Text {
  seams = [(gluing.pairing.first, gluing.first), (gluing.pairing.second, gluing.second)]
  seams.filter_map(((sides, seam)) => describe_seam(sides.0, sides.1, seam)).join(", ")
}

fn describe_seam(one: Side, other: Side, seam: Seam) -> Text? {
  match seam {
    :open => none
    :plain => "{one.name} to {other.name}"
    :twisted => "{one.name} to {other.name} with a twist"
  }
}

// What to say when nothing has just happened.
pub fn guidance(game: Game, effect: Effect) -> Remark {
  gluing = game.board.grid.gluing
  if game.ruling_against(gluing) is not none { return ruled_out(game) }

  drawing = game.drawing()
  if gluing.is_world() and is_covered(drawing) {
    if game.puzzle.regions.first_where(region => not is_whole(drawing, region)) is some(region) {
      text =
        "Every cell is colored, but {region.color.title} is in pieces. Is this the right world?"
      return about(drawing, region, text)
    }
  }

  Remark { text: instructions(gluing, effect) }
}

const pencil_needs_a_world = "A sketch belongs to one world, so the pencil does nothing while a seam is open. Glue both, or try on a world from the atlas."

pub fn nowhere_to_sketch() -> Remark { Remark { text: "Nothing changed. {pencil_needs_a_world}" } }

fn instructions(gluing: Gluing, effect: Effect) -> Text {
  match effect {
    :border => "Drag along the lines to draw borders, on the edges too. Fence off a region at just its size, and it colors itself in."
    :erase => "Drag over colors and borders to rub them out."
    :paint if gluing.is_unglued() =>
      "Press two question marks to glue their edges, or try on a whole world from the atlas."
    :paint if gluing.is_world() =>
      "Drag from a number to spread its color. You can carry on over a seam, into the ghost."
    :paint => "The ghosts show what lies beyond that seam. The other two edges must meet each other, so press either one."
    :mark | :unmark if not gluing.is_world() => pencil_needs_a_world
    :mark => "Pencil in what must follow if this is the world, and then name a region that breaks. The marks stay in this world."
    :unmark => "Drag over pencil marks to rub them out. The ink stays."
  }
}

// A remark that lights up a region, and any other cells that it might take.
pub fn about(board: Board, region: Region, text: Str, others: [Cell] = []) -> Remark {
  cells = board.cells_of(region.color) + others
  dots = others.filter(cell => not board.paint.has(cell))
  Remark { text, spotlight: Spotlight { color: region.color, cells, dots } }
}

// Explains the ruling against the world that's on the board. A certain one is explained from the
// clues and its grounds, whatever has been drawn.
pub fn ruled_out(game: Game) -> Remark {
  ruling = game.ruling_against(game.board.grid.gluing) else panic("this world should be out")
  (region, grounds) = (ruling.region, ruling.grounds())
  board = if ruling.is_certain() {
    clues_with(game.puzzle, ruling.world, grounds)
  } else {
    game.board
  }

  (name, size) = (region.color.title, region.size)
  within_reach = reach(board, region)
  has_dots = within_reach.any(cell => not board.paint.has(cell))
  var text = "Ruled out. ", ringed = List<Cell>()
  if too_small_box(board, region) is some(box) {
    text.add("{name} is boxed in, with room for {box.size} of its {size} cells.")
    if has_dots { text.add(" The dots show how far it gets.") }
  } else {
    text.add("{name} can't join up with only {size} cells.")
    if has_dots {
      text.add(" The dots start at the ringed clue, and show how far it gets.")
      ringed.push(region.home)
    }
  }

  if grounds.size == 1 {
    text.add(" It's certain, as the cell with a diamond follows.")
  }

  if grounds.size > 1 {
    text.add(" It's certain, as the cells with diamonds follow.")
  }

  text.add(footing(game, [ruling.world]) + standing(game))
  shown = within_reach + grounds.map(ground => ground.cell)
  Remark { ..about(board, region, text, others: shown), ringed, grounds }
}

// What came of naming a region against the world that's on the board, or against a seam's worlds.
pub fn challenged(
  before: Game,
  game: Game,
  region: Region,
  outcomes: [(Gluing, Outcome)],
) -> Remark {
  out = worlds.filter(world => game.ruling_against(world) != before.ruling_against(world))
  if outcomes.last_where(((world, _)) => game.ruling_against(world) is none)
      is some((world, outcome)) {
    return unchanged(game, world, region, outcome, out)
  }

  if out.is_empty() {
    (world, outcome) = outcomes.last() else panic("a region is named against some world")
    return unchanged(game, world, region, outcome, out)
  }

  if game.board.grid.gluing.is_world() { return ruled_out(game) }

  // This has no dots, since the region may get a different distance in each of the seam's worlds.
  which = match out {
    [world] if before.ruling_against(world) is none => "the last world"
    [_] => "one of the worlds"
    else => "both worlds"
  }

  text = "Ruled out. {region.color.title} breaks in {which} with this seam."
  about(game.board, region, text + footing(game, out) + standing(game))
}

// What the rulings against one or both of a seam's worlds rest on, if it's more than the clues.
fn footing(game: Game, out: [Gluing]) -> Text {
  has_unseen_grounds = not game.board.grid.gluing.is_world()
    and out.any(world => game.ruling_against(world)?.grounds() is some([_, ..]))
  match (out.count(world => game.is_out_by_drawing(world)), out.size) {
    (0, _) if has_unseen_grounds => " Try a world on to see the cells that its ruling rests on."
    (0, _) => ""
    (1, 1) => " This ruling rests on your drawing."
    (1, _) => " One of these rulings rests on your drawing."
    else => " These rulings rest on your drawing."
  }
}

fn standing(game: Game) -> Text {
  claim (result == " One world is left!")
    == (game.worlds_left().size == 1
      and every world in worlds { game.is_left(world) or game.is_certainly_out(world) })

  // Whatever has been drawn, a world that's announced as a fact is the right one.
  claim if result == " One world is left!" {
    every world: Gluing { game.is_left(world) == (world == game.puzzle.world()) }
  }

  match game.worlds_left().size {
    0 => " No world is left, so the drawing has a mistake."
    1 if worlds.any(world => game.is_out_by_drawing(world)) =>
      " One world is left, if your drawing is right."
    1 => " One world is left!"
    else => ""
  }
}

// Why naming the region has left this world as it was. `out` has the seam's other world, if the
// region has just ruled that out.
fn unchanged(game: Game, world: Gluing, region: Region, outcome: Outcome, out: [Gluing]) -> Remark {
  name = region.color.title
  place = if world == game.board.grid.gluing { "here" } else { "if you glue {describe(world)}" }
  kept = match game.ruling_against(world) {
    some(ruling) => "The ruling by {ruling.region.color.title}"
    none => "That world"
  }

  other = if out.is_empty() { "" } else { ", but the other is ruled out" }
  ending = "{kept} stays{other}.{footing(game, out)}"
  match outcome {
    :fits(fit) =>
      about(game.drawing(), region, "{name} still fits {place}, as shown. {ending}", others: fit)
    :unproved(cells) => Remark {
      text: "{name} breaks {place}, but the sketch doesn't prove it. {gap(cells.size)} {ending}",
      ringed: cells,
    }
    :by_drawing =>
      about(game.board, region, "{name} breaks {place}, but that rests on your drawing. {ending}")
    :certain => panic("a certain ruling changes a world's ruling")
  }
}

// What a sketch lacks, given how many of the colored cells don't follow.
table gap(count: Int) -> Str {
  0    => "Every color follows, but it takes your borders too."
  1    => "The ringed cell doesn't follow."
  else => "The ringed cells don't follow."
}

pub fn lapsed(count: Int) -> Remark {
  them = if count == 1 { "it" } else { "them" }
  Remark {
    text: "That brings back {count.with_noun("world", "worlds")}, since the reason against {them} is gone.",
  }
}

// Why a stroke of color has left a cell blank.
pub fn dry_brush(board: Board, brush: Region?, is_pencil: Bool) -> Remark {
  region = brush else return Remark { text: "Start on a number, to pick up its color." }
  if region.size == 1 {
    return Remark { text: "{region.color.title} has just the one cell. Start on another color." }
  }

  if is_pencil {
    return Remark {
      text: "{region.color.title} already has all {region.size} of its cells, counting ink and marks. Clear one, or start on another color.",
    }
  }

  is_fenced = board.count(region.color) < region.size
  remedy = if is_fenced { "Open its fence" } else { "Tap one that you colored to clear it" }
  Remark {
    text: "{region.color.title} already has all {region.size} of its cells. {remedy}, or start on another color.",
  }
}

pub fn solved(world: Gluing) -> Remark {
  Remark { text: "Solved! The edges meet {describe(world)}." }
}

// What a screen reader says of the cell that the cursor is on.
pub fn whereabouts(game: Game, remark: Remark, cell: Cell) -> Text {
  var text = "Row {cell.row + 1}, column {cell.column + 1}: {contents(game, cell)}"
  if remark.grounds.first_where(ground => ground.cell == cell) is some(ground) {
    text.add(", {ground.color.name} diamond")
  }

  if remark.ringed.has(cell) { text.add(", ringed") }
  text
}

fn contents(game: Game, cell: Cell) -> Text {
  if game.sketch(game.board.grid.gluing).marks.get(cell) is some(mark) {
    return "{mark.name} pencil mark"
  }

  color = game.drawing().paint.get(cell) else return "blank"
  if game.puzzle.clues.has(cell) and game.puzzle.region(color) is some(region) {
    return "{color.name} {region.size}"
  }

  color.name
}
