// What the page says about ruling worlds out.
import ../rules/board { Region }
import ../rules/follow { clues_with }
import ../rules/game { Game, Outcome }
import ../rules/gluing { Gluing, worlds }
import ../rules/grid { Cell }
import ../rules/reach { reach, too_small_box }
import ./gluings { describe }
import ./remarks { Remark, about }

// What came of naming a region against the world that's on the board, or against a seam's worlds.
pub fn challenged(
  before: Game,
  game: Game,
  region: Region,
  outcomes: [(Gluing, Outcome)],
) -> Remark {
  out = worlds.filter(world => game.ruling_against(world) != before.ruling_against(world))
  if outcomes.last_where(((world, _)) => game.ruling_against(world) is none)
      is some((world, outcome)) {
    return unchanged(game, world, region, outcome, out)
  }

  if out.is_empty() {
    (world, outcome) = outcomes.last() else panic("a region is named against some world")
    return unchanged(game, world, region, outcome, out)
  }

  if game.board.grid.gluing.is_world() { return ruled_out(game) }

  // This has no dots, since the region may get a different distance in each of the seam's worlds.
  which = match out {
    [world] if before.ruling_against(world) is none => "the last world"
    [_] => "one of the worlds"
    else => "both worlds"
  }

  text = "Ruled out. {region.color.title} breaks in {which} with this seam."
  about(game.board, region, text + footing(game, out) + standing(game))
}

// Explains the ruling against the world that's on the board. A certain one is explained from the
// clues and its grounds, whatever has been drawn.
pub fn ruled_out(game: Game) -> Remark {
  ruling = game.ruling_against(game.board.grid.gluing) else panic("this world should be out")
  (region, grounds) = (ruling.region, ruling.grounds())
  board = if ruling.is_certain() {
    clues_with(game.puzzle, ruling.world, grounds)
  } else {
    game.board
  }

  (name, size) = (region.color.title, region.size)
  within_reach = reach(board, region)
  has_dots = within_reach.any(cell => not board.paint.has(cell))
  var text = "Ruled out. ", ringed = List<Cell>()
  if too_small_box(board, region) is some(box) {
    text.add("{name} is boxed in, with room for {box.size} of its {size} cells.")
    if has_dots { text.add(" The dots show how far it gets.") }
  } else {
    text.add("{name} can't join up with only {size} cells.")
    if has_dots {
      text.add(" The dots start at the ringed clue, and show how far it gets.")
      ringed.push(region.home)
    }
  }

  if grounds.size == 1 {
    text.add(" It's certain, as the cell with a diamond follows.")
  }

  if grounds.size > 1 {
    text.add(" It's certain, as the cells with diamonds follow.")
  }

  text.add(footing(game, [ruling.world]) + standing(game))
  shown = within_reach + grounds.map(ground => ground.cell)
  Remark { ..about(board, region, text, others: shown), ringed, grounds }
}

// Why naming the region has left this world as it was. `out` has the seam's other world, if the
// region has just ruled that out.
fn unchanged(game: Game, world: Gluing, region: Region, outcome: Outcome, out: [Gluing]) -> Remark {
  name = region.color.title
  place = if world == game.board.grid.gluing { "here" } else { "if you glue {describe(world)}" }
  kept = match game.ruling_against(world) {
    some(ruling) => "The ruling by {ruling.region.color.title}"
    none => "That world"
  }

  other = if out.is_empty() { "" } else { ", but the other is ruled out" }
  ending = "{kept} stays{other}.{footing(game, out)}"
  match outcome {
    :fits(fit) =>
      about(game.drawing(), region, "{name} still fits {place}, as shown. {ending}", others: fit)
    :unproved(cells) => Remark {
      text: "{name} breaks {place}, but the sketch doesn't prove it. {gap(cells.size)} {ending}",
      ringed: cells,
    }
    :by_drawing =>
      about(game.board, region, "{name} breaks {place}, but that rests on your drawing. {ending}")
    :certain => panic("a certain ruling changes a world's ruling")
  }
}

// What a sketch lacks, given how many of the colored cells don't follow.
table gap(count: Int) -> Str {
  0    => "Every color follows, but it takes your borders too."
  1    => "The ringed cell doesn't follow."
  else => "The ringed cells don't follow."
}

// What the rulings against one or both of a seam's worlds rest on, if it's more than the clues.
fn footing(game: Game, out: [Gluing]) -> Text {
  has_unseen_grounds = not game.board.grid.gluing.is_world()
    and out.any(world => game.ruling_against(world)?.grounds() is some([_, ..]))
  match (out.count(world => game.is_out_by_drawing(world)), out.size) {
    (0, _) if has_unseen_grounds => " Try a world on to see the cells that its ruling rests on."
    (0, _) => ""
    (1, 1) => " This ruling rests on your drawing."
    (1, _) => " One of these rulings rests on your drawing."
    else => " These rulings rest on your drawing."
  }
}

fn standing(game: Game) -> Text {
  claim (result == " One world is left!")
    == (game.worlds_left().size == 1
      and every world in worlds { game.is_left(world) or game.is_certainly_out(world) })

  // Whatever has been drawn, a world that's announced as a fact is the right one.
  claim if result == " One world is left!" {
    every world: Gluing { game.is_left(world) == (world == game.puzzle.world()) }
  }

  match game.worlds_left().size {
    0 => " No world is left, so the drawing has a mistake."
    1 if worlds.any(world => game.is_out_by_drawing(world)) =>
      " One world is left, if your drawing is right."
    1 => " One world is left!"
    else => ""
  }
}

pub fn lapsed(count: Int) -> Remark {
  them = if count == 1 { "it" } else { "them" }
  Remark {
    text: "That brings back {count.with_noun("world", "worlds")}, since the reason against {them} is gone.",
  }
}
