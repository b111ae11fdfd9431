// What the page says about ruling worlds out.
import ../rules/board { Region }
import ../rules/follow { clues_with }
import ../rules/game { Game, Outcome }
import ../rules/gluing { Gluing, worlds }
import ../rules/grid { Cell }
import ../rules/reach { reach, too_small_box }
import ./gluings { describe }
import ./remarks { Remark, about }

// One world that a region was named against, and what came of it there.
pub data Trial { world: Gluing, outcome: Outcome }

// What came of naming a region against the world that's on the board, or against a seam's worlds.
pub fn challenged(before: Game, game: Game, region: Region, trials: [Trial]) -> Remark {
  // A world is newly ruled if it had no ruling, or if a certain one has replaced its old one.
  newly_ruled = worlds.filter(world => game.ruling_against(world) != before.ruling_against(world))
  still_left: read Trial? = trials.last_where(it => game.ruling_against(it.world) is none)
  last = trials.last() else panic("a region is named against some world")
  match (newly_ruled, still_left) {
    ([], _) => nothing_ruled(game, region, still_left else last)
    (_, some(spared)) => half_of_seam_ruled(game, region, spared, newly_ruled)
    _ if game.board.grid.gluing.is_world() => ruled_out(game)
    else => seam_ruled_out(before, game, region, newly_ruled)
  }
}

// Each world is as it was, whether it was left or was out by the drawing. This explains one.
fn nothing_ruled(game: Game, region: Region, trial: Trial) -> Remark {
  ending = match game.ruling_against(trial.world) {
    some(ruling) => "The ruling by {ruling.region.color.title} stays."
    none => "That world stays."
  }

  why_no_new_ruling(game, region, trial, ending)
}

// One of a seam's worlds has a new ruling, and this explains why the other is still left.
fn half_of_seam_ruled(game: Game, region: Region, spared: Trial, newly_ruled: [Gluing]) -> Remark {
  ending = "That world stays, but the other is ruled out.{note_on_basis(game, newly_ruled)}"
  why_no_new_ruling(game, region, spared, ending)
}

// Both of a seam's worlds are now out. This has no dots, since the region may get a different
// distance in each.
fn seam_ruled_out(before: Game, game: Game, region: Region, newly_ruled: [Gluing]) -> Remark {
  which = match newly_ruled {
    [world] if before.ruling_against(world) is none => "the last world"
    [_] => "one of the worlds"
    else => "both worlds"
  }

  text = "Ruled out. {region.color.title} breaks in {which} with this seam."
  about(game.board, region, text + note_on_basis(game, newly_ruled) + note_on_worlds_left(game))
}

// Explains the ruling against the world that's on the board. A certain one is explained from the
// clues and its grounds, whatever has been drawn.
pub fn ruled_out(game: Game) -> Remark {
  ruling = game.ruling_against(game.board.grid.gluing) else panic("this world should be out")
  (region, grounds) = (ruling.region, ruling.grounds())
  board = if ruling.is_certain() {
    clues_with(game.puzzle, ruling.world, grounds)
  } else {
    game.board
  }

  (name, size) = (region.color.title, region.size)
  within_reach = reach(board, region)
  has_dots = within_reach.any(cell => not board.paint.has(cell))
  var text = "Ruled out. ", ringed = List<Cell>()
  if too_small_box(board, region) is some(box) {
    text.add("{name} is boxed in, with room for {box.size} of its {size} cells.")
    if has_dots { text.add(" The dots show how far it gets.") }
  } else {
    text.add("{name} can't join up with only {size} cells.")
    if has_dots {
      text.add(" The dots start at the ringed clue, and show how far it gets.")
      ringed.push(region.home)
    }
  }

  if grounds.size == 1 {
    text.add(" It's certain, as the cell with a diamond follows.")
  }

  if grounds.size > 1 {
    text.add(" It's certain, as the cells with diamonds follow.")
  }

  text.add(note_on_basis(game, [ruling.world]) + note_on_worlds_left(game))
  shown = within_reach + grounds.map(ground => ground.cell)
  Remark { ..about(board, region, text, others: shown), ringed, grounds }
}

// Why the region gave no new ruling against this world, and then the ending.
fn why_no_new_ruling(game: Game, region: Region, trial: Trial, ending: Str) -> Remark {
  Trial { world, outcome } = trial
  name = region.color.title
  place = if world == game.board.grid.gluing { "here" } else { "if you glue {describe(world)}" }
  match outcome {
    :fits(fit) =>
      about(game.drawing(), region, "{name} still fits {place}, as shown. {ending}", others: fit)
    :unproved(cells) => Remark {
      text: "{name} breaks {place}, but the sketch doesn't prove it. {what_the_sketch_lacks(cells.size)} {ending}",
      ringed: cells,
    }
    :by_drawing =>
      about(game.board, region, "{name} breaks {place}, but that rests on your drawing. {ending}")
    :certain => panic("a certain outcome gives a new ruling")
  }
}

table what_the_sketch_lacks(cells_that_dont_follow: Int) -> Str {
  0    => "Every color follows, but it takes your borders too."
  1    => "The ringed cell doesn't follow."
  else => "The ringed cells don't follow."
}

// A sentence to add about what these worlds' rulings rest on, or nothing if that's the clues or the
// diamonds that are shown.
fn note_on_basis(game: Game, ruled: [Gluing]) -> Text {
  has_unseen_grounds = not game.board.grid.gluing.is_world()
    and ruled.any(world => game.ruling_against(world)?.grounds() is some([_, ..]))
  match (ruled.count(world => game.is_out_by_drawing(world)), ruled.size) {
    (0, _) if has_unseen_grounds => " Try a world on to see the cells that its ruling rests on."
    (0, _) => ""
    (1, 1) => " This ruling rests on your drawing."
    (1, _) => " One of these rulings rests on your drawing."
    else => " These rulings rest on your drawing."
  }
}

// A sentence to add if one world is left, or none. With more, it's empty.
fn note_on_worlds_left(game: Game) -> Text {
  claim (result == " One world is left!")
    == (game.worlds_left().size == 1
      and every world in worlds { game.is_left(world) or game.is_certainly_out(world) })

  // Whatever has been drawn, a world that's announced as a fact is the right one.
  claim if result == " One world is left!" {
    every world: Gluing { game.is_left(world) == (world == game.puzzle.world()) }
  }

  match game.worlds_left().size {
    0 => " No world is left, so the drawing has a mistake."
    1 if worlds.any(world => game.is_out_by_drawing(world)) =>
      " One world is left, if your drawing is right."
    1 => " One world is left!"
    else => ""
  }
}

// What to say when a stroke has taken away the reason against this many worlds.
pub fn lapsed(count: Int) -> Remark {
  them = if count == 1 { "it" } else { "them" }
  Remark {
    text: "That brings back {count.with_noun("world", "worlds")}, since the reason against {them} is gone.",
  }
}
