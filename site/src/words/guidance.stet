// What the page says about drawing: how each tool is used, why a stroke did nothing, and what a
// full board comes to.
import ../rules/board { Board, Region }
import ../rules/game { Game }
import ../rules/gluing { Gluing }
import ../rules/solution { is_covered, is_whole }
import ../rules/stroke { Effect }
import ./gluings { describe }
import ./remarks { Remark, about }
import ./rulings { ruled_out }

const pencil_needs_a_world = "A sketch belongs to one world, so the pencil does nothing while a seam is open. Glue both, or try on a world from the atlas."

// What to say when nothing has just happened.
pub fn at_rest(game: Game, effect: Effect) -> Remark {
  gluing = game.board.grid.gluing
  if game.ruling_against(gluing) is not none { return ruled_out(game) }

  drawing = game.drawing()
  if gluing.is_world() and is_covered(drawing) {
    if game.puzzle.regions.first_where(region => not is_whole(drawing, region)) is some(region) {
      text =
        "Every cell is colored, but {region.color.title} is in pieces. Is this the right world?"
      return about(drawing, region, text)
    }
  }

  Remark { text: instructions(gluing, effect) }
}

fn instructions(gluing: Gluing, effect: Effect) -> Text {
  match effect {
    :border => "Drag along the lines to draw borders, on the edges too. Fence off a region at just its size, and it colors itself in."
    :erase => "Drag over colors and borders to rub them out."
    :paint if gluing.is_unglued() =>
      "Press two question marks to glue their edges, or try on a whole world from the atlas."
    :paint if gluing.is_world() =>
      "Drag from a number to spread its color. You can carry on over a seam, into the ghost."
    :paint => "The ghosts show what lies beyond that seam. The other two edges must meet each other, so press either one."
    :mark | :unmark if not gluing.is_world() => pencil_needs_a_world
    :mark => "Pencil in what must follow if this is the world, and then name a region that breaks. The marks stay in this world."
    :unmark => "Drag over pencil marks to rub them out. The ink stays."
  }
}

pub fn nowhere_to_sketch() -> Remark { Remark { text: "Nothing changed. {pencil_needs_a_world}" } }

// Why a stroke of color has left a cell blank.
pub fn dry_brush(board: Board, brush: Region?, is_pencil: Bool) -> Remark {
  region = brush else return Remark { text: "Start on a number, to pick up its color." }
  if region.size == 1 {
    return Remark { text: "{region.color.title} has just the one cell. Start on another color." }
  }

  if is_pencil {
    return Remark {
      text: "{region.color.title} already has all {region.size} of its cells, counting ink and marks. Clear one, or start on another color.",
    }
  }

  is_fenced = board.count(region.color) < region.size
  remedy = if is_fenced { "Open its fence" } else { "Tap one that you colored to clear it" }
  Remark {
    text: "{region.color.title} already has all {region.size} of its cells. {remedy}, or start on another color.",
  }
}

pub fn solved(world: Gluing) -> Remark {
  Remark { text: "Solved! The edges meet {describe(world)}." }
}
