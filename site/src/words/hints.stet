import ../rules/deduce { Forced }
import ../rules/game { Game }
import ../rules/hint { Hint }
import ./remarks { Remark, about }
import ./rulings { ruled_out }

// Says why a hint was right. `game` has already had it applied.
pub fn explain(hint: Hint, game: Game) -> Remark {
  match hint {
    :wrong_color(cell) => Remark {
      text: "The ringed cell had the wrong color, so it's been cleared.",
      ringed: [cell],
    }
    :wrong_border(door) => Remark {
      text: "The ringed cell has no border on its {door.side.name} side, so that's been rubbed out.",
      ringed: [door.cell],
    }
    :rule_out(_, _) => ruled_out(game)
    :last_world(world) => Remark {
      text: "Only this {world.shape().title} is left, so it must be the world.",
    }
    :color(forced, worlds) => {
      place = if worlds > 1 {
        "In each of the {worlds} worlds that are left"
      } else if game.worlds_left().size > 1 {
        "If this is the world"
      } else {
        "This is the right world. Here"
      }

      Remark {
        ..about(game.board, forced.region, "{place}, {reason(forced)}."),
        ringed: [forced.cell],
      }
    }
  }
}

fn reason(forced: Forced) -> Text {
  match forced.reason {
    :needed => "{forced.region.color.title} can't be finished without the ringed cell"
    :only_reach => "only {forced.region.color.title} can reach the ringed cell"
  }
}
