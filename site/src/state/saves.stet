// The player's progress, which is kept in the browser.
import storage
import ../rules/game { Game }
import ../rules/progress { Progress }
import ../rules/puzzle { Puzzle }
import ./play

live slot = storage.slot("progress", Progress(), on.outside_change: play.follow_other_tab())

pub live kept = @slot.value

pub fn save(game: Game) { @slot.change(it => it.save(game)) }

pub fn add_uncharted(puzzle: Puzzle, given_up: [Text]) -> Bool {
  @slot.change(it => it.add_uncharted(puzzle, given_up))
}
