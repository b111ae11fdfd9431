// The player's progress, which is kept in the browser.
import storage
import ../rules/game { Game }
import ../rules/progress { Progress }
import ./play

live slot = storage.slot("progress", Progress(), on.outside_change: play.follow_other_tab())

pub live kept = @slot.value

pub fn save(game: Game) { @slot.change(it => it.save(game)) }
