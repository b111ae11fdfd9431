// The player's progress, which is kept in the browser.
import storage
import widgets/dialog
import ../rules/game { Game }
import ../rules/progress { Progress }
import ../rules/puzzle { Puzzle }
import ./play

live slot = storage.slot("progress", Progress(), on.outside_change: play.follow_other_tab())

pub live kept = @slot.value

pub fn save(game: Game) { @slot.change(it => it.save(game)) }

pub fn add_uncharted(puzzle: Puzzle, given_up: [Text]) -> Bool {
  @slot.change(it => it.add_uncharted(puzzle, given_up))
}

// Asks the player to give up any unfinished puzzles, and then calls `add` with those. If that gives
// none, another tab has put more at stake meanwhile, so this asks again. Returns the puzzle that
// was added, or none if the player keeps theirs.
pub fn ask_before_adding(newcomer: Str, add: fn([Text]) -> Puzzle?) -> Puzzle? {
  loop {
    at_stake = @kept.at_stake()
    if not at_stake.is_empty() and not await agrees_to_lose(newcomer, at_stake.size) { return none }
    if await add(at_stake) is some(puzzle) { return puzzle }
  }
}

fn agrees_to_lose(newcomer: Str, count: Int) -> Bool {
  (puzzles, them) = if count == 1 { ("puzzle", "it") } else { ("puzzles", "them") }
  which = if count == 1 { "an uncharted one" } else { "{count} uncharted ones" }
  await dialog.confirm(
    "Give up your unfinished {puzzles}?",
    detail: "{newcomer} takes the place of {which} that you haven't solved. Your work on {them} will be lost.",
    accept: "Give {them} up",
    decline: "Keep {them}",
    is_destructive: true,
  )
}
