// Opening the link that the player came by. This uses the browser's own calls, since importing the
// router leaves the page blank at an address that has a password.
import browser
import widgets/toasts
import ../rules/deduce { Setback }
import ../rules/link { Clues, Misprint }
import ../words/refusals
import ./play
import ./saves

// The page's own puzzles take about a hundredth of this. The rest of the three seconds that a link
// may take is for loading the page, and for the step that the solver is in when the time runs out.
const time_to_check = 1s

pub fn follow_link() {
  text = address().search_params.get("p") else return
  await open_link(text) catch problem {
    notice = match problem {
      Misprint(misprint) => refusals.misprinted(misprint)
      Setback(setback) => refusals.unsolved(setback)
    }

    toasts.show(notice, kind: :warning, duration: 0s)
  }

  remove_link_from_address()
}

fn open_link(text: Str) {
  clues = Clues.parse(text)
  if saves.kept.puzzle_with(clues) is some(known) { return play.open(known) }

  began = Clock.monotonic()
  puzzle = clues.to_puzzle(() => Clock.monotonic() - began > time_to_check)

  // Another tab may put more at stake while the question is up, or open this very link.
  loop {
    at_stake = saves.kept.at_stake()
    if not at_stake.is_empty()
        and not await saves.agrees_to_lose("The link's puzzle", at_stake.size) {
      return
    }

    if saves.kept.has_game(puzzle) or saves.add_uncharted(puzzle, at_stake) {
      return play.open(puzzle)
    }
  }
}

// Unlike `location.href`, this keeps any user name and password, which a new address has to match.
fn address() -> URL {
  URL(document.url) catch _ { panic("the page's own address is a URL") }
}

fn remove_link_from_address() {
  rest = address()
  rest.search_params.delete("p")

  // If the browser refuses, the link stays, and a reload follows it again.
  window.history.replace_state(none, "", rest) catch _ {}
}
