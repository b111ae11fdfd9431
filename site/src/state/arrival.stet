// Opening the link that the player came by. This uses the browser's own calls, since importing the
// router leaves the page blank at an address that has a password.
import browser
import widgets/toasts
import ../rules/deduce { Setback }
import ../rules/link { Clues, Misprint }
import ../words/refusals
import ./play
import ./saves

// The page's own puzzles take about a hundredth of this. The rest of the three seconds that a link
// may take is for loading the page, and for the step that the solver is in when the time runs out.
const time_to_check = 1s

pub fn follow_link() {
  text = address().search_params.get("p") else return
  await open_link(text) catch problem {
    notice = match problem {
      Misprint(misprint) => refusals.misprinted(misprint)
      Setback(setback) => refusals.unsolved(setback)
    }

    toasts.show(notice, kind: :warning, duration: 0s)
  }

  remove_link_from_address()
}

fn open_link(text: Str) {
  clues = Clues.parse(text)
  if saves.kept.puzzle_with(clues) is some(known) { return play.open(known) }

  began = Clock.monotonic()
  puzzle = clues.to_puzzle(() => Clock.monotonic() - began > time_to_check)

  added = await saves.ask_before_adding("The link's puzzle", given_up => {
    // Another tab may have opened this very link while the question was up.
    if saves.kept.has_game(puzzle) or saves.add_uncharted(puzzle, given_up) { puzzle } else { none }
  })

  if added is not none { play.open(puzzle) }
}

// Unlike `location.href`, this keeps any user name and password, which a new address has to match.
fn address() -> URL {
  URL(document.url) catch _ { panic("the page's own address is a URL") }
}

fn remove_link_from_address() {
  rest = address()
  rest.search_params.delete("p")

  // If the browser refuses, the link stays, and a reload follows it again.
  window.history.replace_state(none, "", rest) catch _ {}
}
