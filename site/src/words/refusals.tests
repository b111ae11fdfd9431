import ../rules/link { clues_of }
import ../rules/model { has_to_cross_an_edge }
import ../rules/puzzle { Puzzle }
import ../rules/samples { after_hints, linked, setter_puzzle }

// All that can truly be said against a puzzle that has an answer, without asking the solver.
fn true_reasons(puzzle: Puzzle) -> List<Text> {
  var reasons = List<Text>()
  if not has_to_cross_an_edge(puzzle) { reasons.push("None of its regions has to cross an edge.") }
  if not after_hints(puzzle).is_solved() {
    reasons.push("Hints can't finish it from these clues. If it has an answer, try adding a clue.")
  }

  reasons
}

// Takes out the clues one by one, and gives how many of the links on the way could be played.
fn expect_true_reasons(width: Int, seed: Int) -> Int {
  var puzzle = setter_puzzle(width, seed), playable = 0
  for dropped in puzzle.clues.keys() {
    puzzle =
      Puzzle(puzzle.answer, puzzle.clues.keys().filter(cell => cell != dropped)) else continue
    reasons = true_reasons(puzzle)
    _ = linked(clues_of(puzzle).to_text()) catch Setback(setback) {
      expect reasons.map(reason => "This link can't be played. {reason}").has(unsolved(setback))
      continue
    }

    expect reasons.is_empty()
    playable += 1
  }

  playable
}

test "as a setter takes clues out, a link is refused just when a reason is true, and gives it" (
  seed: Int,
) {
  set_time_limit(120s)
  _ = expect_true_reasons(each(4, 5), seed)
}

// Few seeds give a puzzle that can be played at all, and the generated ones may miss them.
test "a setter's link can be played until a reason against it is true" {
  expect expect_true_reasons(4, each(100, 262146)) > 0
}
