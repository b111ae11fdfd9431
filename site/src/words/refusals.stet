// Why a link can't be played.
import ../rules/deduce { Setback }
import ../rules/link { Misprint, largest_number, narrowest, widest }

pub fn misprinted(misprint: Misprint) -> Text {
  refusal(match misprint {
    :garbled => "It's garbled, or its clues are missing."
    :not_square => "Its rows don't make a square."
    :wrong_width => "Its square has to be {narrowest} to {widest} cells wide."
    :wrong_number => "Its numbers have to be from 1 to {largest_number}."
    :two_numbers(color) => "{color.title}'s numbers don't agree."
    :wrong_total(total, cells) => "Its regions add up to {total}, but its square has {cells} cells."
  })
}

pub fn unsolved(setback: Setback) -> Text {
  refusal(match setback {
    :no_seam => "None of its regions has to cross an edge."
    :no_answer => "It has no answer in any world."
    :too_many_worlds | :undecided =>
      "Hints can't finish it from these clues. If it has an answer, try adding a clue."
    :out_of_time => "Its clues take too long to check."
  })
}

fn refusal(reason: Str) -> Text { "This link can't be played. {reason}" }
