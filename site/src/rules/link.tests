import ./deduce { Setback }
import ./gluing { Gluing }
import ./levels { levels }
import ./model { count_answers, count_standing_worlds, has_to_cross_an_edge }
import ./samples { after_hints, cell_at, linked, setter_puzzle }

test "a link has each row's blanks and clues, from the top" {
  expect clues_of(levels[0].puzzle).to_text() == "xxV2x-xY4B4x-R2xG4R2-G4xV2x"
  expect clues_of(levels[5].puzzle).to_text() == "xR5xxx-G6B6xxY3-xxO2O2x-xY3xxR5-xV3B6xx"
}

test "any square of clues within the limits reads back" (cells: List<(Color, u8)?>) {
  width = each(4..=7)
  var clues = Clues { rows: List.filled(width, List<Clue?>.filled(width, none)) }
  for at, cell in cells {
    (color, number) = cell else continue
    clues.rows[at / width % width][at % width] = Clue { color, number: number % 7 + 1 }
  }

  expect Clues.parse(clues.to_text()) == clues
}

test "garbled text is refused" {
  text = each(
    "",
    "hello",
    "---",
    "xxV2x-xY4B4x-R2xG4R2-G4xV2x-",
    "xxV2x-xY4B4x-R2xG4R2-G4xV2x.",
    "xxV2x-xY4B4x-R2xG4R2-G4xV",
    "xxv2x-xY4B4x-R2xG4R2-G4xv2x",
    "XxV2x-xY4B4x-R2xG4R2-G4xV2x",
    "xxZ2x-xY4B4x-R2xG4R2-G4xZ2x",
    "xxVx-xY4B4x-R2xG4R2-G4xV2x",
    "xx2x-xY4B4x-R2xG4R2-G4xV2x",
    "xxV2é-xY4B4x-R2xG4R2-G4xV2x",
  )
  expect Clues.parse(text) fails :garbled
}

test "rows that don't make a square are refused" {
  text = each("xxV2x-xY4B4x-R2xG4R2-G4xV2", "xxV2x-xY4B4x-R2xG4R2", "xxV2xx-xY4B4x-R2xG4R2-G4xV2x")
  expect Clues.parse(text) fails :not_square
}

test "a square is 4 to 7 wide" {
  width = each(1, 2, 3, 8, 9, 100)
  expect Clues.parse(List.filled(width, "x".repeat(width)).join("-")) fails :wrong_width
}

test "a number is from 1 to 7" {
  number = each("0", "8", "9", "02", "12", "99999999999999999999999")
  expect Clues.parse("xxV{number}x-xY4B4x-R2xG4R2-G4xV2x") fails :wrong_number
}

test "a level's link gives back that level" {
  puzzle = levels[each(0..levels.size)].puzzle
  expect linked(clues_of(puzzle).to_text()) == puzzle
}

test "the answer is found from the clues alone" {
  puzzle = linked("xY2xxG3-R6xxO4O4-V4R6xO4x-B6xR6xY2-B6xxB6x")
  expect puzzle.world() == Gluing { pairing: :top_right, first: :plain, second: :twisted }
  expect Set.of(puzzle.answer.cells_of(:green))
    == Set.of([cell_at(0, 2), cell_at(0, 3), cell_at(0, 4)])
}

fn expect_playable(puzzle: Puzzle) {
  expect count_answers(puzzle) == 1 and has_to_cross_an_edge(puzzle)
  game = after_hints(puzzle)
  expect game.is_solved() and game.drawing() == puzzle.answer
}

test "a setter may leave all twelve worlds standing, and have regions of one cell" {
  puzzle = linked(each("xB3B3x-R6G4B3x-xxG4x-R6V2Y1x", "V7xxY7x-xV7R5xx-xV7xxY7-V7V7B5G1x-V7xY7xx"))
  expect count_standing_worlds(puzzle) == 12
  expect_playable(puzzle)
}

test "a 7 × 7 whose clues are few and far apart is solved" {
  set_time_limit(120s)
  expect_playable(
    linked("xO7xL6xxP6-xxxO7xxx-xxL6xxR4x-V7xxxP6xx-xxB4xxT7x-xY6xB4V7T7x-xY6O7xxxG2")
  )
}

test "numbers that disagree, or that don't add up to the square, are refused" {
  expect linked("xY3xxG3-R6xxO4O4-V4R6xO4x-B6xR6xY2-B6xxB6x") fails Misprint.two_numbers(:yellow)
  expect linked("xY3xxG3-R6xxO4O4-V4R6xO4x-B6xR6xY3-B6xxB6x") fails Misprint.wrong_total(26, 25)
  expect linked("xxxx-xxxx-xxxx-xxxx") fails Misprint.wrong_total(0, 16)
}

test "clues that aren't fair are refused" {
  expect linked("R4R4R4R4-B4B4B4B4-Y4Y4Y4Y4-G4G4G4G4") fails Setback.no_seam
  expect linked("R7xxx-xV2xx-xxV2x-xxxB7") fails Setback.no_answer
  expect linked("R1R1xx-xY7xx-xxB7x-xxxV1") fails Setback.no_answer
  expect linked("V2xxV2-xR7xx-xxB7x-xxxx") fails Setback.undecided
}

test "the solver gives up as soon as its time is out" {
  var steps = 0
  expect clues_of(levels[15].puzzle).to_puzzle(() => {
    steps += 1
    steps == 3
  }) fails Setback.out_of_time

  expect steps == 3
}

test "a setter's link gives their puzzle, fair and open to hints, or is rightly refused" (
  seed: Int,
) {
  set_time_limit(120s)
  puzzle = setter_puzzle(each(4, 5), seed)
  opened = linked(clues_of(puzzle).to_text()) catch refusal {
    expect refusal is Setback(:no_seam | :undecided)
    expect (refusal is Setback(:no_seam)) == not has_to_cross_an_edge(puzzle)
    return
  }

  expect opened == puzzle
  expect_playable(opened)
}
