import ./levels { levels }

test "a link has each row's blanks and clues, from the top" {
  expect clues_of(levels[0].puzzle).to_text() == "xxV2x-xY4B4x-R2xG4R2-G4xV2x"
  expect clues_of(levels[5].puzzle).to_text() == "xR5xxx-G6B6xxY3-xxO2O2x-xY3xxR5-xV3B6xx"
}

test "any square of clues within the limits reads back" (cells: List<(Color, u8)?>) {
  width = each(4..=7)
  var clues = Clues { rows: List.filled(width, List<Clue?>.filled(width, none)) }
  for at, cell in cells {
    (color, number) = cell else continue
    clues.rows[at / width % width][at % width] = Clue { color, number: number % 7 + 1 }
  }

  expect Clues.parse(clues.to_text()) == clues
}

test "garbled text is refused" {
  text = each(
    "",
    "hello",
    "---",
    "xxV2x-xY4B4x-R2xG4R2-G4xV2x-",
    "xxV2x-xY4B4x-R2xG4R2-G4xV2x.",
    "xxV2x-xY4B4x-R2xG4R2-G4xV",
    "xxv2x-xY4B4x-R2xG4R2-G4xv2x",
    "XxV2x-xY4B4x-R2xG4R2-G4xV2x",
    "xxZ2x-xY4B4x-R2xG4R2-G4xZ2x",
    "xxVx-xY4B4x-R2xG4R2-G4xV2x",
    "xx2x-xY4B4x-R2xG4R2-G4xV2x",
    "xxV2é-xY4B4x-R2xG4R2-G4xV2x",
  )
  expect Clues.parse(text) fails :garbled
}

test "rows that don't make a square are refused" {
  text = each("xxV2x-xY4B4x-R2xG4R2-G4xV2", "xxV2x-xY4B4x-R2xG4R2", "xxV2xx-xY4B4x-R2xG4R2-G4xV2x")
  expect Clues.parse(text) fails :not_square
}

test "a square is 4 to 7 wide" {
  width = each(1, 2, 3, 8, 9, 100)
  expect Clues.parse(List.filled(width, "x".repeat(width)).join("-")) fails :wrong_width
}

test "a number is from 1 to 7" {
  number = each("0", "8", "9", "02", "12", "99999999999999999999999")
  expect Clues.parse("xxV{number}x-xY4B4x-R2xG4R2-G4xV2x") fails :wrong_number
}
