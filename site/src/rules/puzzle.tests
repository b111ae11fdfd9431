test "a puzzle reads back as it was written" {
  text = "top_left plain twisted Rrb/rBb/rrB"
  puzzle = Puzzle.parse(text) else panic("it should parse")
  expect puzzle.to_text() == text
  expect puzzle.regions == [
    Region { color: :red, size: 5, home: Cell { row: 0, column: 0 } },
    Region { color: :blue, size: 4, home: Cell { row: 1, column: 1 } },
  ]
  expect puzzle.start().paint.size == 3 and puzzle.start().grid.gluing.is_unglued()
}

test "text that isn't a puzzle is refused" {
  text = each(
    "",
    "top_left plain open Rr/rr",
    "sideways plain plain Rr/rr",
    "top_left plain plain Rr/r",
    "top_left plain plain R",
    "top_left plain plain Rr/rb",
    "top_left plain plain Rr/é",
    "top_bottom plain plain Rb/Br",
    "top_bottom twisted plain Rbb/bBb/rbb",
  )
  expect Puzzle.parse(text) is none
}

test "a huge region in pieces is refused without a long search" {
  rows = "Rrrrrrrr/rrrrrrrr/rrrrrrrr/rrrrrrrr/rrrrrrrr/Bbbbbbbb/bbbrbbbb/bbbbbbbb"
  expect Puzzle.parse("top_bottom plain plain {rows}") is none
  expect Puzzle.parse("top_bottom plain plain {rows.replace("brb", "bbb")}") is not none
}
