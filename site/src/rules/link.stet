// A puzzle's clues, and the text that a link holds them as, such as "xxV2x-xY4B4x-R2xG4R2-G4xV2x".
import ./board { Board, Color, Region }
import ./deduce { deduce_answer }
import ./gluing { worlds }
import ./grid { Cell, Grid }
import ./puzzle { Puzzle }

pub const narrowest = 4
pub const widest = 7
pub const largest_number = 7

pub data Clue { color: Color, number: Size }

// The rows run from the top, and a blank cell is none.
pub data Clues { rows: List<List<Clue?>> }

pub type Misprint =
  | garbled
  | not_square
  | wrong_width
  | wrong_number
  | two_numbers(Color)
  | wrong_total(total: Int, cells: Int)

pub fn clues_of(puzzle: Puzzle) -> Clues {
  width = puzzle.width()
  Clues {
    rows: List.filled_by(width, row => List.filled_by(width, column => clue_at(puzzle, Cell {
      row,
      column,
    }))),
  }
}

fn clue_at(puzzle: Puzzle, cell: Cell) -> Clue? {
  color = try puzzle.clues.get(cell)
  Clue { color, number: puzzle.region(color)?.size else panic("a clue has a region") }
}

pub fn Clues.to_text(self) -> Text { @rows.map(row => write_row(row)).join("-") }

fn write_row(row: [Clue?]) -> Text {
  var text = ""
  for cell in row {
    text.add(if cell is some(clue) { "{clue.color.letter}{clue.number}" } else { "x" })
  }

  text
}

pub fn Clues.parse(text: Str) -> Clues {
  var rows = List<List<Clue?>>()
  for line in text.split('-') { rows.push(read_row(line)) }
  if rows.any(row => row.is_empty()) { fail Misprint.garbled }
  if rows.any(row => row.size != rows.size) { fail Misprint.not_square }
  if not (narrowest <= rows.size <= widest) { fail Misprint.wrong_width }
  Clues { rows }
}

fn read_row(line: [u8]) -> List<Clue?> {
  var row = List<Clue?>(), at = 0
  while at < line.size {
    if line[at] == 'x' {
      row.push(none)
      at += 1
    } else {
      row.push(read_clue(line[at..]))
      at += 2
    }
  }

  row
}

// The clue that the text begins with.
fn read_clue(text: [u8]) -> Clue {
  [letter, digit, ..] = text else fail Misprint.garbled
  color = Color.all.first_where(it => it.letter[0] == letter) else fail Misprint.garbled
  number = digit.to_digit(10) else fail Misprint.garbled
  has_more_digits = text.size > 2 and text[2].is_digit()
  if has_more_digits or not (1 <= number <= largest_number) { fail Misprint.wrong_number }
  Clue { color, number }
}

// Finds the answer that the link leaves out. It takes only the steps that hints do, so that they
// can finish any puzzle that it gives.
pub fn Clues.to_puzzle(self, is_out_of_time: fn() -> Bool) -> Puzzle {
  var start = Board { grid: Grid { width: @rows.size } }
  cells = start.grid.cells()
  for cell in cells {
    if @at(cell) is some(clue) { start.paint[cell] = clue.color }
  }

  var regions = List<Region>()
  for color in Color.all {
    home = cells.first_where(cell => @at(cell)?.color == color) else continue
    clue = @at(home) else panic("a home is a clue")
    if cells.any(cell => @at(cell)?.color == color and @at(cell) != clue) {
      fail Misprint.two_numbers(color)
    }

    regions.push(Region { color, size: clue.number, home })
  }

  total = regions.sum(region => region.size)
  if total != cells.size { fail Misprint.wrong_total(total, cells.size) }

  answer = deduce_answer(start, regions, worlds.size, is_out_of_time)
  Puzzle(answer, start.paint.keys()) else panic("the solver's answer makes a puzzle")
}

fn Clues.at(self, cell: Cell) -> Clue? { @rows[cell.row][cell.column] }

pub fn fits_in_a_link(puzzle: Puzzle) -> Bool {
  narrowest <= puzzle.width() <= widest
    and puzzle.regions.all(region => region.size <= largest_number)
}
