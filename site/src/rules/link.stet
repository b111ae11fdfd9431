// A puzzle's clues, and the text that a link holds them as, such as "xxV2x-xY4B4x-R2xG4R2-G4xV2x".
import ./answers { is_fair, is_same_puzzle, needs_a_seam, poses }
import ./board { Board, Color, Region, keeps_paint }
import ./deduce { Setback, deduce_answer }
import ./gluing { worlds }
import ./grid { Cell, Grid, is_read_before }
import ./puzzle { Puzzle }
import ./solution { has_homes, is_solution }

part proofs/link

pub const narrowest = 4
pub const widest = 7
pub const largest_number = 7

pub data Clue { color: Color, number: Size }

// The rows run from the top, and a blank cell is none.
pub type Clues { rows: List<List<Clue?>> }
  claim 2 <= @rows.size <= 8 and every row in @rows { row.size == @rows.size }

pub type Misprint =
  | garbled
  | not_square
  | wrong_width
  | wrong_number
  | two_numbers(Color)
  | wrong_total(total: Int, cells: Int)

fn Clues.at(self, cell: Cell) -> Clue? { try (try @rows.get(cell.row)).get(cell.column) }

// These are the puzzle's clues, each with its region's size, and nothing else.
pub spec fn has_clues(puzzle: Puzzle, clues: Clues) -> Bool {
  clues.rows.size == puzzle.width() and every cell: Cell {
    puzzle.clues.get(cell) == clues.at(cell)?.color and every region in puzzle.regions {
      puzzle.clues.get(cell) != region.color or clues.at(cell)?.number == region.size
    }
  }
}

pub fn clues_of(puzzle: Puzzle) -> Clues {
  claim has_clues(puzzle, result)

  width = puzzle.width()
  Clues {
    rows: List.filled_by(width, row => List.filled_by(width, column => clue_at(puzzle, Cell {
      row,
      column,
    }))),
  }
}

fn clue_at(puzzle: Puzzle, cell: Cell) -> Clue? {
  color = try puzzle.clues.get(cell)
  Clue { color, number: puzzle.region(color)?.size else panic("a clue has a region") }
}

pub fn fits_in_a_link(puzzle: Puzzle) -> Bool {
  claim result == (4 <= puzzle.width() <= 7 and every region in puzzle.regions { region.size <= 7 })
  claim every clues: Clues {
    if result and has_clues(puzzle, clues) { is_within_limits(clues) }
  }

  fits = narrowest <= puzzle.width() <= widest
    and puzzle.regions.all(region => region.size <= largest_number)
  prove every clues: Clues {
    if fits and has_clues(puzzle, clues) { is_within_limits(clues) }
  } by {
    if fits and has_clues(puzzle, clues) { small_regions_give_small_numbers(puzzle, clues) }
  }

  fits
}

spec fn is_within_limits(clues: Clues) -> Bool {
  4 <= clues.rows.size <= 7 and every row in clues.rows { has_small_numbers(row) }
}

spec fn has_small_numbers(row: [Clue?]) -> Bool {
  every cell in row {
    if cell is some(clue) { 1 <= clue.number <= 7 }
  }
}

spec fn spelled(clues: Clues) -> [u8] { clues.rows.map(row => spelled_row(row)).join("-".bytes) }

spec fn spelled_row(row: [Clue?]) -> [u8] { row.flat_map(cell => spelled_cell(cell)) }

spec fn spelled_cell(cell: Clue?) -> [u8] {
  clue = cell else return "x".bytes
  clue.color.letter.bytes + signed_decimal(clue.number)
}

pub fn Clues.to_text(self) -> Text {
  claim result.bytes == spelled(self)

  @rows.map(row => write_row(row)).join("-")
}

fn write_row(row: [Clue?]) -> Text {
  claim result.bytes == spelled_row(row)

  var text = ""
  for cell in row {
    text.add(if cell is some(clue) { "{clue.color.letter}{clue.number}" } else { "x" })
  }

  text
}

pub fn Clues.parse(text: Str) -> Clues {
  claim if succeeds { is_within_limits(result) and spelled(result) == text.bytes }
  claim every clues: Clues {
    if is_within_limits(clues) and spelled(clues) == text.bytes { succeeds and result == clues }
  }

  prove every clues: Clues {
    if is_within_limits(clues) {
      spelled(clues).parts('-') == clues.rows.map(row => spelled_row(row))
    }
  } by {
    if is_within_limits(clues) { dashes_only_join_rows(clues.rows) }
  }

  lines = text.split('-').list()
  var rows = List<List<Clue?>>()
  for at, line in lines {
    invariant rows.size == at and every done in 0..at {
      has_small_numbers(rows[done]) and spelled_row(rows[done]) == lines[done].bytes
    }

    invariant every clues: Clues {
      if is_within_limits(clues) and spelled(clues) == text.bytes {
        every done in 0..at { rows[done] == clues.rows[done] }
      }
    }

    rows.push(read_row(line))
  }

  proof parts_rejoin(text.bytes, rows.map(row => spelled_row(row)), "-".bytes)
  if rows.any(row => row.is_empty()) { fail Misprint.garbled }
  if rows.any(row => row.size != rows.size) { fail Misprint.not_square }
  if not (narrowest <= rows.size <= widest) { fail Misprint.wrong_width }
  Clues { rows }
}

fn read_row(line: [u8]) -> List<Clue?> {
  claim if succeeds { has_small_numbers(result) and spelled_row(result) == line }
  claim every written: List<Clue?> {
    if has_small_numbers(written) and spelled_row(written) == line {
      succeeds and result == written
    }
  }

  var row = List<Clue?>(), at = 0
  while at < line.size {
    invariant every written: List<Clue?> {
      if has_small_numbers(written) and spelled_row(written) == line {
        row.is_prefix_of(written) and spelled_row(written[row.size..]) == line[at..]
      }
    }

    cell = read_cell(line[at..])
    row.push(cell)
    at += if cell is none { 1 } else { 2 }
  }

  row
}

// The cell that the text begins with.
fn read_cell(text: [u8]) -> Clue? {
  claim if succeeds {
    has_small_numbers([result]) and spelled_cell(result).is_prefix_of(text)
  }

  claim if succeeds {
    spelled_cell(result).size == if result is none { 1 } else { 2 }
  }

  claim every written: List<Clue?> {
    if written.size > 0 and has_small_numbers(written) and spelled_row(written) == text {
      succeeds and result == written[0]
    }
  }

  prove every written: List<Clue?> {
    has_small_numbers(written) == false or begins_plainly(written)
  } by {
    if has_small_numbers(written) { a_row_begins_plainly(written) }
  }

  if text is ['x', ..] { return none }
  [letter, digit, ..] = text else fail Misprint.garbled
  color = Color.all.first_where(it => it.letter[0] == letter) else fail Misprint.garbled
  number = digit.to_digit(10) else fail Misprint.garbled
  has_more_digits = text.size > 2 and text[2].is_digit()
  if has_more_digits or not (1 <= number <= largest_number) { fail Misprint.wrong_number }
  Clue { color, number }
}

// Finds the answer that the link leaves out. It takes only the steps that hints do, so that they
// can finish any puzzle that it gives.
pub fn Clues.to_puzzle(self, is_out_of_time: fn() -> Bool) -> Puzzle {
  claim if succeeds { has_clues(result, self) and is_fair(result) }

  // The harm that a link could do is to give the reader some other puzzle than the sender's.
  claim every sent: Puzzle {
    if succeeds and has_clues(sent, self) { is_same_puzzle(result, sent) }
  }

  // A setter whose clues have an answer is never told that they have none, or wrongly that they
  // need no seam.
  claim every sent: Puzzle {
    if fails Setback.no_answer { not has_clues(sent, self) }
  }

  claim every sent: Puzzle {
    if fails Setback.no_seam and has_clues(sent, self) { not needs_a_seam(sent) }
  }

  (start, regions) = (@start(), @regions())
  (total, cells) = (regions.sum(region => region.size), @rows.size * @rows.size)
  if total != cells { fail Misprint.wrong_total(total, cells) }

  prove every sent: Puzzle {
    if has_clues(sent, self) { poses(start, regions, sent) }
  } by {
    if has_clues(sent, self) { clues_pose_their_puzzle(self, start, regions, sent) }
  }

  answer = deduce_answer(start, regions, worlds.size, is_out_of_time)
  puzzle = Puzzle(answer, start.paint.keys()) else panic("the solver's answer makes a puzzle")
  prove has_clues(puzzle, self)
  puzzle
}

fn Clues.start(self) -> Board {
  claim is_start(self, result)

  var start = Board { grid: Grid { width: @rows.size } }
  cells = start.grid.cells()
  for done, cell in cells {
    invariant every it: Cell {
      start.paint.get(it) == if cells[..done].has(it) { @at(it)?.color } else { none }
    }

    if @at(cell) is some(clue) { start.paint[cell] = clue.color }
  }

  start
}

fn Clues.regions(self) -> List<Region> {
  claim if succeeds { are_regions(self, result) }

  cells = Grid { width: @rows.size }.cells()
  var regions = List<Region>()
  for at, color in Color.all {
    invariant every region in regions { Int(region.color) < at and is_region(self, region) }
    invariant every cell: Cell {
      if @at(cell) is some(clue) and Int(clue.color) < at {
        any region in regions { region.color == clue.color }
      }
    }

    prove Int(color) == at
    home = cells.first_where(cell => @at(cell)?.color == color) else continue
    clue = @at(home) else panic("a home is a clue")
    if cells.any(cell => @at(cell)?.color == color and @at(cell) != clue) {
      fail Misprint.two_numbers(color)
    }

    regions.push(Region { color, size: clue.number, home })
  }

  regions
}

// Two puzzles with the same clues have the same link, whatever their answers are.
pub proof fn a_link_holds_the_clues_alone(one: Puzzle, other: Puzzle, clues: Clues, others: Clues) {
  require has_clues(one, clues) and has_clues(other, others)
  require one.width() == other.width() and one.clues == other.clues
  require every mine in one.regions {
    every theirs in other.regions { theirs.color != mine.color or theirs.size == mine.size }
  }

  claim clues == others and spelled(clues) == spelled(others)

  prove every row in 0..clues.rows.size {
    every column in 0..clues.rows.size { clues.rows[row][column] == others.rows[row][column] }
  } by {
    a_clue_has_a_region(one, clues, row, column)
    a_clue_has_a_region(other, others, row, column)
  }
}
