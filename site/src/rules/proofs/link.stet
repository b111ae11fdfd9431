// Why a link's text reads back, and why its clues give the solver the sender's puzzle.
part of link

// A row's text begins with its first cell's, and never with a digit.
spec fn begins_plainly(row: [Clue?]) -> Bool {
  if row.size == 0 { return spelled_row(row).size == 0 }
  (first, rest) = (spelled_cell(row[0]), spelled_row(row[1..]))
  spelled_row(row) == first + rest
    and (rest.size == 0 or not rest[0].is_digit())
    and first
      == if row[0] is some(clue) {
        [clue.color.letter[0], u8.wrap(48 + clue.number)]
      } else {
        "x".bytes
      }
}

proof fn a_row_begins_plainly(row: [Clue?]) {
  require has_small_numbers(row)
  claim begins_plainly(row)

  if row.size > 0 { a_row_begins_plainly(row[1..]) }
}

proof fn dashes_only_join_rows(rows: [List<Clue?>]) {
  require rows.size > 0 and every row in rows { has_small_numbers(row) }

  spec lines = rows.map(row => spelled_row(row))
  claim lines.join("-".bytes).parts('-') == lines

  prove every row in rows { not spelled_row(row).has('-') }
}

proof fn a_clue_has_a_region(puzzle: Puzzle, clues: Clues, row: Int, column: Int) {
  require has_clues(puzzle, clues) and 0 <= row < clues.rows.size and 0 <= column < clues.rows.size

  spec cell = Cell { row, column }
  claim puzzle.clues.get(cell) == clues.rows[row][column]?.color
  claim if clues.rows[row][column] is some(clue) {
    clue.number >= 1
      and any region in puzzle.regions { region.color == clue.color and region.size == clue.number }
  }
}

proof fn small_regions_give_small_numbers(puzzle: Puzzle, clues: Clues) {
  require has_clues(puzzle, clues) and every region in puzzle.regions { region.size <= 7 }
  claim every row in clues.rows { has_small_numbers(row) }

  prove every row in 0..clues.rows.size {
    every column in 0..clues.rows.size {
      if clues.rows[row][column] is some(clue) { 1 <= clue.number <= 7 }
    }
  } by {
    a_clue_has_a_region(puzzle, clues, row, column)
  }
}

spec fn is_start(clues: Clues, start: Board) -> Bool {
  start.grid == Grid { width: clues.rows.size }
    and start.borders.size == 0
    and every cell: Cell { start.paint.get(cell) == clues.at(cell)?.color }
}

// All the clues of the region's color give its size, and the first of them is its home.
spec fn is_region(clues: Clues, region: Region) -> Bool {
  clues.at(region.home)?.color == region.color and every cell: Cell {
    if clues.at(cell) is some(clue) and clue.color == region.color {
      clue.number == region.size and not is_read_before(cell, region.home)
    }
  }
}

spec fn are_regions(clues: Clues, regions: [Region]) -> Bool {
  regions.all_distinct(region => region.color)
    and (every region in regions { is_region(clues, region) })
    and every cell: Cell {
      if clues.at(cell) is some(clue) {
        any region in regions { region.color == clue.color }
      }
    }
}

proof fn clues_pose_their_puzzle(clues: Clues, start: Board, regions: [Region], puzzle: Puzzle) {
  require is_start(clues, start) and are_regions(clues, regions) and has_clues(puzzle, clues)
  claim poses(start, regions, puzzle)

  prove every region in puzzle.regions { is_region(clues, region) }
}
