// A puzzle with its answer, and the line of text that it's kept as.
import ./board { Board, Color, Region }
import ./gluing { Gluing, Pairing, Seam }
import ./grid { Cell, Grid, Width, is_read_before }
import ./solution { has_no_stray_paint, is_solution, solves }

pub type Puzzle {
  pub readonly answer: Board,
  pub readonly clues: Map<Cell, Color>,
  pub readonly regions: List<Region>,
}
  // The answer solves the puzzle, by its colors alone, and agrees with every clue.
  claim is_solution(@answer, @regions) and has_no_stray_paint(@answer, @regions)
  claim @answer.borders.size == 0
  claim every cell, color in @clues { @answer.paint.get(cell) == color }
  // Each region has a color of its own, and its home is the first clue of that color.
  claim @regions.all_distinct(region => region.color)
  claim every region in @regions { @clues.get(region.home) == region.color }
  claim every region in @regions {
    every cell, color in @clues {
      color != region.color or not is_read_before(cell, region.home)
    }
  }
  // The sizes add up to the board.
  claim @regions.sum(region => region.size) == @answer.grid.width * @answer.grid.width

// Returns none unless the answer fills its grid with regions that are each in one piece and have a
// clue.
pub fn Puzzle.new(answer: Board, clue_cells: [Cell]) -> Puzzle? {
  claim if result is some(puzzle) {
    identical(puzzle.answer, answer) and every cell: Cell {
      puzzle.clues.has(cell) == (answer.grid.has(cell) and clue_cells.has(cell))
    }
  }

  if answer.borders.size > 0 or answer.paint.any((cell, _) => not answer.grid.has(cell)) {
    return none
  }

  var clues = answer.paint
  clues.retain((cell, _) => clue_cells.has(cell))
  regions = try regions_of(answer, clues)
  if not solves(answer, regions) { return none }
  proof pigeonhole(answer.paint.keys(), cell => cell, answer.grid.cells())
  proof pigeonhole(answer.grid.cells(), cell => cell, answer.paint.keys())
  Puzzle { answer, clues, regions }
}

// A region for each of the answer's colors, with its first clue as its home.
fn regions_of(answer: Board, clues: Map<Cell, Color>) -> List<Region>? {
  claim if result is some(regions) {
    regions.all_distinct(region => region.color)
      and regions.sum(region => region.size) == answer.paint.size
      and (every region in regions { has_first_clue_as_home(answer, clues, region) })
      and every _, color in answer.paint {
        any region in regions { region.color == color }
      }
  }

  cells = answer.grid.cells()
  var regions = List<Region>()
  for at, color in Color.all {
    invariant regions.sum(region => region.size) == answer.paint.values().count(it => Int(it) < at)
    invariant every _, it in answer.paint {
      Int(it) >= at or any region in regions { region.color == it }
    }

    invariant every region in regions {
      Int(region.color) < at and has_first_clue_as_home(answer, clues, region)
    }

    prove Int(color) == at
    size = answer.count(color)
    prove answer.paint.values().count(it => Int(it) < at + 1)
      == answer.paint.values().count(it => Int(it) < at) + size
    if size == 0 { continue }
    home = try cells.first_where(cell => clues.has(cell) and answer.paint.get(cell) == color)
    regions.push(Region { color, size, home })
  }

  regions
}

spec fn has_first_clue_as_home(answer: Board, clues: Map<Cell, Color>, region: Region) -> Bool {
  clues.has(region.home)
    and answer.paint.get(region.home) == region.color
    and every cell, _ in clues {
      not (answer.grid.has(cell)
        and answer.paint.get(cell) == region.color
        and is_read_before(cell, region.home))
    }
}

pub fn Puzzle.width(self) -> Width { @answer.grid.width }

pub fn Puzzle.world(self) -> Gluing { @answer.grid.gluing }

pub fn Puzzle.region(self, color: Color) -> Region? {
  claim every region: Region {
    (result == region) == (@regions.has(region) and region.color == color)
  }

  @regions.first_where(region => region.color == color)
}

// What the player is given: the clues, and four open edges.
pub fn Puzzle.start(self) -> Board {
  claim result.grid.width == @answer.grid.width and result.grid.gluing.is_unglued()
  claim identical(result.paint, @clues) and result.borders.size == 0

  Board { grid: Grid { width: @width() }, paint: @clues }
}

// Reads a gluing and the answer's rows, as in "top_left plain twisted Rrb/rBb/rrB". Each letter is
// a cell's color, and the capitals are the clues.
pub fn Puzzle.parse(text: Str) -> Puzzle? {
  [pairing, first, second, letters] = text.split(' ').list() else return none
  gluing = Gluing {
    pairing: try Pairing.from_name(pairing),
    first: try Seam.from_name(first),
    second: try Seam.from_name(second),
  }

  rows = letters.split('/').list()
  if not gluing.is_world() or rows.any(row => row.size != rows.size) { return none }

  var answer = Board { grid: Grid { width: try Width.of(rows.size), gluing } }
  var clue_cells = List<Cell>()
  for cell in answer.grid.cells() {
    letter = rows[cell.row][cell.column]
    answer.paint[cell] = try Color.from_letter("{Char(letter)}")
    if letter is 'A'..='Z' { clue_cells.push(cell) }
  }

  Puzzle(answer, clue_cells)
}

pub fn Puzzle.to_text(self) -> Text {
  world = @world()
  var text = "{world.pairing.name} {world.first.name} {world.second.name} "
  for cell in @answer.grid.cells() {
    if cell.column == 0 and cell.row > 0 { text.add("/") }
    letter = @answer.paint.get(cell)?.letter else panic("an answer colors every cell")
    text.add(if @clues.has(cell) { letter } else { letter.lower_ascii() })
  }

  text
}
