// A puzzle with its answer, and the line of text that it's kept as.
import ./board { Board, Color, Region }
import ./gluing { Gluing, Pairing, Seam }
import ./grid { Cell, Grid, Width }

pub type Puzzle {
  pub readonly answer: Board,
  pub readonly clues: Map<Cell, Color>,
  pub readonly regions: List<Region>,
}

// Returns none unless every region of the answer has a clue.
pub fn Puzzle.new(answer: Board, clue_cells: [Cell]) -> Puzzle? {
  var clues = answer.paint, regions = List<Region>()
  clues.retain((cell, _) => clue_cells.has(cell))
  for color in Color.all {
    cells = answer.grid.cells().filter(cell => answer.paint.get(cell) == color)
    if cells.is_empty() { continue }
    home = try cells.first_where(cell => clues.has(cell))
    regions.push(Region { color, size: cells.size, home })
  }

  Puzzle { answer, clues, regions }
}

pub fn Puzzle.width(self) -> Width { @answer.grid.width }

pub fn Puzzle.world(self) -> Gluing { @answer.grid.gluing }

pub fn Puzzle.region(self, color: Color) -> Region? {
  @regions.first_where(region => region.color == color)
}

// What the player is given: the clues, and four open edges.
pub fn Puzzle.start(self) -> Board { Board { grid: Grid { width: @width() }, paint: @clues } }

// Reads a gluing and the answer's rows, as in "top_left plain twisted Rrb/rBb/rrB". Each letter is
// a cell's color, and the capitals are the clues.
pub fn Puzzle.parse(text: Str) -> Puzzle? {
  [pairing, first, second, picture] = text.split(' ').list() else return none
  gluing = Gluing {
    pairing: try Pairing.from_name(pairing),
    first: try Seam.from_name(first),
    second: try Seam.from_name(second),
  }

  rows = picture.split('/').list()
  if not gluing.is_world() or rows.any(row => row.size != rows.size) { return none }

  var answer = Board { grid: Grid { width: try Width.of(rows.size), gluing } }
  var clue_cells = List<Cell>()
  for cell in answer.grid.cells() {
    letter = rows[cell.row][cell.column]
    answer.paint[cell] = try Color.from_letter("{Char(letter)}")
    if letter is 'A'..='Z' { clue_cells.push(cell) }
  }

  Puzzle(answer, clue_cells)
}

pub fn Puzzle.to_text(self) -> Text {
  world = @world()
  var text = "{world.pairing.name} {world.first.name} {world.second.name} "
  for cell in @answer.grid.cells() {
    if cell.column == 0 and cell.row > 0 { text.add("/") }
    letter = @answer.paint.get(cell)?.letter else panic("an answer colors every cell")
    text.add(if @clues.has(cell) { letter } else { letter.lower_ascii() })
  }

  text
}
