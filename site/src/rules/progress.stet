// What's kept between visits.
import json { Json }
import ./answers { is_fair }
import ./board { Color, Painted }
import ./deduce { can_solve }
import ./game { Game }
import ./gluing { Gluing, worlds }
import ./grid { Door }
import ./levels { levels }
import ./link { Clues, clues_of, fits_in_a_link, has_clues }
import ./puzzle { Puzzle }

// Whether a ruling is certain isn't saved, but judged again from its grounds.
data SavedRuling { world: Gluing, color: Color, grounds: List<Painted> = [] }
data SavedSketch { world: Gluing, marks: List<Painted> }

data SavedGame {
  gluing: Gluing,
  paint: List<Painted>,
  borders: List<Door>,
  rulings: List<SavedRuling>,
  has_been_solved: Bool,
  sketches: List<SavedSketch> = [],
}

// A puzzle is known by its text, so that a change to the levels can't mix up their games.
pub type Progress { current: Text, games: Map<Text, SavedGame> }

SavedRuling is Json
SavedSketch is Json
SavedGame is Json { rulings as "charges" }  // That's their name in players' saves.
pub Progress is Json

pub fn Progress.new() -> Progress { Progress { current: "", games: Map() } }

// Reading a puzzle means solving it, which the levels are spared.
const level_texts: List<Text> = levels.map(level => level.puzzle.to_text())

pub fn Progress.current_puzzle(self) -> Puzzle {
  claim is_fair(result) or any level in levels { identical(result, level.puzzle) }

  if level_texts.find(@current) is some(index) { return levels[index].puzzle }
  read_puzzle(@current) else levels[0].puzzle
}

// The puzzle that was last made or opened by a link, and then any older ones that other tabs have
// played since.
pub fn Progress.uncharted(self) -> List<Puzzle> {
  claim every puzzle in result { is_fair(puzzle) }

  var puzzles = List<Puzzle>()
  for text, _ in @games {
    if not level_texts.has(text) and read_puzzle(text) is some(puzzle) { puzzles.push(puzzle) }
  }

  puzzles
}

// The level or the saved puzzle that has these clues.
pub fn Progress.puzzle_with(self, clues: Clues) -> Puzzle? {
  claim if result is some(puzzle) {
    has_clues(puzzle, clues)
      and (is_fair(puzzle) or any level in levels { identical(puzzle, level.puzzle) })
  }

  if levels.first_where(level => clues_of(level.puzzle) == clues) is some(level) {
    return level.puzzle
  }

  for text, _ in @games {
    // Only the puzzle that matches is worth the time that it takes to solve.
    puzzle = Puzzle.parse(text) else continue
    if clues_of(puzzle) == clues and is_playable(puzzle) { return puzzle }
  }

  none
}

// Whether the game was never solved, and has a color, a mark, a border or a ruling beyond the
// clues.
fn is_unfinished(text: Str, saved: SavedGame) -> Bool {
  puzzle = Puzzle.parse(text) else return false
  has_color =
    saved.paint.any(painted => not puzzle.clues.has(painted.cell)) or saved.sketches.size > 0
  not saved.has_been_solved and (has_color or saved.borders.size > 0 or saved.rulings.size > 0)
}

// The texts of the unfinished puzzles that a new one would drop.
pub fn Progress.at_stake(self) -> List<Text> {
  claim every text: Text {
    result.has(text)
      == (not level_texts.has(text)
        and @games.get(text) is some(saved)
        and is_unfinished(text, saved))
  }

  var texts = List<Text>()
  for text, saved in @games {
    if not level_texts.has(text) and is_unfinished(text, saved) { texts.push(text) }
  }

  texts
}

// A puzzle that has just been made, or opened by a link, takes the place of the uncharted ones
// before it. Returns false if one that's at stake hasn't been given up, as when another tab has
// just played it.
pub fn Progress.add_uncharted(edit self, puzzle: Puzzle, given_up: [Text]) -> Bool {
  claim result == every text in (old self).at_stake() { given_up.has(text) }
  claim result or identical(self, old self)
  claim every text, saved in old @games {
    not level_texts.has(text) or identical(@games.get(text), some(saved))
  }

  // The player never loses unfinished work that they haven't given up.
  claim every text, saved in old @games {
    not is_unfinished(text, saved) or given_up.has(text) or identical(@games.get(text), some(saved))
  }

  if not @at_stake().all(text => given_up.has(text)) { return false }
  @games.retain((text, _) => level_texts.has(text))

  // The levels came from the generator too, so it might make one again.
  if @has_game(puzzle) { @current = puzzle.to_text() } else { @save(Game(puzzle)) }
  true
}

fn read_puzzle(text: Str) -> Puzzle? {
  claim if result is some(puzzle) { is_fair(puzzle) }

  puzzle = try Puzzle.parse(text)
  if is_playable(puzzle) { puzzle } else { none }
}

// A saved puzzle has to pass the same check as a link's.
fn is_playable(puzzle: Puzzle) -> Bool {
  claim if result { is_fair(puzzle) }

  // A much larger region than a link allows would keep the search busy for ever.
  fits_in_a_link(puzzle) and can_solve(puzzle, worlds.size)
}

pub fn Progress.has_game(self, puzzle: Puzzle) -> Bool { @games.has(puzzle.to_text()) }

// This stays true if the puzzle is started over.
pub fn Progress.has_solved(self, puzzle: Puzzle) -> Bool {
  @games.get(puzzle.to_text())?.has_been_solved else false
}

pub fn Progress.save(edit self, game: Game) {
  // A move in one puzzle never costs the player their work on another.
  claim every text, saved in old @games {
    text == game.puzzle.to_text() or identical(@games.get(text), some(saved))
  }

  @current = game.puzzle.to_text()
  @games[@current] = SavedGame {
    gluing: game.board.grid.gluing,
    paint: game.board.paint.map((cell, color) => Painted { cell, color }),
    borders: game.board.borders.keys(),
    rulings: game.rulings.map(ruling => SavedRuling {
      world: ruling.world,
      color: ruling.region.color,
      grounds: ruling.grounds(),
    }),
    has_been_solved: game.is_solved() or @has_solved(game.puzzle),
    sketches: game.sketches.map((world, sketch) => SavedSketch { world, marks: sketch.painted() }),
  }
}

// What was saved is played again as moves, so a damaged save can't break the game's rules.
pub fn Progress.resume(self, puzzle: Puzzle) -> Game {
  var game = Game(puzzle)
  saved = @games.get(puzzle.to_text()) else return game
  grid = puzzle.answer.grid
  for painted in saved.paint {
    region = puzzle.region(painted.color) else continue
    if grid.has(painted.cell) { game.paint(painted.cell, region) }
  }

  for door in saved.borders {
    if grid.has(door.cell) { game.set_border(door, true) }
  }

  for sketch in saved.sketches {
    for mark in sketch.marks {
      region = puzzle.region(mark.color) else continue
      if sketch.world.is_world() and grid.has(mark.cell) {
        game.mark(sketch.world, mark.cell, region)
      }
    }
  }

  for ruling in saved.rulings {
    region = puzzle.region(ruling.color) else continue
    if ruling.world.is_world() { game.reinstate(ruling.world, region, ruling.grounds) }
  }

  // This comes last, or two borders that a seam brings together would become one.
  game.glue(saved.gluing)
  game
}
