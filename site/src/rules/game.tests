import ./samples { cell_at, door_at, top_twist, torus }

const small_red = Region { color: :red, size: 3, home: cell_at(0, 0) }
const big_blue = Region { color: :blue, size: 13, home: cell_at(1, 1) }

fn new_game() -> Game {
  Game(Puzzle.parse("top_bottom plain plain Rbbb/bBbb/bbbb/Rrbb") else panic("it should parse"))
}

test "painting stops at the region's size, and leaves the clues alone" {
  var game = new_game()
  game.paint(cell_at(1, 1), small_red)
  game.erase(cell_at(0, 0))
  expect game == new_game()
  game.paint(cell_at(0, 1), small_red)
  game.paint(cell_at(0, 2), small_red)
  expect game.board.cells_of(:red) == [cell_at(0, 0), cell_at(3, 0), cell_at(0, 1)]
}

test "a challenge that fails gives the fit, and rules nothing out" {
  var game = new_game()
  expect game.challenge(top_twist, small_red)
    == :fits([cell_at(0, 0), cell_at(3, 3), cell_at(3, 0)])
  expect game.worlds_left().size == 12
}

test "a ruling lapses when the drawing that it rests on is taken away" {
  var game = new_game()
  game.paint(cell_at(3, 3), big_blue)
  game.set_border(door_at(0, 0, :left), true)
  expect game.challenge(top_twist, small_red) == :by_drawing
  expect game.ruling_against(top_twist)?.region == small_red and game.worlds_left().size == 11

  match each("erase", "repaint", "open") {
    "erase" => game.erase(cell_at(3, 3))
    "repaint" => game.paint(cell_at(3, 3), small_red)
    else => game.set_border(door_at(0, 0, :left), false)
  }

  expect game.worlds_left().size == 12
}

test "a border on a seam can be removed from either side" {
  var game = new_game()
  game.glue(top_twist)
  game.set_border(door_at(0, 1, :top), true)
  game.set_border(door_at(3, 2, :bottom), false)
  expect game.board.borders.size == 0
}

test "a ruling outlasts the moves that leave its reason alone" {
  var game = new_game()
  game.paint(cell_at(3, 3), big_blue)
  game.set_border(door_at(0, 0, :left), true)
  expect game.challenge(top_twist, small_red) == :by_drawing

  game.paint(cell_at(1, 2), big_blue)
  game.erase(cell_at(1, 2))
  game.set_border(door_at(1, 2, :top), true)
  game.glue(torus)
  expect game.challenge(torus, small_red) is :fits(_)
  expect game.worlds_left() == worlds.filter(world => world != top_twist)
}
