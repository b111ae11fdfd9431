// What the page tests do, in any puzzle, and how they read the page back.
//
// A point is a row and a column, which count from 0 as a Cell's do. So (0.0, 2.0) is the middle of
// the top row's third cell, (-0.5, 2.0) is on its top line, and (-1.0, 2.0) is in the ghost above.
import test_tabs { BrowserTab, becomes_true, css }
import ./rules/board { Color }
import ./rules/gluing { Gluing, worlds }

fn board_width(tab: BrowserTab) -> F64 {
  length = tab.attribute(css("#square .paper"), "width")?.to_float() else panic("it has a width")
  length / 100.0
}

// Where a point is, across and down, in the units of #sheet. That shows `margin` rows of ghost
// cells beyond each edge of the board, and a quarter of another.
fn on_sheet(point: (F64, F64), width: F64, margin: F64 = 2.0) -> (F64, F64) {
  middle = (width - 1.0) / 2.0
  cells_across = width + 2.0 * margin + 0.5
  ((point.1 - middle) * 1000.0 / cells_across, (point.0 - middle) * 1000.0 / cells_across)
}

pub fn point_at(tab: BrowserTab, point: (F64, F64)) {
  (x, y) = on_sheet(point, board_width(tab))
  tab.point_at(css("#sheet"), x, y)
}

pub fn drag(tab: BrowserTab, points: [(F64, F64)], margin: F64 = 2.0) {
  width = board_width(tab)
  for index, point in points {
    (x, y) = on_sheet(point, width, margin: margin)
    tab.point_at(css("#sheet"), x, y)
    if index == 0 { tab.pointer_down() }
  }

  tab.pointer_up()
}

// Taps each of the points in turn.
pub fn tap(tab: BrowserTab, points: [(F64, F64)], margin: F64 = 2.0) {
  for point in points { drag(tab, [point], margin: margin) }
}

pub fn finger_down(tab: BrowserTab, point: (F64, F64), finger: Int = 1) {
  (x, y) = on_sheet(point, board_width(tab))
  tab.finger_down(css("#sheet"), x, y, finger: finger)
}

pub fn finger_move(tab: BrowserTab, point: (F64, F64), finger: Int = 1) {
  (x, y) = on_sheet(point, board_width(tab))
  tab.finger_move(css("#sheet"), x, y, finger: finger)
}

// The selector for a world's card in the atlas.
pub fn card(world: Gluing) -> Text {
  index = worlds.find(world) else panic("only a whole world has a card")
  ".world:nth-child({index + 1})"
}

// If the world is on already, this takes it off.
pub fn try_on(tab: BrowserTab, world: Gluing) { tab.click(css(card(world))) }

pub fn name_against_all_but(tab: BrowserTab, color: Str, spared: [Gluing]) {
  for world in worlds {
    if spared.has(world) { continue }
    try_on(tab, world)
    tab.click("It breaks {color}")
  }
}

pub fn open_level(tab: BrowserTab, title: Str) {
  tab.click("Puzzles")
  tab.click(title)
}

pub fn ask_for(tab: BrowserTab, difficulty: Str) {
  tab.click("Puzzles")
  tab.click("New {difficulty} puzzle")
}

pub fn expect_new_puzzle(tab: BrowserTab) {
  expect becomes_true(10s, () => tab.count(css("dialog")) == 0)
}

// This fails if the page asks first.
pub fn make_puzzle(tab: BrowserTab, difficulty: Str) {
  ask_for(tab, difficulty)
  expect_new_puzzle(tab)
}

// Presses Copy link, and gives what it copied, from the path on.
pub fn copy_link(tab: BrowserTab) -> Text {
  tab.click("Puzzles")
  tab.click("Copy link")
  expect becomes_true(1s, () => tab.is_visible("Link copied."))
  tab.click("Close")
  link = tab.copied() else panic("a link should have been copied")
  [scheme, "", _, address] = link.split('/').list() else panic("{link} should be a whole address")
  expect scheme is "http:" | "https:"
  "/{address}"
}

// Opens puzzle 6, and inks (0, 0) green.
pub fn begin_two_minds(tab: BrowserTab) {
  open_level(tab, "6. Two Minds")
  tap(tab, [(1.0, 0.0), (0.0, 0.0)])
}

pub fn solve_by_hints(tab: BrowserTab) {
  tab.set_frame_rate(1)
  while tab.is_enabled("Hint") { tab.click("Hint") }
}

pub fn glue_torus(tab: BrowserTab) {
  for side in ["top", "bottom", "left"] { tab.click("Glue the {side} edge") }
}

// This and `color_everything` are for puzzle 1. Here are its clues, and its answer on the torus.
//
//     . . V .     y y V b
//     . Y B .     y Y B b
//     R . G R     R g G R
//     G . V .     G g V b
pub fn fence_yellow(tab: BrowserTab) {
  tab.click("Border")
  drag(tab, [(0.5, 1.5), (-0.5, 1.5), (-0.5, -0.5), (1.5, -0.5), (1.5, 1.5), (0.5, 1.5)])
}

pub fn color_everything(tab: BrowserTab) {
  drag(tab, [(1.0, 1.0), (0.0, 1.0), (0.0, 0.0), (1.0, 0.0)])
  drag(tab, [(2.0, 2.0), (2.0, 1.0), (3.0, 1.0)])
  drag(tab, [(1.0, 2.0), (1.0, 3.0), (0.0, 3.0)])
  tap(tab, [(3.0, 3.0)])
}

// The cells that a path fills, each as its row and its column from 0, such as "02 32".
pub fn cells(tab: BrowserTab, selector: Str) -> Text {
  path = tab.attribute(css("#square {selector}"), "d") else ""
  squares = path.split('M').list().filter(square => not square.is_empty())
  squares
    .map(square => "{(square.cut(' ').1 else "").first_bytes(1)}{square.first_bytes(1)}")
    .sorted()
    .join(" ")
}

pub fn remark(tab: BrowserTab) -> Text { tab.texts(css(".remark")).join("") }

// The marked cells, each with its color's letter, such as "00r 30y".
pub fn marks(tab: BrowserTab) -> Text {
  var found = List<Text>()
  for color in Color.all {
    if tab.count(css(`#square .marks:not([d=""]).` + color.name)) == 0 { continue }
    for cell in cells(tab, ".marks.{color.name}").split(' ') {
      found.push(cell + color.letter.lower_ascii())
    }
  }

  found.sorted().join(" ")
}

// The cells that have diamonds, each with its letter, such as "00R 30Y".
pub fn diamonds(tab: BrowserTab) -> Text {
  var found = List<Text>()
  for index, letter in tab.texts(css("#square .ground")) {
    found.push(cells(tab, ":nth-child({index + 1} of .ground) path") + letter)
  }

  found.sorted().join(" ")
}
