// What the page tests do to the first puzzle, and how they read it back.
//
//     . . V .     y y V b
//     . Y B .     y Y B b
//     R . G R     R g G R
//     G . V .     G g V b
import test_tabs { BrowserTab, becomes_true, css }
import ./rules/board { Color }

// The middle of a row or a column, in the units of the view of a board that's four cells wide.
pub fn at(line: F64) -> F64 { (line - 1.5) * 1000.0 / 8.5 }

pub fn point(tab: BrowserTab, row: F64, column: F64) {
  tab.point_at(css("#sheet"), at(column), at(row))
}

pub fn drag(tab: BrowserTab, points: [(F64, F64)]) {
  for index, (row, column) in points {
    point(tab, row, column)
    if index == 0 { tab.pointer_down() }
  }

  tab.pointer_up()
}

pub fn open_level(tab: BrowserTab, title: Str) {
  tab.click("Puzzles")
  tab.click(title)
}

pub fn ask_for(tab: BrowserTab, difficulty: Str) {
  tab.click("Puzzles")
  tab.click("New {difficulty} puzzle")
}

pub fn expect_new_puzzle(tab: BrowserTab) {
  expect becomes_true(10s, () => tab.count(css("dialog")) == 0)
}

// This fails if the page asks first.
pub fn make_puzzle(tab: BrowserTab, difficulty: Str) {
  ask_for(tab, difficulty)
  expect_new_puzzle(tab)
}

// Presses Copy link, and gives what it copied, from the path on.
pub fn copy_link(tab: BrowserTab) -> Text {
  tab.click("Puzzles")
  tab.click("Copy link")
  expect becomes_true(1s, () => tab.is_visible("Link copied."))
  tab.click("Close")
  link = tab.copied() else panic("a link should have been copied")
  [scheme, "", _, address] = link.split('/').list() else panic("{link} should be a whole address")
  expect scheme is "http:" | "https:"
  "/{address}"
}

// Inks (1, 1) green in puzzle 6.
pub fn begin_two_minds(tab: BrowserTab) {
  open_level(tab, "6. Two Minds")
  tap_of_five(tab, 1.0, 0.0)
  tap_of_five(tab, 0.0, 0.0)
}

pub fn solve_by_hints(tab: BrowserTab) {
  tab.set_frame_rate(1)
  while tab.is_enabled("Hint") { tab.click("Hint") }
}

// Taps a cell of a board that's five cells wide.
pub fn tap_of_five(tab: BrowserTab, row: F64, column: F64) {
  tab.point_at(css("#sheet"), (column - 2.0) * 1000.0 / 9.5, (row - 2.0) * 1000.0 / 9.5)
  tab.pointer_down()
  tab.pointer_up()
}

// Drags on a board that's seven cells wide, with `margin` rows of ghost cells round it.
pub fn drag_of_seven(tab: BrowserTab, points: [(F64, F64)], margin: F64 = 2.0) {
  scale = 1000.0 / (7.5 + 2.0 * margin)
  for index, (row, column) in points {
    tab.point_at(css("#sheet"), (column - 3.0) * scale, (row - 3.0) * scale)
    if index == 0 { tab.pointer_down() }
  }

  tab.pointer_up()
}

pub fn glue_torus(tab: BrowserTab) {
  for side in ["top", "bottom", "left"] { tab.click("Glue the {side} edge") }
}

pub fn fence_yellow(tab: BrowserTab) {
  tab.click("Border")
  drag(tab, [(0.5, 1.5), (-0.5, 1.5), (-0.5, -0.5), (1.5, -0.5), (1.5, 1.5), (0.5, 1.5)])
}

pub fn color_everything(tab: BrowserTab) {
  drag(tab, [(1.0, 1.0), (0.0, 1.0), (0.0, 0.0), (1.0, 0.0)])
  drag(tab, [(2.0, 2.0), (2.0, 1.0), (3.0, 1.0)])
  drag(tab, [(1.0, 2.0), (1.0, 3.0), (0.0, 3.0)])
  drag(tab, [(3.0, 3.0)])
}

// The cells that a path fills, each as its row and its column, such as "02 32".
pub fn cells(tab: BrowserTab, selector: Str) -> Text {
  path = tab.attribute(css("#square {selector}"), "d") else ""
  squares = path.split('M').list().filter(square => not square.is_empty())
  squares
    .map(square => "{(square.cut(' ').1 else "").first_bytes(1)}{square.first_bytes(1)}")
    .sorted()
    .join(" ")
}

pub fn remark(tab: BrowserTab) -> Text { tab.texts(css(".remark")).join("") }

// The marked cells, each with its color's letter, such as "00r 30y".
pub fn marks(tab: BrowserTab) -> Text {
  var found = List<Text>()
  for color in Color.all {
    if tab.count(css(`#square .marks:not([d=""]).` + color.name)) == 0 { continue }
    for cell in cells(tab, ".marks.{color.name}").split(' ') {
      found.push(cell + color.letter.lower_ascii())
    }
  }

  found.sorted().join(" ")
}

// The cells that have diamonds, each with its letter, such as "00R 30Y".
pub fn diamonds(tab: BrowserTab) -> Text {
  var found = List<Text>()
  for index, letter in tab.texts(css("#square .ground")) {
    found.push(cells(tab, ":nth-child({index + 1} of .ground) path") + letter)
  }

  found.sorted().join(" ")
}
