import random
import test_tabs { BoundingBox, BrowserTab, css, open_tab, role }
import ../picture/paths
import ../player {
  card, cells, drag, fence_yellow, finger_down, finger_move, glue_torus, marks, open_level,
  point_at, remark, tap, try_on,
}
import ../rules/game { Game }
import ../rules/gluing { worlds }
import ../rules/grid { Cell, Door }
import ../rules/levels { levels }
import ../rules/samples { cell_at, torus }

with test_tabs

test "a drag carries a color across a seam, and is one step to undo" {
  tab = open_tab("/")
  expect tab.is_disabled("Undo")
  glue_torus(tab)
  drag(tab, [(1.0, 2.0), (1.0, 3.0), (-1.0, 3.0)])
  expect cells(tab, ".land.blue") == "03 12 13 33" and cells(tab, ".cursor") == "33"
  tab.click("Undo")
  expect cells(tab, ".land.blue") == "12" and tab.count(css(".ghost-copy")) == 8
  tab.click("Redo")
  expect cells(tab, ".land.blue") == "03 12 13 33" and tab.is_disabled("Redo")
}

test "a border all the way round a region colors it in" {
  tab = open_tab("/")
  tab.click("Border")
  drag(tab, [(0.5, 1.5), (-0.5, 1.5), (-0.5, -0.5), (1.5, -0.5), (1.5, 0.5)])
  expect cells(tab, ".land.yellow") == "11"
  tap(tab, [(1.5, 1.0)])
  expect cells(tab, ".land.yellow") == "00 01 10 11"
  expect tab.texts(css(".yellow .count")) == ["4/4"]
  tab.click("Erase")
  tap(tab, [(1.5, 1.0)])
  expect cells(tab, ".land.yellow") == "11"
}

test "a region that its fence has filled takes no more cells" {
  tab = open_tab("/")
  fence_yellow(tab)
  tab.click("Color")
  drag(tab, [(1.0, 1.0), (2.0, 1.0)])
  expect cells(tab, ".land.yellow") == "00 01 10 11"
  expect remark(tab)
    == "Yellow already has all 4 of its cells. Open its fence, or start on another color."

  // A fenced cell that's painted over keeps its color when the fence is opened.
  drag(tab, [(1.0, 0.0), (0.0, 0.0)])
  tab.click("Border")
  tap(tab, [(1.5, 1.0)])
  expect cells(tab, ".land.yellow") == "00 10 11"
}

test "a fence along an edge stays whole when the seam is cut" {
  tab = open_tab("/")
  glue_torus(tab)
  tab.click("Border")

  // This border shows through the seam, on a part of the top edge that Yellow's fence runs along.
  tap(tab, [(3.5, 0.0)])
  fence_yellow(tab)
  tab.click("Cut top to bottom")
  expect cells(tab, ".land.yellow") == "00 01 10 11"
}

test "a touch that's interrupted leaves nothing behind" {
  tab = open_tab("/")
  finger_down(tab, (1.0, 1.0))
  finger_move(tab, (1.0, 0.0))
  expect cells(tab, ".land.yellow") == "10 11"
  tab.cancel_touch()
  expect cells(tab, ".land.yellow") == "11" and tab.is_disabled("Undo")
}

test "a second finger doesn't disturb a stroke" {
  tab = open_tab("/")
  finger_down(tab, (1.0, 1.0))
  finger_down(tab, (0.0, 3.0), finger: 2)
  finger_move(tab, (1.0, 3.0), finger: 2)
  tab.finger_up(finger: 2)
  finger_move(tab, (1.0, 0.0))
  tab.finger_up()
  expect cells(tab, ".land.yellow") == "10 11"
}

fn argument_of(style: Str, function: Str, ending: Str) -> F64 {
  rest = style.cut_text("{function}(").1 else panic("the style has no {function}")
  rest.cut_text(ending).0.to_float() else panic("it should be a number")
}

fn center(box: BoundingBox) -> (F64, F64) { (box.x + box.width / 2.0, box.y + box.height / 2.0) }

test "in every world, pointing at a cell of any ghost finds the cell that's drawn there" {
  set_time_limit(120s)
  tab = open_tab("/")
  tab.set_reduced_motion(true)
  tab.click("Show whole ghosts")
  var ghosts_tried = 0
  for world in worlds {
    try_on(tab, world)
    sheet = tab.bounding_box(css("#sheet"))
    for index, box in tab.bounding_boxes(css(".ghost-copy")) {
      // The middle of the ghost, where the browser has put it, in the units of the view.
      x = (center(box).0 - center(sheet).0) * 1000.0 / sheet.width
      y = (center(box).1 - center(sheet).1) * 1000.0 / sheet.height

      // A cell is 80 units wide, so this is the top row's second cell, which every turn or flip
      // moves.
      style = tab.attribute(css(".ghost-copy:nth-of-type({index + 1})"), "style") else ""
      (across, down) = (-40.0 * argument_of(style, "scaleX", ")"), -120.0)
      angle = argument_of(style, "rotate", "deg").to_radians()
      tab.point_at(
        css("#sheet"),
        x + across * angle.cos() - down * angle.sin(),
        y + across * angle.sin() + down * angle.cos(),
      )
      expect cells(tab, ".cursor") == "01"
      ghosts_tried += 1
    }
  }

  // Four of the worlds leave three corners empty.
  expect ghosts_tried == 8 * 8 + 4 * 5
}

// Puzzle 15 on the torus, with slate inked at (2, 4) and the eraser in hand.
fn erase_among_dragons(inked_from: (F64, F64), inked_to: (F64, F64)) -> BrowserTab {
  tab = open_tab("/")
  tab.resize(1366, 860)
  open_level(tab, "15. Here Be Dragons")
  glue_torus(tab)
  drag(tab, [(2.0, 3.0), (2.0, 4.0)])
  drag(tab, [inked_from, inked_to])
  tab.click("Erase")
  tab
}

// The column that the atlas's second card would be in, if the sheet went on that far.
fn column_of_card(tab: BrowserTab) -> F64 {
  (sheet, second) = (tab.bounding_box(css("#sheet")), tab.bounding_box(css(card(worlds[1]))))
  3.0 + (center(second).0 - center(sheet).0) * 11.5 / sheet.width
}

test "the eraser clears the ghosts that are shown, and none beyond the viewport" {
  tab = erase_among_dragons((2.0, 0.0), (2.0, 1.0))
  drag(tab, [(2.0, 6.0), (2.0, column_of_card(tab))])
  expect cells(tab, ".land.orange") == "20" and cells(tab, ".land.slate") == "14 23 24"
  tab.click("Undo")
  expect cells(tab, ".land.orange") == "20 21"

  tab.click("Show whole ghosts")
  drag(tab, [(2.0, 6.0), (2.0, 11.0)], margin: 7.0)
  expect cells(tab, ".land.orange") == "20" and cells(tab, ".land.slate") == "14 23"
}

test "a drag that leaves the viewport carries on from where it comes back in" {
  tab = erase_among_dragons((5.0, 0.0), (5.0, 1.0))
  expect cells(tab, ".land.violet") == "31 40 42 50 51"
  far = column_of_card(tab)
  drag(tab, [(2.0, 6.0), (2.0, far), (5.0, far), (5.0, 8.0)])
  expect cells(tab, ".land.violet") == "31 40 42 50" and cells(tab, ".land.slate") == "14 23 24"
}

test "beyond the viewport there's no cursor, and no cell for a full region to be refused" {
  tab = open_tab("/")
  glue_torus(tab)
  point_at(tab, (2.0, 3.0))
  tab.pointer_down()
  point_at(tab, (2.0, 9.0))
  point_at(tab, (1.0, 7.0))
  expect tab.count(css(".cursor")) == 0
  tab.pointer_up()
  expect remark(tab).starts_with("Drag from a number")
}

test "a drag that meets no line in the viewport draws no border where it's let go" {
  tab = open_tab("/")
  glue_torus(tab)
  borders = tab.attribute(css(".borders"), "d")
  tab.click("Border")
  drag(tab, [(3.0, 5.0), (5.0, 7.0)])
  expect tab.attribute(css(".borders"), "d") == borders
}

test "a zoom ends a drag, which would otherwise jump over cells" {
  tab = open_tab("/")
  glue_torus(tab)
  point_at(tab, (5.0, 5.0))
  tab.pointer_down()
  zoom = role(:button, "Show whole ghosts")
  if each(false, true) { tab.press("g") } else { tab.press_in(zoom, "enter") }
  point_at(tab, (5.0, 4.9))
  tab.pointer_up()
  expect tab.attribute(zoom, "aria-pressed") == "true" and cells(tab, ".land.yellow") == "11"
}

// The first puzzle's viewport has the middles of rows and columns -2 to 5, and a strip of the next.
fn is_in_viewport(cell: Cell) -> Bool { -2 <= cell.row <= 5 and -2 <= cell.column <= 5 }

fn on_torus(cell: Cell) -> Cell { cell_at(cell.row.floor_mod(4), cell.column.floor_mod(4)) }

// The steps from cell to cell that are at least partly in the viewport.
fn steps_in_viewport(corners: [Cell]) -> List<Door> {
  var cell = corners[0], steps = List<Door>()
  for corner in corners {
    while cell != corner {
      side = Side.all.first_where(
        it => it.down * (corner.row - cell.row) + it.across * (corner.column - cell.column) > 0
      ) else panic("some step leads toward the corner")
      if is_in_viewport(cell) or is_in_viewport(cell.beside(side)) {
        steps.push(Door { cell, side })
      }

      cell = cell.beside(side)
    }
  }

  steps
}

// The corners of a path along rows and columns. It begins on a ghost of Yellow's clue, and leaves
// the viewport at once.
fn wandering(seed: Int) -> List<Cell> {
  var rng = random.new(seed), corner = cell_at(5, 9)
  var corners: List<Cell> = [cell_at(5, 5), corner]
  for leg in 0..rng.below(9) {
    line = rng.below(13) - 3
    if leg % 2 == 0 { corner.row = line } else { corner.column = line }
    corners.push(corner)
  }

  corners
}

test "wherever a drag goes, each tool acts on just what it passed over in the viewport" {
  set_time_limit(120s)
  (tool, is_pencil) = (each("Color", "Border", "Erase"), each(false, true))
  tab = open_tab("/")
  tab.resize(900, 1400)
  glue_torus(tab)
  if is_pencil { tab.click("Pencil") }
  var start = Game(levels[0].puzzle)
  start.glue(torus)
  yellow = start.puzzle.region(:yellow) else panic("the first puzzle has Yellow")
  if tool == "Erase" {
    drag(tab, [(1.0, 1.0), (0.0, 1.0), (0.0, 0.0), (1.0, 0.0)])
    for cell in [cell_at(0, 1), cell_at(0, 0), cell_at(1, 0)] {
      if is_pencil { start.mark(torus, cell, yellow) } else { start.paint(cell, yellow) }
    }
  }

  tab.click(tool)
  for seed in 0..20 {
    corners = wandering(seed)
    drag(tab, corners.map(corner => (F64(corner.row), F64(corner.column))))
    var model = copy start
    for step in steps_in_viewport(corners) {
      for cell in [on_torus(step.cell), on_torus(step.cell.beside(step.side))] {
        match (tool, is_pencil) {
          ("Color", false) => model.paint(cell, yellow)
          ("Color", true) => model.mark(torus, cell, yellow)
          ("Erase", false) => model.erase(cell)
          ("Erase", true) => model.unmark(torus, cell)
          else => model.set_border(Door { cell: on_torus(step.cell), side: step.side }, true)
        }
      }
    }

    expect cells(tab, ".land.yellow") == listed(model.drawing().cells_of(:yellow))
    expect marks(tab).replace("y", "") == listed(model.sketch(torus).cells_of(:yellow))
    expect tab.attribute(css(".borders"), "d") == paths.lines(paths.borders(model.drawing()))
    if model != start { tab.press("ctrl+z") }
  }
}

fn listed(all: [Cell]) -> Text {
  all.map(cell => "{cell.row}{cell.column}").sorted().join(" ")
}
