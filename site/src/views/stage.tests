import test_tabs { BoundingBox, css, open_tab }
import ../player { at, cells, drag, fence_yellow, glue_torus, remark }

with test_tabs

test "a drag carries a color across a seam, and is one step to undo" {
  tab = open_tab("/")
  expect tab.is_disabled("Undo")
  glue_torus(tab)
  drag(tab, [(1.0, 2.0), (1.0, 3.0), (-1.0, 3.0)])
  expect cells(tab, ".land.blue") == "03 12 13 33" and cells(tab, ".cursor") == "33"
  tab.click("Undo")
  expect cells(tab, ".land.blue") == "12" and tab.count(css(".ghost-copy")) == 8
  tab.click("Redo")
  expect cells(tab, ".land.blue") == "03 12 13 33" and tab.is_disabled("Redo")
}

test "a border all the way round a region colors it in" {
  tab = open_tab("/")
  tab.click("Border")
  drag(tab, [(0.5, 1.5), (-0.5, 1.5), (-0.5, -0.5), (1.5, -0.5), (1.5, 0.5)])
  expect cells(tab, ".land.yellow") == "11"
  drag(tab, [(1.5, 1.0)])
  expect cells(tab, ".land.yellow") == "00 01 10 11"
  expect tab.texts(css(".yellow .count")) == ["4/4"]
  tab.click("Erase")
  drag(tab, [(1.5, 1.0)])
  expect cells(tab, ".land.yellow") == "11"
}

test "a region that its fence has filled takes no more cells" {
  tab = open_tab("/")
  fence_yellow(tab)
  tab.click("Color")
  drag(tab, [(1.0, 1.0), (2.0, 1.0)])
  expect cells(tab, ".land.yellow") == "00 01 10 11"
  expect remark(tab)
    == "Yellow already has all 4 of its cells. Open its fence, or start on another color."

  // A fenced cell that's painted over keeps its color when the fence is opened.
  drag(tab, [(1.0, 0.0), (0.0, 0.0)])
  tab.click("Border")
  drag(tab, [(1.5, 1.0)])
  expect cells(tab, ".land.yellow") == "00 10 11"
}

test "a fence along an edge stays whole when the seam is cut" {
  tab = open_tab("/")
  glue_torus(tab)
  tab.click("Border")

  // This border shows through the seam, on a part of the top edge that Yellow's fence runs along.
  drag(tab, [(3.5, 0.0)])
  fence_yellow(tab)
  tab.click("Cut top to bottom")
  expect cells(tab, ".land.yellow") == "00 01 10 11"
}

test "a touch that's interrupted leaves nothing behind" {
  tab = open_tab("/")
  tab.finger_down(css("#sheet"), at(1.0), at(1.0))
  tab.finger_move(css("#sheet"), at(0.0), at(1.0))
  expect cells(tab, ".land.yellow") == "10 11"
  tab.cancel_touch()
  expect cells(tab, ".land.yellow") == "11" and tab.is_disabled("Undo")
}

test "a second finger doesn't disturb a stroke" {
  tab = open_tab("/")
  tab.finger_down(css("#sheet"), at(1.0), at(1.0))
  tab.finger_down(css("#sheet"), at(3.0), at(0.0), finger: 2)
  tab.finger_move(css("#sheet"), at(3.0), at(1.0), finger: 2)
  tab.finger_up(finger: 2)
  tab.finger_move(css("#sheet"), at(0.0), at(1.0))
  tab.finger_up()
  expect cells(tab, ".land.yellow") == "10 11"
}

test "starting over can be undone" {
  tab = open_tab("/")
  drag(tab, [(1.0, 1.0), (1.0, 0.0)])
  tab.click("Start over")
  expect cells(tab, ".land.yellow") == "11"
  tab.click("Start over")
  tab.click("Undo")
  expect cells(tab, ".land.yellow") == "10 11"
}

fn argument_of(style: Str, function: Str, ending: Str) -> F64 {
  rest = style.cut_text("{function}(").1 else panic("the style has no {function}")
  rest.cut_text(ending).0.to_float() else panic("it should be a number")
}

fn center(box: BoundingBox) -> (F64, F64) { (box.x + box.width / 2.0, box.y + box.height / 2.0) }

test "in every world, pointing at a cell of any ghost finds the cell that's drawn there" {
  set_time_limit(120s)
  tab = open_tab("/")
  tab.set_reduced_motion(true)
  tab.click("Show whole ghosts")
  var ghosts_tried = 0
  for number in 1..=12 {
    tab.click(css(".world:nth-child({number})"))
    sheet = tab.bounding_box(css("#sheet"))
    for index, box in tab.bounding_boxes(css(".ghost-copy")) {
      // The middle of the ghost, where the browser has put it, in the units of the view.
      x = (center(box).0 - center(sheet).0) * 1000.0 / sheet.width
      y = (center(box).1 - center(sheet).1) * 1000.0 / sheet.height

      // A cell is 80 units wide, so this is the top row's second cell, which every turn or flip
      // moves.
      style = tab.attribute(css(".ghost-copy:nth-of-type({index + 1})"), "style") else ""
      (across, down) = (-40.0 * argument_of(style, "scaleX", ")"), -120.0)
      angle = argument_of(style, "rotate", "deg").to_radians()
      tab.point_at(
        css("#sheet"),
        x + across * angle.cos() - down * angle.sin(),
        y + across * angle.sin() + down * angle.cos(),
      )
      expect cells(tab, ".cursor") == "01"
      ghosts_tried += 1
    }
  }

  // Four of the worlds leave three corners empty.
  expect ghosts_tried == 8 * 8 + 4 * 5
}
