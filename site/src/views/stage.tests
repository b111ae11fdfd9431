import test_tabs { css, open_tab }
import ../player { at, cells, drag, glue_torus }

with test_tabs

test "a drag carries a color across a seam, and is one step to undo" {
  tab = open_tab("/")
  expect tab.is_disabled("Undo")
  glue_torus(tab)
  drag(tab, [(1.0, 2.0), (1.0, 3.0), (-1.0, 3.0)])
  expect cells(tab, ".land.blue") == "03 12 13 33" and cells(tab, ".cursor") == "33"
  tab.click("Undo")
  expect cells(tab, ".land.blue") == "12" and tab.count(css(".ghost-copy")) == 8
  tab.click("Redo")
  expect cells(tab, ".land.blue") == "03 12 13 33" and tab.is_disabled("Redo")
}

test "a border all the way round a region colors it in" {
  tab = open_tab("/")
  tab.click("Border")
  drag(tab, [(0.5, 1.5), (-0.5, 1.5), (-0.5, -0.5), (1.5, -0.5), (1.5, 0.5)])
  expect cells(tab, ".land.yellow") == "11"
  drag(tab, [(1.5, 1.0)])
  expect cells(tab, ".land.yellow") == "00 01 10 11"
  expect tab.texts(css(".yellow .count")) == ["4/4"]
  tab.click("Erase")
  drag(tab, [(1.5, 1.0)])
  expect cells(tab, ".land.yellow") == "11"
}

test "a touch that's interrupted leaves nothing behind" {
  tab = open_tab("/")
  tab.finger_down(css("#sheet"), at(1.0), at(1.0))
  tab.finger_move(css("#sheet"), at(0.0), at(1.0))
  expect cells(tab, ".land.yellow") == "10 11"
  tab.cancel_touch()
  expect cells(tab, ".land.yellow") == "11" and tab.is_disabled("Undo")
}

test "a second finger doesn't disturb a stroke" {
  tab = open_tab("/")
  tab.finger_down(css("#sheet"), at(1.0), at(1.0))
  tab.finger_down(css("#sheet"), at(3.0), at(0.0), finger: 2)
  tab.finger_move(css("#sheet"), at(3.0), at(1.0), finger: 2)
  tab.finger_up(finger: 2)
  tab.finger_move(css("#sheet"), at(0.0), at(1.0))
  tab.finger_up()
  expect cells(tab, ".land.yellow") == "10 11"
}

test "starting over can be undone" {
  tab = open_tab("/")
  drag(tab, [(1.0, 1.0), (1.0, 0.0)])
  tab.click("Start over")
  expect cells(tab, ".land.yellow") == "11"
  tab.click("Start over")
  tab.click("Undo")
  expect cells(tab, ".land.yellow") == "10 11"
}
