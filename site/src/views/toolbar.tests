import test_tabs { css, open_tab }
import ../player { cells, glue_torus, remark, tap }

with test_tabs

test "the toolbar shows the color that was picked up, and each tool explains itself" {
  tab = open_tab("/")
  tap(tab, [(1.0, 2.0)])
  expect tab.count(css(".swatch.blue")) == 1
  tab.click("Erase")
  expect remark(tab) == "Drag over colors and borders to rub them out."
}

test "the far side of a ghost can be drawn on when it's all in view" {
  tab = open_tab("/")
  glue_torus(tab)
  tap(tab, [(1.0, 1.0)])
  tab.click("Show whole ghosts")

  // This is the first cell of the top left ghost.
  tap(tab, [(-4.0, -4.0)], margin: 4.0)
  expect cells(tab, ".land.yellow") == "00 11"
}
