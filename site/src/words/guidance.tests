import test_tabs { open_tab }
import ../player { color_everything, drag, remark, try_on }
import ../rules/samples { sphere, torus }

with test_tabs

test "the right colors in the wrong world aren't a solution" {
  tab = open_tab("/")
  try_on(tab, sphere)
  color_everything(tab)
  expect remark(tab) == "Every cell is colored, but Red is in pieces. Is this the right world?"
}

test "a region of one cell says that it can't spread, in ink or in pencil" {
  tab = open_tab("/?p=xB3B3x-R6G4B3x-xxG4x-R6V2Y1x")
  try_on(tab, torus)
  if each(false, true) { tab.click("Pencil") }
  drag(tab, [(3.0, 2.0), (3.0, 3.0)])
  expect remark(tab) == "Yellow has just the one cell. Start on another color."
}
