import test_tabs { css, open_tab }
import ../player { cells, drag, fence_yellow, glue_torus, open_level, remark, tap, try_on }
import ../rules/samples { torus }

with test_tabs

test "a hint rules out the world that's on the board, and can be undone" {
  tab = open_tab("/")
  tab.click("sphere: top to right, bottom to left")
  tab.click("Hint")
  expect remark(tab) == "Ruled out. Red can't join up with only 2 cells."
  expect tab.is_visible("sphere: top to right, bottom to left, ruled out by Red")
  tab.click("Undo")
  expect tab.texts(css(".tally")) == ["12 of 12 left"]
}

test "a hint clears a wrong cell, and the next colors a forced one" {
  tab = open_tab("/")
  glue_torus(tab)
  drag(tab, [(1.0, 1.0), (2.0, 1.0)])
  tab.click("Hint")
  expect cells(tab, ".ring") == "21" and cells(tab, ".land.yellow") == "11"
  tab.click("Hint")
  expect remark(tab) == "If this is the world, Blue can't be finished without the ringed cell."
  expect cells(tab, ".ring") == "13" and cells(tab, ".land.blue") == "12 13"
}

test "a hint for several worlds gives each of its two reasons in the right words" {
  tab = open_tab("/")
  open_level(tab, "8. False Coast")
  for _ in 0..13 { tab.click("Hint") }
  expect remark(tab)
    == "In each of the 2 worlds that are left, Violet can't be finished without the ringed cell."
  expect cells(tab, ".ring") == "14" and tab.texts(css(".tally")) == ["2 of 12 left"]
  tab.click("Hint")
  expect remark(tab)
    == "In each of the 2 worlds that are left, only Yellow can reach the ringed cell."
  expect cells(tab, ".ring") == "20" and cells(tab, ".land.yellow") == "20 42"
}

test "hints pass over the cells that a fence has colored in" {
  tab = open_tab("/")
  glue_torus(tab)
  fence_yellow(tab)

  // Blue has three cells to find, and Green has two.
  for _ in 0..4 { tab.click("Hint") }
  expect tab.texts(css(".count")) == ["2/2", "4/4", "4/4", "3/4", "2/2"]
}

test "a hint doesn't give away that the world on the board is right" {
  tab = open_tab("/")
  open_level(tab, "16. World's End")
  tab.click("projective plane: top to right, bottom to left with a twist")
  tab.click("Hint")
  expect remark(tab) == "If this is the world, Red can't be finished without the ringed cell."
}

test "a hint only calls the world right once no other is left" {
  tab = open_tab("/")
  for _ in 0..10 { tab.click("Hint") }
  try_on(tab, torus)
  tab.click("Hint")
  expect tab.texts(css(".tally")) == ["2 of 12 left"]
  expect remark(tab).starts_with("If this is the world, ")

  // These hints rule out the last wrong world, try on the right one, and color a cell.
  try_on(tab, torus)
  for _ in 0..3 { tab.click("Hint") }
  expect remark(tab).starts_with("This is the right world. Here, ")
}

test "a wrong border can leave no world, and a hint rubs it out" {
  tab = open_tab("/")
  for _ in 0..12 { tab.click("Hint") }
  tab.click("Border")
  tap(tab, [(-0.5, 2.0)])
  tab.click("It breaks Violet")
  expect tab.texts(css(".tally")) == ["0 of 12 left"]
  expect remark(tab)
    == "Ruled out. Violet can't join up with only 2 cells. This ruling rests on your drawing. No world is left, so the drawing has a mistake."
  tab.click("Hint")
  expect remark(tab) == "The ringed cell has no border on its top side, so that's been rubbed out."
  expect cells(tab, ".ring") == "02" and tab.texts(css(".tally")) == ["1 of 12 left"]
}
