import test_tabs { BrowserTab, css, open_tab }
import ../player { cells, glue_torus, try_on }
import ../rules/gluing { worlds }
import ../rules/samples { torus }

with test_tabs

type Arrow = up | right | down | left

// How far the cursor walks from Yellow's clue, which can be to any cell of any ghost.
type Offset = Int where -5 <= it <= 6
type WorldIndex = Int where 0 <= it < 12

// The ways to change the sheet under the cursor.
type Change = zoom_in | unglue | try_on(WorldIndex)

fn walk(tab: BrowserTab, offset: Int, back: Arrow, forward: Arrow) {
  for _ in 0..offset.abs() {
    tab.press(if offset < 0 { back.name } else { forward.name })
  }
}

// The cursor goes when its ghost does.
fn cursor_cell(tab: BrowserTab) -> Text {
  if tab.count(css(".cursor")) == 0 { "" } else { cells(tab, ".cursor") }
}

test "however the sheet changes, the keys only draw at the cursor, and can still move it" (
  down: Offset,
  across: Offset,
  change: Change,
  dragged: Arrow,
) {
  set_time_limit(120s)
  tab = open_tab("/")
  glue_torus(tab)
  tab.focus(css("#sheet"))
  for key in ["g", "down", "down", "right", "space"] { tab.press(key) }
  walk(tab, down, :up, :down)
  walk(tab, across, :left, :right)
  match change {
    :zoom_in => tab.press("g")
    :unglue => try_on(tab, torus)
    :try_on(index) => try_on(tab, worlds[index])
  }

  var visited = Set.of([cursor_cell(tab)])
  tab.press_in(css("#sheet"), "shift+{dragged.name}")
  visited.add(cursor_cell(tab))
  for cell in cells(tab, ".land.yellow").split(' ') { expect cell == "11" or visited.has(cell) }

  var reached = Set<Text>()
  for arrow in Arrow.all + Arrow.all.reversed() {
    tab.press(arrow.name)
    reached.add(cells(tab, ".cursor"))
  }

  expect reached.size > 1
}

test "the cursor crosses a turned seam, and the opposite arrow brings it back" {
  tab = open_tab("/")
  tab.click("Klein bottle: top to left with a twist, bottom to right with a twist")
  tab.press_in(css("#sheet"), "down")
  tab.press("up")
  expect tab.texts(css(".whereabouts")) == ["Row 4, column 1: green 4"]
  tab.press("down")
  expect tab.texts(css(".whereabouts")) == ["Row 1, column 1: blank"]
}

test "the keyboard colors, clears and draws borders, and stops at an open edge" {
  tab = open_tab("/")
  tab.focus(css("#sheet"))
  for key in ["down", "down", "right", "shift+left", "shift+left"] { tab.press(key) }
  expect cells(tab, ".land.yellow") == "10 11" and cells(tab, ".cursor") == "10"
  tab.press("space")
  expect cells(tab, ".land.yellow") == "11"

  expect not (tab.attribute(css(".borders"), "d") else "").contains("M0 100v100")
  tab.press("b")
  tab.press("shift+left")
  expect (tab.attribute(css(".borders"), "d") else "").contains("M0 100v100")
}

test "the cursor can still move after the view closes in on it" {
  tab = open_tab("/")
  glue_torus(tab)
  tab.focus(css("#sheet"))
  for key in ["g", "down", "up", "up", "up", "up", "g", "down"] { tab.press(key) }
  expect cells(tab, ".cursor") == "10"
}

test "the keyboard doesn't color from a ghost that has gone" {
  tab = open_tab("/")
  glue_torus(tab)
  tab.focus(css("#sheet"))
  for key in ["down", "down", "right", "space", "up", "up", "ctrl+z", "ctrl+z", "shift+down"] {
    tab.press(key)
  }

  expect cells(tab, ".land.yellow") == "11"
}

test "the keys stop at the last whole row of a ghost, at either zoom" {
  (is_zoomed_out, key, last_cell) =
    each((false, "up", "20"), (false, "right", "01"), (true, "left", "00"), (true, "down", "30"))
  tab = open_tab("/")
  glue_torus(tab)
  tab.press_in(css("#sheet"), "down")
  if is_zoomed_out { tab.press("g") }
  for _ in 0..10 { tab.press(key) }
  expect cells(tab, ".cursor") == last_cell
}
