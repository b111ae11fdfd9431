import test_tabs { css, open_tab }
import ../player { ask_for, cells, drag, open_level, try_on }
import ../rules/samples { sphere }

with test_tabs

test "each puzzle keeps its own work, through a reload too" {
  tab = open_tab("/")
  try_on(tab, sphere)
  tab.click("It breaks Violet")
  drag(tab, [(1.0, 1.0), (1.0, 0.0)])
  open_level(tab, "5. Open Water")
  expect tab.is_disabled("Undo") and tab.count(css(".swatch.dry")) == 1
  tab.reload()
  expect tab.texts(css(".heading h2")) == ["5. Open Water"]
  expect tab.texts(css(".tally")) == ["12 of 12 left"]

  open_level(tab, "1. Round the Back")
  expect tab.texts(css(".tally")) == ["11 of 12 left"] and cells(tab, ".land.yellow") == "10 11"
}

test "two tabs on one puzzle share it, and neither can undo the other's work" {
  (one, other) = (open_tab("/"), open_tab("/"))
  try_on(one, sphere)
  other.click("It breaks Violet")
  expect one.texts(css(".tally")) == ["11 of 12 left"] and one.is_disabled("Undo")
}

test "two tabs on different puzzles leave each other alone" {
  (one, other) = (open_tab("/"), open_tab("/"))
  one.click("Hint")
  open_level(other, "2. Out of Line")
  other.click("Hint")
  expect one.texts(css(".heading h2")) == ["1. Round the Back"] and one.is_enabled("Undo")
  one.click("Hint")
  expect one.texts(css(".tally")) == ["10 of 12 left"]
  expect other.texts(css(".tally")) == ["11 of 12 left"]
}

test "a save that can't be read, or whose puzzle isn't fair, gives the first puzzle" {
  tab = open_tab("/")
  tab.store(
    :local,
    "progress",
    each(
      "nonsense",
      `{"current":"top_left","games":{}}`,
      `{"current":"top_bottom plain plain Rb/Br","games":{}}`,
      `{"current":"top_bottom plain plain Rr/Bb","games":{}}`,
    ),
  )
  tab.reload()
  expect tab.texts(css(".heading h2")) == ["1. Round the Back"]
}

test "a save from before rulings could be certain opens with all its work, and each is judged" {
  two_twists = `{"pairing":"top_bottom","first":"twisted","second":"twisted"}`
  torus = `{"pairing":"top_bottom","first":"plain","second":"plain"}`
  puzzle = `"top_bottom twisted twisted gRbbv/GBbbY/ggOOg/yYrrR/vVBrg"`
  game = [
    `"gluing":` + two_twists,
    `"paint":[{"cell":{"row":0,"column":2},"color":"red"}]`,
    `"borders":[{"cell":{"row":4,"column":4},"side":"left"}]`,
    `"charges":[{"world":`
      + torus
      + `,"color":"yellow"},{"world":`
      + two_twists
      + `,"color":"blue"}]`,
    `"has_been_solved":false`,
  ]

  tab = open_tab("/")
  tab.store(
    :local,
    "progress",
    `{"current":` + puzzle + `,"games":{` + puzzle + `:{` + game.join(",") + `}}}`,
  )
  tab.reload()
  expect cells(tab, ".land.red") == "01 02 34" and tab.texts(css(".stamp")) == ["Y", "B?"]
  expect (tab.attribute(css(".borders"), "d") else "").contains("M400 400v100")
}

test "a link and a new puzzle ask the same question, each in its own name" {
  tab = open_tab("/?p=xY2xxG3-R6xxO4O4-V4R6xO4x-B6xR6xY2-B6xxB6x")
  tab.click("Hint")
  tab.visit("/?p=xxG3Y4-B2xxV4-B2V4xx-V4xR3x")
  rest =
    "takes the place of an uncharted one that you haven't solved. Your work on it will be lost."
  expect tab.is_visible("The link's puzzle {rest}")
  tab.click("Keep it")
  ask_for(tab, "gentle")
  expect tab.is_visible("A new puzzle {rest}")
}
