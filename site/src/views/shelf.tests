import test_tabs { BrowserTab, becomes_true, css, open_tab, wait }
import ../player { cells, color_everything, drag, glue_torus }

with test_tabs

fn make_puzzle(tab: BrowserTab, difficulty: Str) {
  tab.click("Puzzles")
  tab.click("New {difficulty} puzzle")
  expect becomes_true(10s, () => not tab.is_visible("Close"))
}

test "each puzzle keeps its own work, through a reload too" {
  tab = open_tab("/")
  tab.click("sphere: top to left, bottom to right")
  tab.click("It breaks Violet")
  drag(tab, [(1.0, 1.0), (1.0, 0.0)])
  tab.click("Puzzles")
  tab.click("5. Open Water")
  expect tab.is_disabled("Undo") and tab.count(css(".swatch.dry")) == 1
  tab.reload()
  expect tab.texts(css(".heading h2")) == ["5. Open Water"]
  expect tab.texts(css(".tally")) == ["12 of 12 left"]

  tab.click("Puzzles")
  tab.click("1. Round the Back")
  expect tab.texts(css(".tally")) == ["11 of 12 left"] and cells(tab, ".land.yellow") == "10 11"
}

test "a puzzle's shape is only listed once it has been solved" {
  tab = open_tab("/")
  glue_torus(tab)
  color_everything(tab)
  tab.click("Start over")
  tab.click("Puzzles")
  expect tab.texts(css(".tile small"))[..5] == ["✓ torus", "4 × 4", "4 × 4", "4 × 4", "5 × 5"]
}

test "two tabs on one puzzle share it, and neither can undo the other's work" {
  (one, other) = (open_tab("/"), open_tab("/"))
  one.click("sphere: top to left, bottom to right")
  other.click("It breaks Violet")
  expect one.texts(css(".tally")) == ["11 of 12 left"] and one.is_disabled("Undo")
}

test "two tabs on different puzzles leave each other alone" {
  (one, other) = (open_tab("/"), open_tab("/"))
  one.click("Hint")
  other.click("Puzzles")
  other.click("2. Out of Line")
  other.click("Hint")
  expect one.texts(css(".heading h2")) == ["1. Round the Back"] and one.is_enabled("Undo")
  one.click("Hint")
  expect one.texts(css(".tally")) == ["10 of 12 left"]
  expect other.texts(css(".tally")) == ["11 of 12 left"]
}

test "a save that can't be read, or whose puzzle isn't fair, gives the first puzzle" {
  tab = open_tab("/")
  tab.store(
    :local,
    "progress",
    each(
      "nonsense",
      `{"current":"top_left","games":{}}`,
      `{"current":"top_bottom plain plain Rb/Br","games":{}}`,
      `{"current":"top_bottom plain plain Rr/Bb","games":{}}`,
    ),
  )
  tab.reload()
  expect tab.texts(css(".heading h2")) == ["1. Round the Back"]
}

test "a new puzzle is kept until the next one is made" {
  set_time_limit(120s)
  tab = open_tab("/")
  for name in ["gentle", "steady"] { make_puzzle(tab, name) }
  tab.click("Hint")
  tab.click("Puzzles")
  tab.click("1. Round the Back")
  tab.reload()
  tab.click("Puzzles")
  expect not tab.is_visible("An earlier one")
  tab.click("Your last one")
  expect tab.texts(css(".heading h2")) == ["Uncharted"]
  expect tab.count(css(".witness")) == 6 and tab.texts(css(".tally")) == ["11 of 12 left"]
}

test "closing the list stops the puzzle that's being made" {
  tab = open_tab("/")
  tab.click("Puzzles")
  tab.click("New gentle puzzle")
  expect tab.is_visible("Making a world…")
  tab.click("Close")
  wait(10s)
  expect tab.texts(css(".heading h2")) == ["1. Round the Back"]
}

test "a new puzzle in another tab doesn't wipe this tab's" {
  set_time_limit(120s)
  tabs = [open_tab("/"), open_tab("/")]
  for index, tab in tabs {
    make_puzzle(tab, Difficulty.all[index].name)
    tab.click("Hint")
  }

  expect tabs[0].texts(css(".tally")) == ["11 of 12 left"]
}

test "a move in a tab with an older new puzzle doesn't wipe the last one" {
  set_time_limit(120s)
  (older, newer) = (open_tab("/"), open_tab("/"))
  make_puzzle(older, "gentle")
  make_puzzle(newer, "steady")
  newer.click("Hint")
  newer.close()

  older.click("Hint")
  older.click("Puzzles")
  older.click("Your last one")
  expect older.count(css(".witness")) == 6 and older.texts(css(".tally")) == ["11 of 12 left"]

  // The move in the older one is kept too.
  older.click("Puzzles")
  older.click("An earlier one")
  expect older.count(css(".witness")) == 5 and older.texts(css(".tally")) == ["11 of 12 left"]
}

test "a new puzzle doesn't take an unfinished one's place unasked" {
  set_time_limit(120s)
  tab = open_tab("/")
  make_puzzle(tab, "steady")
  tab.click("Hint")
  tab.click("Puzzles")
  tab.click("New gentle puzzle")
  wait(10s)
  tab.reload()
  expect tab.count(css(".witness")) == 6 and tab.texts(css(".tally")) == ["11 of 12 left"]
}
