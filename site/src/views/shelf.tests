import test_tabs { BrowserTab, becomes_true, css, open_tab, wait }
import ../player {
  ask_for, begin_two_minds, cells, color_everything, expect_new_puzzle, glue_torus, make_puzzle,
  marks, open_level, remark, solve_by_hints, tap, try_on,
}
import ../rules/samples { sphere }

with test_tabs

const question = "Give up your unfinished puzzle?"

// Drags the tool along each row of a 5 × 5 board, until a cell takes a color.
fn color_one_cell(tab: BrowserTab) {
  tab.press_in(css("#sheet"), "down")
  for _ in 0..5 {
    for key in List.filled(4, "shift+right") + List.filled(4, "left") + ["down"] {
      if tab.is_enabled("Undo") { return }
      tab.press(key)
    }
  }

  panic("some clue should have a blank cell after it")
}

test "a puzzle's shape is only listed once it has been solved" {
  tab = open_tab("/")
  glue_torus(tab)
  color_everything(tab)
  tab.click("Start over")
  tab.click("Puzzles")
  expect tab.texts(css(".tile small"))[..5] == ["✓ torus", "4 × 4", "4 × 4", "4 × 4", "5 × 5"]
}

test "a new puzzle is kept until the next one is made" {
  set_time_limit(120s)
  tab = open_tab("/")
  for name in ["gentle", "steady"] { make_puzzle(tab, name) }
  tab.click("Hint")
  open_level(tab, "1. Round the Back")
  tab.reload()
  tab.click("Puzzles")
  expect not tab.is_visible("An earlier one")
  tab.click("Your last one")
  expect tab.texts(css(".heading h2")) == ["Uncharted"]
  expect tab.count(css(".witness")) == 6 and tab.texts(css(".tally")) == ["11 of 12 left"]
}

test "closing the list stops the puzzle that's being made" {
  tab = open_tab("/")
  ask_for(tab, "gentle")
  expect tab.is_visible("Making a world…")
  tab.click("Close")
  wait(10s)
  expect tab.texts(css(".heading h2")) == ["1. Round the Back"]
}

test "a new puzzle in another tab doesn't wipe this tab's" {
  set_time_limit(120s)
  (one, other) = (open_tab("/"), open_tab("/"))
  make_puzzle(one, "gentle")
  one.click("Hint")
  ask_for(other, "steady")
  other.click("Give it up")
  expect_new_puzzle(other)
  other.click("Hint")
  expect one.texts(css(".tally")) == ["11 of 12 left"]
}

test "a move in a tab with an older new puzzle doesn't wipe the last one" {
  set_time_limit(120s)
  (older, newer) = (open_tab("/"), open_tab("/"))
  make_puzzle(older, "gentle")
  make_puzzle(newer, "steady")
  newer.click("Hint")
  newer.close()

  older.click("Hint")
  open_level(older, "Your last one")
  expect older.count(css(".witness")) == 6 and older.texts(css(".tally")) == ["11 of 12 left"]

  // The move in the older one is kept too.
  open_level(older, "An earlier one")
  expect older.count(css(".witness")) == 5 and older.texts(css(".tally")) == ["11 of 12 left"]
}

test "a new puzzle doesn't take an unfinished one's place unasked" {
  set_time_limit(120s)
  tab = open_tab("/")
  make_puzzle(tab, "steady")
  tab.click("Hint")
  ask_for(tab, "gentle")
  wait(10s)
  tab.reload()
  expect tab.count(css(".witness")) == 6 and tab.texts(css(".tally")) == ["11 of 12 left"]
}

test "an unfinished puzzle is kept unless the player gives it up, even when it isn't open" {
  set_time_limit(120s)
  tab = open_tab("/")
  make_puzzle(tab, "steady")
  clues_only = tab.texts(css(".count"))
  color_one_cell(tab)
  counts = tab.texts(css(".count"))
  ask_for(tab, "gentle")
  expect tab.is_visible(question) and not tab.is_visible("Making a world…")
  expect tab.screen().contains("Your work on it will be lost.")
  tab.click("Keep it")
  wait(10s)
  tab.reload()
  expect counts != clues_only and tab.texts(css(".count")) == counts

  open_level(tab, "1. Round the Back")
  ask_for(tab, "gentle")
  tab.click("Give it up")
  expect_new_puzzle(tab)
  expect tab.texts(css(".heading h2")) == ["Uncharted"]
  expect tab.attribute(css("#square .paper"), "width") == "400"
  tab.click("Puzzles")
  expect tab.texts(css(".tile small"))[20..] == ["4 × 4"]
}

test "keeping is the default, and neither that nor closing the question changes anything" {
  set_time_limit(120s)
  tab = open_tab("/")
  make_puzzle(tab, "gentle")
  tab.click("Hint")
  saved = tab.stored(:local, "progress")
  ask_for(tab, "gentle")
  expect tab.is_focused("Keep it")
  tab.press(each("enter", "escape"))
  wait(10s)
  expect not tab.is_visible(question) and not tab.is_visible("Making a world…")
  expect tab.stored(:local, "progress") == saved and tab.is_enabled("Undo")

  // The same size can be asked for again.
  tab.click("New gentle puzzle")
  expect tab.is_visible(question)
}

test "seams alone, a solved puzzle and work on a level are nothing to ask about" {
  set_time_limit(120s)
  tab = open_tab("/")
  tab.click("Hint")
  make_puzzle(tab, "gentle")
  try_on(tab, sphere)
  make_puzzle(tab, "gentle")
  solve_by_hints(tab)
  if each(false, true) {
    tab.click("Start over")
    tab.click("Hint")
  }

  make_puzzle(tab, "gentle")
}

test "an earlier one is asked about too, and so is work that another tab does meanwhile" {
  set_time_limit(120s)
  (older, newer) = (open_tab("/"), open_tab("/"))
  make_puzzle(older, "gentle")
  make_puzzle(newer, "steady")
  older.click("Hint")
  ask_for(older, "tricky")
  expect older.is_visible(question)

  // The player only agreed to lose one puzzle.
  newer.click("Hint")
  older.click("Give it up")
  expect becomes_true(10s, () => older.is_visible("Give up your unfinished puzzles?"))
  older.click("Keep them")
  older.click("Your last one")
  expect older.count(css(".witness")) == 6 and older.texts(css(".tally")) == ["11 of 12 left"]
}

test "work that this tab never heard of is asked about" {
  set_time_limit(120s)
  (tab, elsewhere) = (open_tab("/"), open_tab("/", browser: "other"))
  make_puzzle(elsewhere, "steady")
  elsewhere.click("Hint")
  tab.store(:local, "progress", elsewhere.stored(:local, "progress"), is_heard: false)
  ask_for(tab, "gentle")
  expect becomes_true(10s, () => tab.is_visible(question))
}

test "work that a full storage couldn't take is asked about" {
  set_time_limit(120s)
  tab = open_tab("/")
  make_puzzle(tab, "gentle")
  tab.set_storage_full(true)
  tab.click("Hint")
  ask_for(tab, "gentle")
  expect becomes_true(10s, () => tab.is_visible(question))
}

test "choosing the open puzzle just closes the list, so Start over can still be undone" {
  tab = open_tab("/")
  begin_two_minds(tab)
  tab.click("Start over")
  open_level(tab, "6. Two Minds")
  expect tab.count(css("dialog")) == 0 and cells(tab, ".land.green") == "10"
  tab.click("Undo")
  expect cells(tab, ".land.green") == "00 10"
}

test "the pencil says why it does nothing with a seam open, and one mark is unfinished work" {
  set_time_limit(120s)
  tab = open_tab("/")
  make_puzzle(tab, "steady")
  tab.click("Pencil")
  saved = tab.stored(:local, "progress")
  tab.press_in(css("#sheet"), "down")
  for key in List.filled(4, "shift+right") + List.filled(4, "shift+down") { tab.press(key) }
  expect remark(tab).starts_with("Nothing changed. A sketch belongs to one world")
  expect tab.stored(:local, "progress") == saved and tab.is_disabled("Undo")

  try_on(tab, sphere)
  for cell in 0..25 {
    if tab.is_disabled("Ink it") { tap(tab, [(F64(cell / 5), F64(cell % 5))]) }
  }

  expect marks(tab).split(' ').list() is [one] and not one.is_empty()
  ask_for(tab, "gentle")
  expect tab.is_visible(question)
}
