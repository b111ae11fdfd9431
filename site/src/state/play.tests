import test_tabs { BrowserTab, css, open_tab, role }
import ../player { cells, drag, make_puzzle, open_level, point_at }

with test_tabs

type Move = hint | start_over | undo | redo

// All that the player can do without making a move or leaving the puzzle.
type Detour = choose_it_again | close_the_list | read_the_rules | change_tool | zoom

fn make(tab: BrowserTab, move: Move) {
  match move {
    :hint => tab.press("h")
    :start_over => tab.click(role(:button, "Start over"))
    :undo => tab.press("ctrl+z")
    :redo => tab.press("ctrl+shift+z")
  }
}

fn go_on(tab: BrowserTab, detour: Detour) {
  match detour {
    :choose_it_again => {
      tab.press("p")
      tab.click(css(`.tile[aria-current="true"]`))
    }
    :close_the_list => for key in ["p", "escape"] { tab.press(key) }
    :read_the_rules => for key in ["?", "escape"] { tab.press(key) }
    :change_tool => tab.press("b")
    :zoom => tab.press("g")
  }
}

// Each position that Undo and Redo can get to. The game is left where it was.
fn timeline(tab: BrowserTab) -> List<List<Text>> {
  var positions = List<List<Text>>(), ahead = 0
  while tab.is_enabled(role(:button, "Redo")) {
    make(tab, :redo)
    ahead += 1
  }

  loop {
    positions.push(tab.texts(css(".tally, .count")))
    if tab.is_disabled(role(:button, "Undo")) { break }
    make(tab, :undo)
  }

  for _ in 0..positions.size - 1 - ahead { make(tab, :redo) }
  positions
}

test "Undo and Redo work the same after anything that isn't a move or a change of puzzle" {
  set_time_limit(120s)
  (is_uncharted, detour) = (each(false, true), Detour.all[each(0..Detour.all.size)])
  tab = open_tab("/")
  if is_uncharted { make_puzzle(tab, "gentle") }
  for move in [Move.hint, :hint, :start_over, :undo, :undo, :redo, :hint] {
    make(tab, move)
    (before, position) = (timeline(tab), tab.texts(css(".tally, .count")))
    go_on(tab, detour)
    expect tab.texts(css(".tally, .count")) == position and timeline(tab) == before
    expect before.size > 1
  }
}

test "undo in the middle of a drag takes that drag back, and ends it" {
  tab = open_tab("/")
  point_at(tab, (1.0, 1.0))
  tab.pointer_down()
  point_at(tab, (1.0, 0.0))
  tab.press("ctrl+z")
  point_at(tab, (0.0, 0.0))
  tab.pointer_up()
  expect cells(tab, ".land.yellow") == "11"
  tab.press("ctrl+shift+z")
  expect cells(tab, ".land.yellow") == "10 11"
}

test "starting over can be undone" {
  tab = open_tab("/")
  drag(tab, [(1.0, 1.0), (1.0, 0.0)])
  tab.click("Start over")
  expect cells(tab, ".land.yellow") == "11"
  tab.click("Start over")
  tab.click("Undo")
  expect cells(tab, ".land.yellow") == "10 11"
}

test "a move that cuts a drag short is one step of Undo with it" {
  tab = open_tab("/")
  point_at(tab, (1.0, 1.0))
  tab.pointer_down()
  point_at(tab, (1.0, 0.0))
  tab.press_in(role(:button, "Hint"), "enter")
  point_at(tab, (0.0, 0.0))
  tab.pointer_up()
  expect cells(tab, ".land.yellow") == "10 11" and tab.texts(css(".tally")) == ["11 of 12 left"]
  make(tab, :undo)
  expect cells(tab, ".land.yellow") == "11" and tab.texts(css(".tally")) == ["12 of 12 left"]
  expect tab.is_disabled(role(:button, "Undo"))
}

test "a drag goes on while another tab saves another puzzle" {
  (tab, other) = (open_tab("/"), open_tab("/"))
  tab.click("Hint")
  point_at(tab, (1.0, 1.0))
  tab.pointer_down()
  point_at(tab, (1.0, 0.0))
  open_level(other, "2. Out of Line")
  point_at(tab, (0.0, 0.0))
  tab.pointer_up()
  expect cells(tab, ".land.yellow") == "00 10 11"
}
