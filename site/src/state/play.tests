import test_tabs { BrowserTab, becomes_true, css, open_tab }

with test_tabs

type Move = hint | start_over | undo | redo

// All that the player can do without making a move or leaving the puzzle.
type Detour = choose_it_again | close_the_list | read_the_rules | change_tool | zoom

fn make(tab: BrowserTab, move: Move) {
  match move {
    :hint => tab.press("h")
    :start_over => tab.click("Start over")
    :undo => tab.press("ctrl+z")
    :redo => tab.press("ctrl+shift+z")
  }
}

fn go_on(tab: BrowserTab, detour: Detour) {
  match detour {
    :choose_it_again => {
      tab.press("p")
      tab.click(css(`.tile[aria-current="true"]`))
    }
    :close_the_list => for key in ["p", "escape"] { tab.press(key) }
    :read_the_rules => for key in ["?", "escape"] { tab.press(key) }
    :change_tool => tab.press("b")
    :zoom => tab.press("g")
  }
}

fn position(tab: BrowserTab) -> (List<Text>, Bool, Bool) {
  (tab.texts(css(".tally, .count")), tab.is_enabled("Undo"), tab.is_enabled("Redo"))
}

test "Undo and Redo work the same after anything that isn't a move or a change of puzzle" (
  is_uncharted: Bool,
  steps: [(Move, Detour); 5],
) {
  set_time_limit(120s)
  tab = open_tab("/")
  if is_uncharted {
    tab.click("Puzzles")
    tab.click("New gentle puzzle")
    expect becomes_true(10s, () => tab.count(css("dialog")) == 0)
  }

  direct = open_tab("/", browser: "other")
  direct.store(:local, "progress", tab.stored(:local, "progress"))
  direct.reload()
  for (move, detour) in steps {
    make(direct, move)
    make(tab, move)
    go_on(tab, detour)
    expect position(tab) == position(direct)
  }
}
