import test_tabs { css, open_tab }
import ../player { begin_two_minds, cells, copy_link, marks, remark, solve_by_hints, tap, try_on }
import ../rules/samples { torus }

with test_tabs

const two_minds = "/?p=xR5xxx-G6B6xxY3-xxO2O2x-xY3xxR5-xV3B6xx"

test "a link is the same whatever has been drawn, after Start over, and once it's solved" {
  set_time_limit(120s)
  tab = open_tab("/")
  begin_two_minds(tab)
  try_on(tab, torus)
  tab.click("Pencil")
  tap(tab, [(3.0, 1.0), (3.0, 0.0)])
  expect cells(tab, ".land.green") == "00 10" and marks(tab) == "30y"
  expect copy_link(tab) == two_minds

  tab.click("Start over")
  expect copy_link(tab) == two_minds

  solve_by_hints(tab)
  expect remark(tab).starts_with("Solved!") and copy_link(tab) == two_minds
}

test "a link leaves out the rest of the sender's address" {
  tab = open_tab("/index.html?from=chat#top")
  expect copy_link(tab) == "/index.html?p=xxV2x-xY4B4x-R2xG4R2-G4xV2x"
}

type RefusingCopier {}

RefusingCopier is Copier {
  fn write(self, _text: Str) -> Copier.write { :refused }
}

test "if the browser refuses, the link is shown to be copied by hand"
    with Copier = RefusingCopier {} {
  tab = open_tab("/")
  tab.click("Puzzles")
  expect tab.count(css("textarea")) == 0
  tab.click("Copy link")
  expect tab.is_visible("The browser wouldn't copy the link, so here it is to copy by hand.")
  expect tab.value("Link to this puzzle").ends_with("/?p=xxV2x-xY4B4x-R2xG4R2-G4xV2x")
  expect tab.is_focused("Link to this puzzle") and not tab.is_visible("Link copied.")
}
