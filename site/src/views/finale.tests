import test_tabs { css, open_tab, wait }
import ../player { cells, color_everything, drag, glue_torus, remark }

with test_tabs

test "solving a puzzle folds it up, and offers the next" {
  set_time_limit(120s)
  tab = open_tab("/")
  tab.set_frame_rate(1)
  glue_torus(tab)
  color_everything(tab)
  expect remark(tab) == "Solved! The edges meet top to bottom, left to right."
  expect tab.texts(css(".finale h2")) == ["This world is a torus"] and tab.value("Fold") == "0"
  wait(6s)
  expect tab.value("Fold") == "1"

  // The slider takes over from the show, and a stray tap doesn't spoil the answer.
  tab.type("Fold", "0.5")
  drag(tab, [(3.0, 3.0)])
  wait(2s)
  expect tab.value("Fold") == "0.5" and cells(tab, ".land.blue") == "03 12 13 33"

  tab.click("Next puzzle")
  expect tab.texts(css(".heading h2")) == ["2. Out of Line"]
}

test "a puzzle can be solved with borders alone, and the gluing can come last" {
  set_time_limit(120s)
  tab = open_tab("/")
  tab.set_reduced_motion(true)
  tab.click("Border")
  drag(tab, [(-0.5, 1.5), (-0.5, -0.5), (1.5, -0.5), (1.5, 3.5)])
  drag(tab, [(-0.5, 1.5), (0.5, 1.5), (0.5, 2.5), (-0.5, 2.5)])
  drag(tab, [(1.5, 0.5), (2.5, 0.5), (2.5, -0.5), (3.5, -0.5)])
  drag(tab, [(3.5, 1.5), (2.5, 1.5), (2.5, 3.5)])
  drag(tab, [(3.0, 2.5)])
  expect not tab.is_visible("Next puzzle")
  glue_torus(tab)
  expect tab.is_visible("Next puzzle") and tab.value("Fold") == "1"
}

test "the folded board turns while it's dragged, and not after" {
  set_time_limit(120s)
  tab = open_tab("/")
  tab.set_reduced_motion(true)
  glue_torus(tab)
  color_everything(tab)
  farthest = css(".globe path:first-child")
  at_rest = tab.attribute(farthest, "d")
  tab.point_at(css(".globe"), 0.0, 0.0)
  tab.pointer_down()
  tab.point_at(css(".globe"), 300.0, 300.0)
  tab.pointer_up()
  turned = tab.attribute(farthest, "d")
  tab.point_at(css(".globe"), 600.0, 0.0)
  expect turned != at_rest and tab.attribute(farthest, "d") == turned
}

test "the arrow keys turn the folded board" {
  set_time_limit(120s)
  tab = open_tab("/")
  tab.set_reduced_motion(true)
  glue_torus(tab)
  color_everything(tab)
  tab.press_in("Fold", "shift+tab")
  expect tab.is_focused(css(".globe"))

  // The surface is drawn more finely once it's at rest.
  wait(1s)
  farthest = css(".globe path:first-child")
  at_rest = tab.attribute(farthest, "d")
  for (there, back) in [("left", "right"), ("up", "down")] {
    tab.press(there)
    wait(1s)
    expect tab.attribute(farthest, "d") != at_rest
    tab.press(back)
    wait(1s)
    expect tab.attribute(farthest, "d") == at_rest
  }
}
