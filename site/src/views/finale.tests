import test_tabs { css, open_tab, wait }
import ../picture/bottle { klein_bottle, side_of_neck }
import ../player {
  cells, color_everything, drag, glue_torus, open_level, remark, solve_by_hints, tap,
}

with test_tabs

test "solving a puzzle folds it up, and offers the next" {
  set_time_limit(120s)
  tab = open_tab("/")
  tab.set_frame_rate(1)
  glue_torus(tab)
  color_everything(tab)
  expect remark(tab) == "Solved! The edges meet top to bottom, left to right."
  expect tab.texts(css(".finale h2")) == ["This world is a torus"] and tab.value("Fold") == "0"
  wait(6s)
  expect tab.value("Fold") == "1"

  // The slider takes over from the show, and a stray tap doesn't spoil the answer.
  tab.type("Fold", "0.5")
  tap(tab, [(3.0, 3.0)])
  wait(2s)
  expect tab.value("Fold") == "0.5" and cells(tab, ".land.blue") == "03 12 13 33"

  tab.click("Next puzzle")
  expect tab.texts(css(".heading h2")) == ["2. Out of Line"]
}

test "the last puzzle offers the list, where it's the only one that's solved" {
  set_time_limit(120s)
  tab = open_tab("/")
  open_level(tab, "16. World's End")
  solve_by_hints(tab)
  tab.click("Choose another puzzle")
  expect tab.texts(css("dialog h2")) == ["Puzzles"]
  expect tab.texts(css(".tile.solved b")) == ["16. World's End"]
  expect tab.texts(css(".tile.solved small")) == ["✓ projective plane"]
}

test "a puzzle can be solved with borders alone, and the gluing can come last" {
  set_time_limit(120s)
  tab = open_tab("/")
  tab.set_reduced_motion(true)
  tab.click("Border")
  drag(tab, [(-0.5, 1.5), (-0.5, -0.5), (1.5, -0.5), (1.5, 3.5)])
  drag(tab, [(-0.5, 1.5), (0.5, 1.5), (0.5, 2.5), (-0.5, 2.5)])
  drag(tab, [(1.5, 0.5), (2.5, 0.5), (2.5, -0.5), (3.5, -0.5)])
  drag(tab, [(3.5, 1.5), (2.5, 1.5), (2.5, 3.5)])
  tap(tab, [(3.0, 2.5)])
  expect not tab.is_visible("Next puzzle")
  glue_torus(tab)
  expect tab.is_visible("Next puzzle") and tab.value("Fold") == "1"
}

test "the folded board turns while it's dragged, and not after" {
  set_time_limit(120s)
  tab = open_tab("/")
  tab.set_reduced_motion(true)
  glue_torus(tab)
  color_everything(tab)
  farthest = css(".globe path:first-child")
  at_rest = tab.attribute(farthest, "d")
  tab.point_at(css(".globe"), 0.0, 0.0)
  tab.pointer_down()
  tab.point_at(css(".globe"), 300.0, 300.0)
  tab.pointer_up()
  turned = tab.attribute(farthest, "d")
  tab.point_at(css(".globe"), 600.0, 0.0)
  expect turned != at_rest and tab.attribute(farthest, "d") == turned
}

test "the arrow keys turn the folded board" {
  set_time_limit(120s)
  tab = open_tab("/")
  tab.set_reduced_motion(true)
  glue_torus(tab)
  color_everything(tab)
  tab.press_in("Fold", "shift+tab")
  expect tab.is_focused(css(".globe"))

  // The surface is drawn more finely once it's at rest.
  wait(1s)
  farthest = css(".globe path:first-child")
  at_rest = tab.attribute(farthest, "d")
  for (there, back) in [("left", "right"), ("up", "down")] {
    tab.press(there)
    wait(1s)
    expect tab.attribute(farthest, "d") != at_rest
    tab.press(back)
    wait(1s)
    expect tab.attribute(farthest, "d") == at_rest
  }
}

test "the first view of a bottle shows the near side of the place where its neck goes in" {
  pose = pose_at(:klein_bottle, show_seconds)
  lines = List.filled_by(
    60,
    around => List.filled_by(120, along => klein_bottle(F64(along) / 120.0, F64(around) / 60.0)),
  )
  surface = lines.flat_map(line => line.map(point => point.turned(pose.spin, pose.tilt)))

  // Each line down the neck is followed to its last point outside the body.
  rim = lines.filter_map(line => line[61..90].last_where(point => side_of_neck(point) > 0.0))
  seen = rim
    .map(point => point.turned(pose.spin, pose.tilt))
    .count(
      point => surface.all(
        other => other.z < point.z + 0.8 or (other.x - point.x).hypot(other.y - point.y) > 0.15
      )
    )
  expect rim.size == 60 and seen >= 25
}
