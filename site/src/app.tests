import test_tabs { css, open_blank_tab, open_tab }
import ./player { color_everything, drag, glue_torus, open_level, remark }

with test_tabs

test "the first puzzle shows each clue's size and letter" {
  tab = open_tab("/")
  expect tab.texts(css(".clue .size")) == ["2", "4", "4", "2", "4", "2", "4", "2"]
  expect tab.texts(css(".clue .letter")) == ["V", "Y", "B", "R", "G", "R", "G", "V"]
  expect tab.attribute(css(".land.violet"), "d") == "M200 0h100v100h-100zM200 300h100v100h-100z"
}

test "the steps in README.md solve the first puzzle" {
  tab = open_tab("/")
  for side in ["top", "bottom", "left"] { tab.click("Glue the {side} edge") }
  drag(tab, [(1.0, 1.0), (0.0, 1.0), (0.0, 0.0), (1.0, 0.0)])
  drag(tab, [(2.0, 2.0), (2.0, 1.0), (3.0, 1.0)])
  drag(tab, [(1.0, 2.0), (1.0, 3.0), (-1.0, 3.0)])
  expect remark(tab) == "Solved! The edges meet top to bottom, left to right."
  expect tab.texts(css(".finale h2")) == ["This world is a torus"]
}

// The markup check asks this of what can be clicked, but not of what can be dragged.
test "every picture that isn't a decoration takes the keyboard's focus, on every screen" {
  set_time_limit(120s)
  tab = open_tab("/")
  tab.set_reduced_motion(true)
  glue_torus(tab)
  match each("playing", "solved", "Puzzles", "How to play") {
    "playing" => {}
    "solved" => color_everything(tab)
    dialog => tab.click(dialog)
  }

  pictures = `:is(svg, canvas):not([aria-hidden="true"])`
  expect tab.count(css(pictures)) > 0
  expect tab.count(css(pictures + `[tabindex="0"]`)) == tab.count(css(pictures))
}

test "the largest puzzle fits a phone" {
  tab = open_tab("/")
  tab.resize(360, 740)
  open_level(tab, "16. World's End")
  tab.click("Hint")
  expect not tab.overflows_horizontally(css("html"))
}

test "random presses never break the page" {
  set_time_limit(120s)
  tab = open_tab("/")
  tab.run_random_steps(60)
  expect tab.count(css(".world")) == 12
}

test "on a phone, the board, Pencil, the atlas and Rule it out share the first screen" {
  set_time_limit(120s)
  tab = open_blank_tab()
  if each(false, true) { tab.add_touch_screen() }
  tab.resize(390, 800)
  tab.visit("/")
  for level in ["1. Round the Back", "6. Two Minds", "15. Here Be Dragons"] {
    open_level(tab, level)
    for _ in 0..2 {
      parts = tab.bounding_boxes(css("#sheet, .toolbar, .pencil-bar, .remark, .world, .witness"))
      expect parts.size >= 21 and parts.all(part => part.y >= 0.0 and part.y + part.height <= 800.0)
      expect tab.bounding_box(css("h1")).y >= 0.0 and tab.bounding_box(css("#sheet")).width >= 370.0
      expect not tab.overflows_horizontally(css("html"))
      tab.click("Hint")
    }
  }
}

test "on a phone, a lesson takes the message's place until there's something to say" {
  tab = open_tab("/")
  tab.resize(390, 800)
  expect tab.bounding_box(css(".lesson")).overlaps(tab.bounding_box(css(".remark")))
  tab.click(each("Glue the top edge", "Pencil", "Border", "Hint"))
  expect not tab.bounding_box(css(".lesson")).overlaps(tab.bounding_box(css(".remark")))
}
