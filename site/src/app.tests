import test_tabs { css, open_blank_tab, open_tab }
import ./player { cells, color_everything, glue_torus, open_level, point_at }

with test_tabs

test "the first puzzle shows each clue's size and letter" {
  tab = open_tab("/")
  expect tab.texts(css(".clue .size")) == ["2", "4", "4", "2", "4", "2", "4", "2"]
  expect tab.texts(css(".clue .letter")) == ["V", "Y", "B", "R", "G", "R", "G", "V"]
  expect tab.attribute(css(".land.violet"), "d") == "M200 0h100v100h-100zM200 300h100v100h-100z"
}

test "the cursor crosses a turned seam, and the opposite arrow brings it back" {
  tab = open_tab("/")
  tab.click("Klein bottle: top to left with a twist, bottom to right with a twist")
  tab.press_in(css("#sheet"), "down")
  tab.press("up")
  expect tab.texts(css(".whereabouts")) == ["Row 4, column 1: green 4"]
  tab.press("down")
  expect tab.texts(css(".whereabouts")) == ["Row 1, column 1: blank"]
}

test "the keyboard colors, clears and draws borders, and stops at an open edge" {
  tab = open_tab("/")
  tab.focus(css("#sheet"))
  for key in ["down", "down", "right", "shift+left", "shift+left"] { tab.press(key) }
  expect cells(tab, ".land.yellow") == "10 11" and cells(tab, ".cursor") == "10"
  tab.press("space")
  expect cells(tab, ".land.yellow") == "11"

  expect not (tab.attribute(css(".borders"), "d") else "").contains("M0 100v100")
  tab.press("b")
  tab.press("shift+left")
  expect (tab.attribute(css(".borders"), "d") else "").contains("M0 100v100")
}

test "the cursor can still move after the view closes in on it" {
  tab = open_tab("/")
  glue_torus(tab)
  tab.focus(css("#sheet"))
  for key in ["g", "down", "up", "up", "up", "up", "g", "down"] { tab.press(key) }
  expect cells(tab, ".cursor") == "10"
}

test "the keyboard doesn't color from a ghost that has gone" {
  tab = open_tab("/")
  glue_torus(tab)
  tab.focus(css("#sheet"))
  for key in ["down", "down", "right", "space", "up", "up", "ctrl+z", "ctrl+z", "shift+down"] {
    tab.press(key)
  }

  expect cells(tab, ".land.yellow") == "11"
}

// The markup check asks this of what can be clicked, but not of what can be dragged.
test "every picture that isn't a decoration takes the keyboard's focus, on every screen" {
  set_time_limit(120s)
  tab = open_tab("/")
  tab.set_reduced_motion(true)
  glue_torus(tab)
  match each("playing", "solved", "Puzzles", "How to play") {
    "playing" => {}
    "solved" => color_everything(tab)
    dialog => tab.click(dialog)
  }

  pictures = `:is(svg, canvas):not([aria-hidden="true"])`
  expect tab.count(css(pictures)) > 0
  expect tab.count(css(pictures + `[tabindex="0"]`)) == tab.count(css(pictures))
}

test "undo in the middle of a drag takes that drag back, and ends it" {
  tab = open_tab("/")
  point_at(tab, (1.0, 1.0))
  tab.pointer_down()
  point_at(tab, (1.0, 0.0))
  tab.press("ctrl+z")
  point_at(tab, (0.0, 0.0))
  tab.pointer_up()
  expect cells(tab, ".land.yellow") == "11"
  tab.press("ctrl+shift+z")
  expect cells(tab, ".land.yellow") == "10 11"
}

test "the rules open and close" {
  tab = open_tab("/")
  tab.click("How to play")
  expect tab.is_visible("Try a gluing on.")
  expect tab.is_visible("Sketch in pencil, one world at a time.")
  tab.press("escape")
  expect not tab.is_visible("Try a gluing on.")
}

test "the rules give the form of a link, and fit a phone" {
  tab = open_tab("/")
  tab.resize(360, 740)
  tab.click("How to play")
  expect tab.texts(css("dialog code")) == ["?p=", "-", "x", "?p=xxV2x-xY4B4x-R2xG4R2-G4xV2x"]
  expect tab.screen().contains("a square 4 to 7 wide, with numbers from 1 to 7")
  expect tab.screen().contains(
    "R red, B blue, Y yellow, G green, V violet, O orange, T teal, P pink, L lime, S slate"
  )
  expect not tab.overflows_horizontally(css("dialog"))
}

test "the largest puzzle fits a phone" {
  tab = open_tab("/")
  tab.resize(360, 740)
  open_level(tab, "16. World's End")
  tab.click("Hint")
  expect not tab.overflows_horizontally(css("html"))
}

test "random presses never break the page" {
  set_time_limit(120s)
  tab = open_tab("/")
  tab.run_random_steps(60)
  expect tab.count(css(".world")) == 12
}

test "on a phone, the board, Pencil, the atlas and Rule it out share the first screen" {
  set_time_limit(120s)
  tab = open_blank_tab()
  if each(false, true) { tab.add_touch_screen() }
  tab.resize(390, 800)
  tab.visit("/")
  for level in ["1. Round the Back", "6. Two Minds", "15. Here Be Dragons"] {
    open_level(tab, level)
    for _ in 0..2 {
      parts = tab.bounding_boxes(css("#sheet, .toolbar, .pencil-bar, .remark, .world, .witness"))
      expect parts.size >= 21 and parts.all(part => part.y >= 0.0 and part.y + part.height <= 800.0)
      expect tab.bounding_box(css("h1")).y >= 0.0 and tab.bounding_box(css("#sheet")).width >= 370.0
      expect not tab.overflows_horizontally(css("html"))
      tab.click("Hint")
    }
  }
}

test "on a phone, a lesson takes the message's place until there's something to say" {
  tab = open_tab("/")
  tab.resize(390, 800)
  expect tab.bounding_box(css(".lesson")).overlaps(tab.bounding_box(css(".remark")))
  tab.click(each("Glue the top edge", "Pencil", "Border", "Hint"))
  expect not tab.bounding_box(css(".lesson")).overlaps(tab.bounding_box(css(".remark")))
}
