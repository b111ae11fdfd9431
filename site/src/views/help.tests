import test_tabs { css, open_tab }

with test_tabs

test "the rules open and close" {
  tab = open_tab("/")
  tab.click("How to play")
  expect tab.is_visible("Try a gluing on.")
  expect tab.is_visible("Sketch in pencil, one world at a time.")
  tab.press("escape")
  expect not tab.is_visible("Try a gluing on.")
}

test "the rules give the form of a link, and fit a phone" {
  tab = open_tab("/")
  tab.resize(360, 740)
  tab.click("How to play")
  expect tab.texts(css("dialog code")) == ["?p=", "-", "x", "?p=xxV2x-xY4B4x-R2xG4R2-G4xV2x"]
  expect tab.screen().contains("a square 4 to 7 wide, with numbers from 1 to 7")
  expect tab.screen().contains(
    "R red, B blue, Y yellow, G green, V violet, O orange, T teal, P pink, L lime, S slate"
  )
  expect not tab.overflows_horizontally(css("dialog"))
}
