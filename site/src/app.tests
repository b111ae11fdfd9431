import test_tabs { css, open_tab }

with test_tabs

test "the first puzzle shows each clue's size and letter" {
  tab = open_tab("/")
  expect tab.texts(css(".clue .size")) == ["2", "4", "4", "2", "4", "2", "4", "2"]
  expect tab.texts(css(".clue .letter")) == ["V", "Y", "B", "R", "G", "R", "G", "V"]
  expect tab.attribute(css(".land.violet"), "d") == "M200 0h100v100h-100zM200 300h100v100h-100z"
}
