import test_tabs { BrowserTab, css, open_tab }

with test_tabs

fn ghost_style(tab: BrowserTab, number: Int) -> Text {
  tab.attribute(css(".ghost-copy:nth-of-type({number})"), "style") else ""
}

fn arrow(tab: BrowserTab, side: Side) -> Text? {
  tab.attribute(css("#sheet .seam.{side.name} .arrow"), "transform")
}

test "gluing two edges brings their ghosts, a twist flips them, and a cut takes them away" {
  tab = open_tab("/")
  tab.click("Glue the top edge")
  expect tab.count(css(".ghost-copy")) == 0
  tab.click("Glue the bottom edge")
  expect tab.count(css(".ghost-copy")) == 2
  expect ghost_style(tab, 1).contains("translate(0px, -400px) rotate(0deg) scaleX(1)")
  expect arrow(tab, :top) == "scale(1 1)" and arrow(tab, :bottom) == "scale(-1 1)"

  tab.click("Twist the top edge")
  expect ghost_style(tab, 2).contains("translate(0px, 400px) rotate(0deg) scaleX(-1)")
  expect arrow(tab, :bottom) == "scale(1 1)"

  tab.click("Glue the left edge")
  expect tab.count(css(".ghost-copy")) == 8
  tab.click("Cut the bottom edge")
  expect tab.count(css(".ghost-copy")) == 2 and tab.is_visible("Glue the top edge")
}

test "neighboring edges give a turned ghost" {
  tab = open_tab("/")
  tab.click("Glue the right edge")
  tab.click("Glue the top edge")
  expect ghost_style(tab, 1).contains("translate(0px, -400px) rotate(90deg) scaleX(1)")
  expect ghost_style(tab, 2).contains("translate(400px, -400px) rotate(180deg) scaleX(1)")
  expect ghost_style(tab, 3).contains("translate(400px, 0px) rotate(-90deg) scaleX(1)")
  tab.click("Twist the top edge")
  expect ghost_style(tab, 1).contains("translate(0px, -400px) rotate(-90deg) scaleX(-1)")
}

test "an edge that's picked twice is let go" {
  tab = open_tab("/")
  tab.click("Glue the top edge")
  tab.click("Glue the top edge")
  tab.click("Glue the left edge")
  expect tab.count(css(".ghost-copy")) == 0
  expect tab.attribute("Glue the left edge", "aria-pressed") == "true"
}
