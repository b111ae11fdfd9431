import test_tabs { BoundingBox, BrowserTab, css, open_blank_tab, open_tab }
import ../player { finger_down, open_level }
import ../rules/levels { levels }

with test_tabs

fn ghost_style(tab: BrowserTab, number: Int) -> Text {
  tab.attribute(css(".ghost-copy:nth-of-type({number})"), "style") else ""
}

fn arrow(tab: BrowserTab, side: Side) -> Text? {
  tab.attribute(css("#sheet .seam.{side.name} .arrow"), "transform")
}

test "gluing two edges brings their ghosts, a twist flips them, and a cut takes them away" {
  tab = open_tab("/")
  tab.click("Glue the top edge")
  expect tab.count(css(".ghost-copy")) == 0
  tab.click("Glue the bottom edge")
  expect tab.count(css(".ghost-copy")) == 2
  expect ghost_style(tab, 1).contains("translate(0px, -400px) rotate(0deg) scaleX(1)")
  expect arrow(tab, :top) == "scale(1 1)" and arrow(tab, :bottom) == "scale(-1 1)"

  tab.click("Twist top to bottom")
  expect ghost_style(tab, 2).contains("translate(0px, 400px) rotate(0deg) scaleX(-1)")
  expect arrow(tab, :bottom) == "scale(1 1)"

  tab.click("Glue the left edge")
  expect tab.count(css(".ghost-copy")) == 8
  tab.click("Cut top to bottom")
  expect tab.count(css(".ghost-copy")) == 2 and tab.is_visible("Glue the top edge")
}

test "neighboring edges give a turned ghost" {
  tab = open_tab("/")
  tab.click("Glue the right edge")
  tab.click("Glue the top edge")
  expect ghost_style(tab, 1).contains("translate(0px, -400px) rotate(90deg) scaleX(1)")
  expect ghost_style(tab, 2).contains("translate(400px, -400px) rotate(180deg) scaleX(1)")
  expect ghost_style(tab, 3).contains("translate(400px, 0px) rotate(-90deg) scaleX(1)")
  tab.click("Twist top to right")
  expect ghost_style(tab, 1).contains("translate(0px, -400px) rotate(-90deg) scaleX(-1)")
}

test "an edge that's picked twice is let go" {
  tab = open_tab("/")
  tab.click("Glue the top edge")
  tab.click("Glue the top edge")
  tab.click("Glue the left edge")
  expect tab.count(css(".ghost-copy")) == 0
  expect tab.attribute("Glue the left edge", "aria-pressed") == "true"
}

test "no twist or cut button lies over the board or a ghost, and the board keeps its size" {
  set_time_limit(120s)
  tab = open_tab("/")
  open_level(tab, "15. Here Be Dragons")
  tab.click("projective plane: top to right, bottom to left with a twist")
  for (width, height, least_size) in [
    (390, 800, 370.0), (1366, 860, 716.0), (360, 740, 340.0), (900, 600, 420.0),
  ] {
    tab.resize(width, height)

    // Every cell is drawn inside the sheet, at any zoom.
    sheet = tab.bounding_box(css("#sheet"))
    buttons = tab.bounding_boxes(css(`[aria-label^="Twist"], [aria-label^="Cut"]`))
    expect buttons.size == 4 and not buttons.any(button => button.overlaps(sheet))
    expect sheet.width >= least_size and not tab.overflows_horizontally(css("html"))
  }
}

test "each seam's buttons are beside its name and its edges, and change that seam alone" {
  tab = open_tab("/")
  tab.click("sphere: top to right, bottom to left")
  expect tab.texts(css(".seam-name")) == ["top to right", "bottom to left"]
  expect tab.count(css(".seam-controls.first :is(.top, .right) .arrow")) == 2
  expect tab.count(css(".seam-controls:not(.first) :is(.bottom, .left) .arrow")) == 2
  expect tab.count(css(".seam-controls .arrow")) == 4

  tab.click("Twist bottom to left")
  expect tab.name_of(css(`.world[aria-pressed="true"]`))
    == "projective plane: top to right, bottom to left with a twist"
  tab.click("Cut top to right")
  expect tab.texts(css(".seam-name")) == ["bottom to left"] and tab.is_focused(css(".seam-bar"))
  expect tab.attribute("Twist bottom to left", "aria-pressed") == "true"
  expect tab.is_visible("Glue the top edge") and tab.is_visible("Glue the right edge")
}

test "on a phone, a tap on the middle of an edge draws a border, and a question mark glues" {
  set_time_limit(120s)
  tab = open_blank_tab()
  tab.add_touch_screen()
  tab.set_reduced_motion(true)
  (width, height) = each((390, 800), (320, 568))
  tab.resize(width, height)
  tab.visit("/")
  open_level(tab, "15. Here Be Dragons")
  tab.click("Border")
  for (point, line) in [
    ((-0.5, 3.0), "M300 0h100"),
    ((6.5, 3.0), "M300 700h100"),
    ((3.0, -0.5), "M0 300v100"),
    ((3.0, 6.5), "M700 300v100"),
  ] {
    expect not (tab.attribute(css(".borders"), "d") else "").contains(line)
    finger_down(tab, point)
    tab.finger_up()
    expect (tab.attribute(css(".borders"), "d") else "").contains(line)
    expect tab.count(css(`.unknown[aria-pressed="false"]`)) == 4
  }

  for side in ["top", "bottom"] { tab.tap("Glue the {side} edge") }
  expect tab.texts(css(".seam-name")) == ["top to bottom"]
}

test "no button comes near a board of any size, in any window, and nothing shrinks for that" {
  set_time_limit(120s)
  tab = open_tab("/")
  tab.set_reduced_motion(true)
  width = each(4..=7)
  number =
    levels.find_where(level => level.puzzle.width() == width) else panic("a level is that wide")
  open_level(tab, "{number + 1}. {levels[number].title}")
  for margin in [2, width] {
    for (across, down, least_size) in [
      (320, 568, 300.0), (344, 882, 324.0), (360, 740, 340.0), (390, 800, 370.0), (430, 932, 410.0),
      (568, 320, 548.0), (900, 400, 352.0), (1366, 860, 716.0),
    ] {
      tab.resize(across, down)
      board = tab.bounding_box(css("#square .paper"))
      cell = board.width / F64(width)
      expect cell * (F64(width + 2 * margin) + 0.5) >= least_size - 0.1

      // A tap for a border on the edge may land a little outside it.
      near = BoundingBox {
        x: board.x - cell / 4.0,
        y: board.y - cell / 4.0,
        width: board.width + cell / 2.0,
        height: board.height + cell / 2.0,
      }

      expect not tab.bounding_boxes(css("button")).any(button => button.overlaps(near))
      questions = tab.bounding_boxes(css(".unknown"))
      expect questions.size == 4 and questions.all(it => it.width > 51.0 and it.height > 51.0)
      expect questions.all(it => it.x >= 0.0) and not tab.overflows_horizontally(css("html"))
    }

    tab.press("g")
  }
}
