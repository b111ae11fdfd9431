import test_tabs { BrowserTab, css, open_tab }
import ../player {
  card, cells, diamonds, drag, glue_torus, marks, name_against_all_but, open_level, remark, tap,
  try_on,
}
import ../rules/gluing { Gluing }
import ../rules/samples { one_twist, top_twist, torus, two_twists }

with test_tabs

// Some of the clues of puzzle 6, where a tap picks up their color.
const red_clue = (0.0, 1.0)
const yellow_clue = (1.0, 4.0)
const green_clue = (1.0, 0.0)
const violet_clue = (4.0, 1.0)

fn sketch_in(level: Str, world: Gluing) -> BrowserTab {
  tab = open_tab("/")
  open_level(tab, level)
  try_on(tab, world)
  tab.click("Pencil")
  tab
}

fn sketch_on_torus() -> BrowserTab {
  tab = open_tab("/")
  glue_torus(tab)
  tab.click("Pencil")
  tab
}

test "marks stop at a region's size, and go when ink in another world leaves no room" {
  tab = sketch_in("6. Two Minds", one_twist)
  tap(tab, [red_clue, (4.0, 4.0)])
  tap(tab, [yellow_clue, (3.0, 0.0), (2.0, 4.0)])
  expect marks(tab) == "30y 44r" and tab.texts(css(".mark-letter")) == ["r", "y"]
  expect remark(tab).starts_with("Yellow already has all 3 of its cells, counting ink and marks.")

  try_on(tab, two_twists)
  expect marks(tab) == "" and tab.is_disabled("Ink it") and tab.is_disabled("Clear sketch")
  tab.click("Pencil")
  tap(tab, [yellow_clue, (2.0, 4.0)])
  try_on(tab, one_twist)
  expect marks(tab) == "44r"
  for _ in 0..2 { tab.click("Undo") }
  expect cells(tab, ".land.yellow") == "14 31"
  try_on(tab, one_twist)
  expect marks(tab) == "30y 44r"
}

test "marks never win, but inking them does, and one Undo takes that back" {
  tab = sketch_on_torus()
  drag(tab, [(1.0, 1.0), (0.0, 1.0), (0.0, 0.0), (1.0, 0.0)])
  drag(tab, [(1.0, 2.0), (1.0, 3.0), (-1.0, 3.0)])
  drag(tab, [(2.0, 2.0), (2.0, 1.0), (3.0, 1.0)])
  all_eight = "00y 01y 03b 10y 13b 21g 31g 33b"
  expect marks(tab) == all_eight and not remark(tab).starts_with("Solved")
  tab.click("Ink it")
  expect remark(tab).starts_with("Solved") and marks(tab) == ""
  tab.press("ctrl+z")
  expect marks(tab) == all_eight and cells(tab, ".land.yellow") == "11"
}

test "the pencil leaves ink and borders alone, and borders are always ink" {
  tab = open_tab("/")
  glue_torus(tab)
  drag(tab, [(1.0, 1.0), (1.0, 0.0)])
  tab.press("s")
  expect tab.is_checked("Pencil")
  drag(tab, [(1.0, 2.0), (1.0, 0.0), (0.0, 0.0), (0.0, 1.0)])
  expect marks(tab) == "00b 01b"

  // A tap with a cell's own color clears a mark, and not ink.
  tap(tab, [(0.0, 1.0), (1.0, 0.0), (1.0, 0.0)])
  expect marks(tab) == "00b" and cells(tab, ".land.yellow") == "10 11"

  tab.click("Border")
  tap(tab, [(0.5, 0.0)])
  tab.click("Erase")
  drag(tab, [(0.0, 0.0), (1.0, 0.0)])
  expect marks(tab) == "" and cells(tab, ".land.yellow") == "10 11"
  expect (tab.attribute(css(".borders"), "d") else "").contains("M0 100h100")
}

test "with Pencil off, the eraser passes over a mark, and ink or a hint takes its place" {
  tab = sketch_on_torus()
  drag(tab, [(2.0, 2.0), (2.0, 1.0)])
  drag(tab, [(1.0, 1.0), (1.0, 3.0)])
  tab.press("s")
  tab.click("Erase")
  tap(tab, [(2.0, 1.0)])
  expect marks(tab) == "13y 21g"
  tab.click("Hint")
  expect marks(tab) == "21g" and cells(tab, ".land.blue") == "12 13"
  tab.click("Color")
  tap(tab, [(2.0, 1.0)])
  expect marks(tab) == "" and cells(tab, ".land.yellow") == "11 21"
}

// Yellow is marked in a twisted world, and then Blue is fenced in on the torus, over one mark.
fn fence_over_a_mark() -> BrowserTab {
  tab = sketch_in("1. Round the Back", top_twist)
  tap(tab, [(1.0, 1.0), (1.0, 0.0), (1.0, 3.0)])
  tab.click("Pencil")
  try_on(tab, torus)
  tab.click("Border")
  drag(tab, [(-1.5, 2.5), (0.5, 2.5), (0.5, 1.5), (1.5, 1.5), (1.5, 3.5), (-1.5, 3.5), (-1.5, 2.5)])
  expect cells(tab, ".land.blue") == "03 12 13 33"
  tab.click("Color")
  tab
}

test "a tap on a cell that a fence has colored costs another world no mark, whatever the brush" {
  tab = fence_over_a_mark()
  if each(true, false) { tap(tab, [(1.0, 2.0)]) }
  tap(tab, [(1.0, 3.0)])
  expect cells(tab, ".land.blue") == "03 12 13 33" and tab.count(css(".swatch.blue")) == 1
  try_on(tab, top_twist)
  expect marks(tab) == "10y 13y"
  tab.reload()
  expect marks(tab) == "10y 13y"

  drag(tab, [(1.0, 2.0), (1.0, 3.0)])
  expect marks(tab) == "10y" and cells(tab, ".land.blue") == "12 13"
}

// All the colors, marks and borders that the board shows.
fn looks(tab: BrowserTab) -> List<Text> {
  ["red", "blue", "yellow", "green", "violet"].map(color => cells(tab, ".land.{color}"))
    + [marks(tab), tab.attribute(css(".borders"), "d") else ""]
}

test "a drag inside a fence inks its cells unseen, and Undo brings back the mark that it cost" {
  tab = fence_over_a_mark()
  before = looks(tab)
  drag(tab, [(1.0, 2.0), (1.0, 3.0)])
  expect looks(tab) == before
  try_on(tab, top_twist)
  expect cells(tab, ".land.blue") == "12 13" and marks(tab) == "10y"
  for _ in 0..2 { tab.click("Undo") }
  try_on(tab, top_twist)
  expect marks(tab) == "10y 13y"
}

test "a drag costs no mark under a fence that it closes and then splits" {
  tab = sketch_on_torus()
  tap(tab, [(1.0, 2.0), (0.0, 0.0)])
  tab.click("Border")
  drag(tab, [
    (0.5, 1.5), (-0.5, 1.5), (-0.5, -0.5), (1.5, -0.5), (1.5, 1.5), (1.5, 0.5), (-0.5, 0.5),
  ])
  expect cells(tab, ".land.yellow") == "11" and marks(tab) == "00b"
}

test "a sketch is read out, listed in the atlas and saved, and clearing it can be undone" {
  tab = sketch_on_torus()
  drag(tab, [(1.0, 1.0), (0.0, 1.0)])
  expect tab.texts(css(".whereabouts")) == ["Row 1, column 2: yellow pencil mark"]
  try_on(tab, one_twist)
  tap(tab, [(0.0, 0.0)])
  tab.reload()
  expect marks(tab) == "00y" and tab.count(css(".sketched")) == 2
  tab.click("Clear sketch")
  expect marks(tab) == "" and tab.count(css(".sketched")) == 1
  tab.press("ctrl+z")
  expect marks(tab) == "00y"

  tab.click("torus: top to bottom, left to right, with a sketch")
  expect marks(tab) == "01y"
  tab.click("Cut top to bottom")
  expect marks(tab) == ""
  tab.click("Start over")
  expect tab.count(css(".sketched")) == 0
}

test "a sketch that one tab makes shows in another, and ink from there wins" {
  (one, other) = (sketch_on_torus(), open_tab("/"))
  drag(one, [(1.0, 1.0), (0.0, 1.0), (0.0, 0.0)])
  expect marks(other) == "00y 01y"
  drag(other, [(1.0, 2.0), (1.0, 3.0), (0.0, 3.0), (0.0, 4.0)])
  expect marks(one) == "01y"
}

fn rings(tab: BrowserTab) -> List<Text> {
  List.filled_by(tab.count(css("#square .ring")), at => cells(tab, ":nth-child({at + 1} of .ring)"))
}

test "a sketch that follows rules a world out for good, and its reason outlasts it" {
  set_time_limit(120s)
  tab = open_tab("/")
  open_level(tab, "6. Two Minds")
  name_against_all_but(tab, "Yellow", [one_twist, two_twists])
  try_on(tab, one_twist)
  tab.click("It breaks Green")
  expect remark(tab) == "Green still fits here, as shown. That world stays."
  tab.click("Pencil")
  tap(tab, [red_clue, (0.0, 0.0)])
  tap(tab, [yellow_clue, (3.0, 0.0)])
  tab.click("It breaks Green")
  reason = remark(tab)
  expect reason.contains("Green is boxed in, with room for 4 of its 6 cells.")
  expect reason.contains("It's certain") and reason.ends_with("One world is left!")

  try_on(tab, two_twists)
  expect marks(tab) == "" and diamonds(tab) == ""
  tab.click("Pencil")
  tap(tab, [green_clue, (0.0, 0.0)])
  tab.reload()
  expect tab.texts(css("{card(one_twist)} .stamp")) == ["G"]
  try_on(tab, one_twist)
  expect marks(tab) == "30y" and cells(tab, ".land.green") == "00 10"
  expect remark(tab) == reason and diamonds(tab) == "00R 30Y"
}

test "a ruling that rests on one mark gives it the only diamond" {
  tab = sketch_in("10. Trade Winds", two_twists)
  tap(tab, [(5.0, 1.0), (4.0, 0.0)])
  expect marks(tab) == "40g"
  tab.click("It breaks Pink")
  expect remark(tab)
    == "Ruled out. Pink is boxed in, with room for 3 of its 4 cells. The dots show how far it gets. It's certain, as the cell with a diamond follows."
  expect diamonds(tab) == "40G" and tab.count(css("#square .ground.green")) == 1
}

test "a wrong mark can't rule out the right world until it's inked" {
  tab = sketch_in("6. Two Minds", two_twists)
  tap(tab, [red_clue, (0.0, 2.0)])
  tab.click("It breaks Blue")
  expect remark(tab)
    == "Blue breaks here, but the sketch doesn't prove it. The ringed cell doesn't follow. That world stays."
  expect rings(tab) == ["02"] and tab.texts(css(".tally")) == ["12 of 12 left"]
  tab.click("Ink it")
  tab.click("It breaks Blue")
  expect tab.texts(css(".doubtful .stamp")) == ["B?"]
  tab.click("Pencil")
  tab.click("Erase")
  tap(tab, [(0.0, 2.0)])
  expect tab.texts(css(".tally")) == ["12 of 12 left"]
}

test "the cells that don't follow are ringed, until the sketch has what they need" {
  tab = sketch_in("7. Dead Reckoning", one_twist)
  tap(tab, [(3.0, 2.0), (3.0, 0.0), (3.0, 1.0)])
  tab.click("It breaks Orange")
  expect rings(tab) == ["30", "31"] and remark(tab).contains("The ringed cells don't follow.")
  tab.press_in(css("#sheet"), "down")
  for _ in 0..3 { tab.press("down") }
  expect tab.texts(css(".whereabouts")) == ["Row 4, column 1: red pencil mark, ringed"]
  tap(tab, [(2.0, 2.0), (2.0, 3.0)])
  tab.click("It breaks Orange")
  expect rings(tab) == ["30"] and tab.count(css(".stamp")) == 0
  tap(tab, [(4.0, 2.0), (4.0, 1.0)])
  tab.click("It breaks Orange")
  expect tab.texts(css(".stamp")) == ["O"]
  tab.click("Clear sketch")
  expect tab.texts(css(".stamp")) == ["O"] and marks(tab) == ""
  expect diamonds(tab) == "23Y 30R 31R 41O"
}

test "a sketch makes a ruling certain in place of one that rests on the drawing" {
  tab = open_tab("/")
  open_level(tab, "6. Two Minds")
  try_on(tab, one_twist)
  tap(tab, [green_clue, (0.0, 0.0)])
  tab.click("It breaks Red")
  tab.click("It breaks Green")
  expect remark(tab).starts_with("Green still fits") and tab.texts(css(".stamp")) == ["R?"]
  tab.click("Pencil")
  tap(tab, [red_clue, (4.0, 4.0)])
  tap(tab, [yellow_clue, (3.0, 0.0)])
  tap(tab, [violet_clue, (4.0, 0.0)])
  tab.click("It breaks Green")
  expect tab.texts(css(".stamp")) == ["G"] and tab.count(css(".doubtful")) == 0
  tab.click("Undo")
  expect tab.texts(css(".stamp")) == ["R?"]
}

test "the way that's shown keeps to the marks" {
  tab = sketch_in("6. Two Minds", one_twist)
  tab.click("It breaks Green")
  expect cells(tab, ".dots").contains("00")
  tap(tab, [red_clue, (0.0, 0.0)])
  tab.click("It breaks Green")
  expect cells(tab, ".dots") == "20 21 24 30 40"
}

test "a sketch that follows doesn't prove what takes a border too" {
  tab = sketch_in("6. Two Minds", one_twist)
  tap(tab, [red_clue, (0.0, 0.0)])
  tab.click("Border")
  tap(tab, [(3.5, 0.0)])
  tab.click("It breaks Green")
  expect remark(tab)
    .contains("doesn't prove it. Every color follows, but it takes your borders too.")
}

test "each of a seam's worlds is judged with its own sketch" {
  tab = sketch_in("6. Two Minds", two_twists)
  tap(tab, [red_clue, (0.0, 2.0)])
  tab.click("Cut left to right")
  tab.click("It breaks Blue")
  expect remark(tab).starts_with(
    "Blue breaks if you glue top to bottom with a twist, left to right with a twist, but the sketch doesn't prove it."
  )
  expect rings(tab) == ["02"] and marks(tab) == ""
}

test "on a phone, Rule it out stays on the first screen under a sketch's longest message" {
  tab = sketch_in("6. Two Minds", two_twists)
  tap(tab, [red_clue, (0.0, 2.0)])
  tab.click("Cut left to right")
  tab.resize(390, 800)
  before = tab.bounding_box(css(".remark")).height
  tab.click("It breaks Blue")
  expect remark(tab).size > 150 and tab.bounding_box(css(".remark")).height == before
  expect tab.bounding_boxes(css(".witness")).all(box => box.y + box.height <= 800.0)
}

test "the keys still work while the switch has the focus" {
  tab = sketch_on_torus()
  tab.press_in("Pencil", "s")
  expect not tab.is_checked("Pencil")
  tab.press("ctrl+z")
  expect tab.is_visible("Glue the left edge")
}
