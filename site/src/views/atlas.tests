import test_tabs { BrowserTab, css, open_tab }
import ../player {
  begin_two_minds, card, cells, diamonds, drag, glue_torus, name_against_all_but, open_level,
  remark, tap, try_on,
}
import ../rules/samples { one_twist, sphere, top_twist, torus, two_twists }

with test_tabs

// What a card is called while its world has no ruling and no sketch.
fn label(world: Gluing) -> Text { "{world.shape().title}: {describe(world)}" }

test "each card names its own world" {
  tab = open_tab("/")
  expect worlds.all(world => tab.name_of(css(card(world))) == label(world))
  expect [torus, one_twist, top_twist, two_twists, sphere].map(label) == [
    "torus: top to bottom, left to right",
    "Klein bottle: top to bottom, left to right with a twist",
    "Klein bottle: top to bottom with a twist, left to right",
    "projective plane: top to bottom with a twist, left to right with a twist",
    "sphere: top to left, bottom to right",
  ]
}

test "a world is ruled out by naming a region that it breaks" {
  tab = open_tab("/")
  expect tab.is_disabled("It breaks Violet") and tab.texts(css(".tally")) == ["12 of 12 left"]
  try_on(tab, sphere)
  tab.click("It breaks Violet")
  expect remark(tab) == "Ruled out. Violet can't join up with only 2 cells."
  expect tab.count(css(".ring")) == 0
  expect tab.texts(css(".tally")) == ["11 of 12 left"] and tab.is_disabled("It breaks Red")

  // The reason can be looked at again.
  try_on(tab, torus)
  tab.click("{label(sphere)}, ruled out by Violet")
  expect remark(tab) == "Ruled out. Violet can't join up with only 2 cells."
}

test "naming a region that fits shows the fit, and rules nothing out" {
  tab = open_tab("/")
  glue_torus(tab)
  tab.click("It breaks Green")
  expect remark(tab) == "Green still fits here, as shown. That world stays."
  expect cells(tab, ".dots") == "21 31"
  expect tab.texts(css(".tally")) == ["12 of 12 left"]
}

test "one seam rules out both of its worlds at once" {
  tab = open_tab("/")
  tab.click("Glue the top edge")
  tab.click("Glue the left edge")
  tab.click("It breaks Violet")
  expect remark(tab) == "Ruled out. Violet breaks in both worlds with this seam."
  expect tab.texts(css(".stamp")) == ["V", "V"]
}

test "a region that breaks just one of a seam's worlds rules out just that one" {
  tab = open_tab("/")
  tab.click("Glue the top edge")
  tab.click("Glue the bottom edge")
  tab.click("It breaks Red")
  expect remark(tab)
    == "Red still fits if you glue top to bottom, left to right, as shown. That world stays, but the other is ruled out."
  expect tab.is_visible("Klein bottle: top to bottom, left to right with a twist, ruled out by Red")
  expect tab.texts(css(".tally")) == ["11 of 12 left"]
}

test "a world comes back when the drawing that ruled it out is erased" {
  tab = open_tab("/")
  glue_torus(tab)
  tab.click("Border")
  drag(tab, [(0.5, 1.5), (0.5, -0.5), (1.5, -0.5), (1.5, 1.5)])
  tab.click("It breaks Yellow")
  expect remark(tab)
    == "Ruled out. Yellow is boxed in, with room for 2 of its 4 cells. The dots show how far it gets. This ruling rests on your drawing."
  expect cells(tab, ".dots") == "10" and tab.count(css(".ring")) == 0
  tap(tab, [(0.5, 1.0)])
  expect remark(tab) == "That brings back 1 world, since the reason against it is gone."
  expect tab.texts(css(".tally")) == ["12 of 12 left"]
}

test "each region's count follows the drawing, and stops at its size" {
  tab = open_tab("/")
  tap(tab, [(0.0, 0.0)])
  expect remark(tab) == "Start on a number, to pick up its color."
  drag(tab, [(1.0, 1.0), (0.0, 1.0), (0.0, 0.0), (1.0, 0.0), (1.0, 1.0), (2.0, 1.0)])
  expect tab.texts(css(".count")) == ["2/2", "1/4", "4/4", "2/4", "2/2"]
  expect remark(tab).starts_with("Yellow already has all 4 of its cells.")
}

test "when hints rule out the eleventh world, the last one is pointed out" {
  tab = open_tab("/")
  for _ in 0..11 { tab.click("Hint") }
  expect remark(tab).ends_with("One world is left!")
  expect tab.texts(css(".world.last")) == ["torus"]
  tab.click("Hint")
  expect remark(tab) == "Only this torus is left, so it must be the world."
}

test "each card's arrows show its own world" {
  tab = open_tab("/")

  // A card is read clockwise from the top, with a capital for an arrow that points backward.
  var words = List<Text>()
  for world in worlds {
    var word = ""
    for side in ["top", "right", "bottom", "left"] {
      seam = "{card(world)} .seam.{side}"
      letter = if tab.count(css("{seam}.first")) == 1 { "a" } else { "b" }
      is_forward = tab.attribute(css("{seam} .arrow"), "transform") == "scale(1 1)"
      word.add(if is_forward { letter } else { letter.upper_ascii() })
    }

    words.push(word)
  }

  expect words.join(" ") == "aBAb abAb aBab abab aBbA abbA aBba abba aAbB aAbb aabB aabb"
}

test "a world with two reasons against it only comes back when both are gone" {
  tab = open_tab("/")
  glue_torus(tab)
  tab.click("Border")
  cuts_violet = (-0.5, 2.0)
  cuts_red = (2.0, 3.5)
  tap(tab, [cuts_violet, cuts_red])
  tab.click("It breaks Violet")

  // The page takes no second reason, but a save may have one.
  by_red = `{"world":{"pairing":"top_bottom","first":"plain","second":"plain"},"color":"red"}`
  save = tab.stored(:local, "progress") else ""
  tab.store(:local, "progress", save.replace(`"charges":[`, `"charges":[` + by_red + ","))
  tab.reload()
  tab.click("Border")
  tap(tab, [cuts_violet])
  expect remark(tab)
    == "Ruled out. Red can't join up with only 2 cells. This ruling rests on your drawing."
  tap(tab, [cuts_red])
  expect remark(tab) == "That brings back 1 world, since the reason against it is gone."
}

// Yellow leaves just two worlds in puzzle 6, and `two_twists` is the right one.
fn down_to_two_worlds() -> BrowserTab {
  tab = open_tab("/")
  open_level(tab, "6. Two Minds")
  name_against_all_but(tab, "Yellow", [one_twist, two_twists])
  expect tab.texts(css(".tally")) == ["2 of 12 left"]
  expect tab.texts(css(".stamp")) == List.filled(10, "Y") and tab.count(css(".doubtful")) == 0
  expect not remark(tab).contains("drawing")
  tab
}

fn expect_doubt(tab: BrowserTab, world: Gluing, color: Str) {
  expect remark(tab)
    .ends_with("This ruling rests on your drawing. One world is left, if your drawing is right.")
  expect tab.name_of(css(".doubtful"))
    == "{label(world)}, ruled out by {color}, which rests on your drawing"
  expect tab.texts(css(".doubtful .stamp")) == ["{color.first_bytes(1)}?"]
}

test "a wrong cell can rule out the right world, but the other isn't announced as a fact" {
  set_time_limit(120s)
  tab = down_to_two_worlds()
  try_on(tab, two_twists)
  tap(tab, [(0.0, 1.0), (0.0, 2.0)])
  tab.click("It breaks Blue")
  expect tab.is_visible(label(one_twist)) and tab.texts(css(".tally")) == ["1 of 12 left"]
  expect_doubt(tab, two_twists, "Blue")
  tab.reload()
  expect_doubt(tab, two_twists, "Blue")
  tab.click("Erase")
  tap(tab, [(0.0, 2.0)])
  expect tab.is_visible(label(two_twists)) and tab.texts(css(".tally")) == ["2 of 12 left"]
}

test "a ruling that rests on a right drawing looks just the same, and so does a hint's" {
  set_time_limit(120s)
  tab = down_to_two_worlds()
  tap(tab, [(1.0, 0.0), (0.0, 0.0)])
  try_on(tab, one_twist)
  tab.click(each("It breaks Red", "Hint"))
  expect_doubt(tab, one_twist, "Red")
}

test "rulings that don't need the drawing are certain, though there is one" {
  set_time_limit(120s)
  tab = open_tab("/")
  tap(tab, [(1.0, 1.0), (0.0, 0.0)])
  expect cells(tab, ".land.yellow") == "00 11"
  try_on(tab, one_twist)
  tab.click("It breaks Red")
  name_against_all_but(tab, "Violet", [torus, one_twist])
  expect tab.count(css(".stamp")) == 11 and tab.count(css(".doubtful")) == 0
  expect remark(tab) == "Ruled out. Violet can't join up with only 2 cells. One world is left!"
}

test "a ruling against a seam says which of its worlds rest on the drawing" {
  (line, color, ending) = each(
    ((-0.5, 2.0), "Violet", "with this seam. These rulings rest on your drawing."),
    ((2.0, 3.5), "Red", "with this seam. One of these rulings rests on your drawing."),
  )
  tab = open_tab("/")
  tab.click("Glue the top edge")
  tab.click("Glue the bottom edge")
  tab.click("Border")
  tap(tab, [line])
  tab.click("It breaks {color}")
  expect remark(tab).ends_with(ending)
}

test "a region that fits one of a seam's worlds says what its ruling against the other rests on" {
  tab = open_tab("/")
  begin_two_minds(tab)
  try_on(tab, one_twist)
  tab.click("Cut top to bottom")
  tab.click("It breaks Red")
  expect remark(tab).ends_with("but the other is ruled out. This ruling rests on your drawing.")
}

test "the clue that the dots start at is ringed" {
  tab = open_tab("/")
  open_level(tab, "15. Here Be Dragons")
  tab.click("projective plane: top to right, bottom to left with a twist")
  tab.click("It breaks Blue")
  expect remark(tab)
    == "Ruled out. Blue can't join up with only 7 cells. The dots start at the ringed clue, and show how far it gets."
  expect cells(tab, ".land.blue") == "05 53" and cells(tab, ".ring") == "05"
}

test "the atlas stays still under the longest message" {
  set_time_limit(120s)
  tab = down_to_two_worlds()
  (width, height) = each((1366, 860), (390, 800))
  tab.resize(width, height)
  try_on(tab, two_twists)
  before = tab.bounding_box(css(".remark")).height
  tap(tab, [(0.0, 1.0), (0.0, 2.0)])
  tab.click("It breaks Blue")
  expect remark(tab).contains("ringed clue") and remark(tab).ends_with("your drawing is right.")
  expect tab.bounding_box(css(".remark")).height == before
}

test "a ruling is certain if its cells follow, and shows them after they're rubbed out" {
  set_time_limit(120s)
  tab = down_to_two_worlds()
  try_on(tab, one_twist)
  tap(tab, [(0.0, 1.0), (0.0, 0.0), (3.0, 1.0), (3.0, 0.0)])
  tab.click("It breaks Green")
  reason = "Ruled out. Green is boxed in, with room for 4 of its 6 cells. The dots show how far it gets. It's certain, as the cells with diamonds follow. One world is left!"
  expect remark(tab) == reason
  tab.click("Erase")
  tap(tab, [(0.0, 0.0), (3.0, 0.0)])
  expect tab.texts(css(".whereabouts")) == ["Row 4, column 1: blank, yellow diamond"]
  tab.reload()
  expect cells(tab, ".land.red") == "01 34" and tab.count(css(".doubtful")) == 0
  expect remark(tab) == reason and diamonds(tab) == "00R 30Y"
  expect cells(tab, ".dots") == "20 21 24"
  tab.click("Start over")
  expect tab.texts(css(".tally")) == ["12 of 12 left"]
}

test "hints alone give eleven certain rulings in puzzle 15" {
  set_time_limit(120s)
  tab = open_tab("/")
  tab.set_frame_rate(1)
  open_level(tab, "15. Here Be Dragons")
  var rulings = List<Text>()
  while tab.is_enabled("Hint") {
    expect tab.count(css(".doubtful")) == 0
    tab.click("Hint")
    if remark(tab).starts_with("Ruled out.") { rulings.push(remark(tab)) }
  }

  expect rulings.size == 11 and rulings[10].ends_with("One world is left!")
  expect rulings.count(it => it.contains("diamond")) == 3 and remark(tab).starts_with("Solved!")
}

fn out_by_red() -> BrowserTab {
  tab = open_tab("/")
  open_level(tab, "6. Two Minds")
  try_on(tab, one_twist)
  tap(tab, [(1.0, 0.0), (0.0, 0.0)])
  tab.click("It breaks Red")
  expect tab.texts(css(".stamp")) == ["R?"]
  tab
}

test "a world that's out by the drawing can be named again, and keeps its ruling" {
  tab = out_by_red()
  expect tab.texts(css(".prompt")) == ["Which region breaks it for certain?"]
  tab.click("It breaks Green")
  expect remark(tab) == "Green still fits here, as shown. The ruling by Red stays."
  tap(tab, [(3.0, 0.0)])
  tab.click("It breaks Yellow")
  expect remark(tab)
    == "Yellow breaks here, but that rests on your drawing. The ruling by Red stays."
  expect tab.texts(css(".stamp")) == ["R?"]

  // Naming Yellow changed nothing, so it isn't a step of Undo.
  tab.click("Undo")
  expect cells(tab, ".land.green") == "00 10" and tab.texts(css(".stamp")) == ["R?"]
}

test "a certain ruling replaces one that rests on the drawing, even from a seam" {
  tab = out_by_red()
  tap(tab, [(3.0, 4.0), (4.0, 4.0), (3.0, 1.0), (3.0, 0.0), (4.0, 1.0), (4.0, 0.0)])
  tab.click("Cut left to right")
  tab.click("It breaks Yellow")
  tab.click("It breaks Green")
  expect remark(tab)
    == "Ruled out. Green breaks in one of the worlds with this seam. Try a world on to see the cells that its ruling rests on."
  expect tab.texts(css(".stamp")) == ["Y", "G"]
  tab.click("Undo")
  expect tab.texts(css(".stamp")) == ["Y", "R?"]
}

test "rubbing out a border brings back both of the worlds that it ruled out" {
  tab = open_tab("/")
  tab.click("Glue the top edge")
  expect remark(tab) == "Now press the edge that the top one meets."
  tab.click("Glue the bottom edge")
  tab.click("Border")
  tap(tab, [(-0.5, 2.0)])
  tab.click("It breaks Violet")
  expect tab.texts(css(".tally")) == ["10 of 12 left"]
  tap(tab, [(-0.5, 2.0)])
  expect remark(tab) == "That brings back 2 worlds, since the reason against them is gone."
  expect tab.texts(css(".tally")) == ["12 of 12 left"]
}

test "a ruling against a seam says when it has taken that seam's last world" {
  tab = open_tab("/")
  try_on(tab, sphere)
  tab.click("It breaks Violet")
  tab.click("Cut bottom to right")
  tab.click("It breaks Violet")
  expect remark(tab) == "Ruled out. Violet breaks in the last world with this seam."
  expect tab.texts(css(".tally")) == ["10 of 12 left"]
}
