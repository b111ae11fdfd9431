import test_tabs { BrowserTab, css, open_tab, wait }
import ../player {
  begin_two_minds, cells, copy_link, make_puzzle, open_level, remark, solve_by_hints, tap,
}
import ../rules/board { Color }

with test_tabs

const link_s = "/?p=xY2xxG3-R6xxO4O4-V4R6xO4x-B6xR6xY2-B6xxB6x"
const twelve_worlds = "/?p=xB3B3x-R6G4B3x-xxG4x-R6V2Y1x"
const question = "Give up your unfinished puzzle?"

const beyond_hints =
  "Hints can't finish it from these clues. If it has an answer, try adding a clue."

fn heading(tab: BrowserTab) -> Text { tab.texts(css(".heading h2")).join("") }

fn notice(tab: BrowserTab) -> Text { tab.texts(css(".toast")).join("").replace(" ×", "") }

fn clues(tab: BrowserTab) -> List<Text> { tab.texts(css("#square .clue")).sorted() }

fn colors(tab: BrowserTab) -> List<Text> {
  Color.all
    .filter(color => tab.count(css("#square .land.{color.name}")) > 0)
    .map(color => "{color.name} {cells(tab, ".land.{color.name}")}")
}

// The uncharted puzzles that Puzzles lists, after the sixteen and the four sizes.
fn uncharted(tab: BrowserTab) -> List<Text> {
  tab.click("Puzzles")
  (titles, sizes) = (tab.texts(css(".tile b")), tab.texts(css(".tile small")))
  tab.click("Close")
  List.filled_by(titles.size - 20, at => "{titles[20 + at]}, {sizes[20 + at]}")
}

test "a level's link opens that level, with the reader's own work" {
  tab = open_tab("/")
  begin_two_minds(tab)
  open_level(tab, "2. Out of Line")
  tab.visit("/?p=xR5xxx-G6B6xxY3-xxO2O2x-xY3xxR5-xV3B6xx")
  expect heading(tab) == "6. Two Minds" and cells(tab, ".land.green") == "00 10"
  expect uncharted(tab).is_empty() and tab.address() == "/"
  tab.reload()
  expect heading(tab) == "6. Two Minds"
}

test "a new link opens as Uncharted, and hints solve it" {
  set_time_limit(120s)
  tab = open_tab(link_s)
  expect heading(tab) == "Uncharted" and tab.attribute(css("#square .paper"), "width") == "500"
  expect clues(tab).size == 13
    and tab.texts(css(".count")) == ["3/6", "3/6", "2/2", "1/3", "1/4", "3/4"]
  expect tab.count(css(".ghost-copy")) == 0 and tab.texts(css(".tally")) == ["12 of 12 left"]
  expect tab.address() == "/" and notice(tab) == ""

  solve_by_hints(tab)
  expect remark(tab) == "Solved! The edges meet top to right, bottom to left with a twist."
  expect tab.is_visible("This world is a projective plane") and tab.count(css(".globe .green")) > 0
  expect cells(tab, ".land.green") == "02 03 04" and copy_link(tab) == link_s
}

test "a reload opens what was last played, and a link opened again has its work" {
  tab = open_tab(link_s)
  tap(tab, [(0.0, 4.0), (0.0, 3.0)])
  open_level(tab, "3. Next Door")
  tab.reload()
  expect heading(tab) == "3. Next Door"
  tab.visit(link_s)
  expect cells(tab, ".land.green") == "03 04" and uncharted(tab) == ["Your last one, 5 × 5"]
}

test "a link takes an untouched puzzle's place, and the rest of the address is ignored" {
  tab = open_tab("/")
  make_puzzle(tab, "gentle")
  expect uncharted(tab) == ["Your last one, 4 × 4"]
  tab.visit("{link_s}&from=chat")
  expect uncharted(tab) == ["Your last one, 5 × 5"] and tab.address() == "/?from=chat"
}

test "only p leaves the address, wherever it is and however it's spelled" {
  tab = open_tab("/index.html?up=1&%70=xxV2x%2DxY4B4x-R2xG4R2-G4xV2x&p=hello&q=2#top")
  expect tab.address() == "/index.html?up=1&q=2#top" and notice(tab) == ""
}

test "a link with a backslash after # is opened, refused or asked about as usual" {
  odd_end = `#a\b`
  tab = open_tab(link_s + odd_end)
  expect heading(tab) == "Uncharted" and clues(tab).size == 13 and tab.address() == "/{odd_end}"
  tab.visit("/?p=hello{odd_end}")
  expect notice(tab) == "This link can't be played. It's garbled, or its clues are missing."

  tab.visit(twelve_worlds)
  tab.click("Hint")
  tab.visit(link_s + odd_end)
  tab.click("Give it up")
  expect clues(tab).size == 13 and uncharted(tab) == ["Your last one, 5 × 5"]
  expect notice(tab) == "" and tab.address() == "/{odd_end}"
}

test "whatever else is in the address, a link does the same, and only p leaves" {
  set_time_limit(120s)
  (link, expected) = each((twelve_worlds, "Uncharted"), ("/?p=hello", "1. Round the Back"))
  (before, after) = each(("#a", "b"), ("&q=a", "b#c"))
  tab = open_tab(link)
  said = notice(tab)
  for byte in u8('!')..=u8('~') {
    tab.visit("{link}{before}{Char(byte)}{after}")
    expect heading(tab) == expected and notice(tab) == said
    expect tab.address().starts_with("/{before.replace("&", "?")}")
      and tab.address().ends_with(after.cut('#').1 else after)
      and not tab.address().contains("p=")
  }
}

test "a Fiendish puzzle is the same in another browser" {
  set_time_limit(120s)
  sender = open_tab("/")
  make_puzzle(sender, "fiendish")
  reader = open_tab(copy_link(sender), browser: "friend")
  expect heading(reader) == "Uncharted"
  expect clues(reader) == clues(sender) and colors(reader) == colors(sender)
  for tab in [sender, reader] { solve_by_hints(tab) }
  expect remark(reader).starts_with("Solved!") and remark(reader) == remark(sender)
  expect colors(reader).size == 10 and colors(reader) == colors(sender)
}

test "a link that can't be played says why, and changes nothing" {
  set_time_limit(120s)
  tab = open_tab("/")
  begin_two_minds(tab)
  saved = tab.stored(:local, "progress")
  for (text, reason) in [
    ("", "It's garbled, or its clues are missing."),
    ("hello", "It's garbled, or its clues are missing."),
    ("%E0%A4%", "It's garbled, or its clues are missing."),
    ("xY2xxG3-R6xxO4O4-V4R6xO4x-B6xR6xY2-B6xxB6", "Its rows don't make a square."),
    ("xY3xxG3-R6xxO4O4-V4R6xO4x-B6xR6xY2-B6xxB6x", "Yellow's numbers don't agree."),
    ("R2x-xB2", "Its square has to be 4 to 7 cells wide."),
    ("R8xxx-xxxx-xxxx-xxxB8", "Its numbers have to be from 1 to 7."),
    ("R7xxx-xxxx-xxxx-xxxB7", "Its regions add up to 14, but its square has 16 cells."),
    ("R4xxx-B4xxx-Y4xxx-G4xxx", "None of its regions has to cross an edge."),
    ("R7xxx-xV2xx-xxV2x-xxxB7", "It has no answer in any world."),
    ("V2xxV2-xR7xx-xxB7x-xxxx", beyond_hints),
    // These two have one answer each, and the last has nine.
    ("S3G1B2V4-xxP3R1-xY2xV4-xV4xx", beyond_hints),
    ("L5O2T1L5-L5R2xL5-xB4B4P2-xxxL5", beyond_hints),
    ("R4Y4Y4xx-xY4xxG5-xxxxx-O6G5xS4T2-G5xG5xx", beyond_hints),
  ] {
    tab.visit("/?p={text}")
    expect notice(tab) == "This link can't be played. {reason}"
    expect heading(tab) == "6. Two Minds" and cells(tab, ".land.green") == "00 10"
    expect tab.stored(:local, "progress") == saved and tab.address() == "/"
  }
}

test "one more clue lets hints finish a link that they couldn't" {
  set_time_limit(120s)
  tab = open_tab("/?p=S3G1B2V4-B2xP3R1-xY2xV4-xV4xx")
  expect heading(tab) == "Uncharted" and notice(tab) == ""
  solve_by_hints(tab)
  expect remark(tab)
    == "Solved! The edges meet top to left with a twist, bottom to right with a twist."
  expect colors(tab) == [
    "red 13", "blue 02 10", "yellow 11 21", "green 01", "violet 03 23 31 33", "pink 12 22 32",
    "slate 00 20 30",
  ]
}

test "the notice shows over a solved puzzle too, and stays until it's dismissed" {
  tab = open_tab("/")
  solve_by_hints(tab)
  tab.visit("/?p=hello")
  wait(30s)
  expect remark(tab).starts_with("Solved!")
    and notice(tab).starts_with("This link can't be played.")
  tab.click("Dismiss")
  wait(1s)
  expect notice(tab) == ""
}

test "a link doesn't take an unfinished puzzle's place unless the player gives that up" {
  tab = open_tab(twelve_worlds)
  tab.click("Hint")
  open_level(tab, "3. Next Door")
  saved = tab.stored(:local, "progress")
  tab.visit(link_s)
  expect tab.is_visible(question) and tab.is_focused("Keep it")
  tab.press(each("enter", "escape"))
  expect heading(tab) == "3. Next Door" and tab.address() == "/"
  expect tab.stored(:local, "progress") == saved

  tab.visit(link_s)
  tab.click("Give it up")
  expect heading(tab) == "Uncharted" and uncharted(tab) == ["Your last one, 5 × 5"]
}

test "a level's link, or a bad one, leaves an unfinished puzzle alone without asking" {
  tab = open_tab(link_s)
  tab.click("Hint")
  tab.visit(each("/?p=xxV2x-xY4B4x-R2xG4R2-G4xV2x", "/?p=V2xxV2-xR7xx-xxB7x-xxxx"))
  expect not tab.is_visible(question)
  open_level(tab, "Your last one")
  expect tab.texts(css(".tally")) == ["11 of 12 left"]
}

test "two tabs that are asked about one link share its work" {
  first = open_tab(twelve_worlds)
  first.click("Hint")
  first.close()
  (one, other) = (open_tab(link_s), open_tab(link_s))
  one.click("Give it up")
  one.click("Hint")
  other.click("Give it up")
  expect not other.is_visible(question) and other.texts(css(".tally")) == ["11 of 12 left"]
}

test "a link asks again if another tab puts more at stake meanwhile" {
  older = open_tab(twelve_worlds)
  newer = open_tab("/")
  make_puzzle(newer, "gentle")
  newer.click("Hint")
  reader = open_tab(link_s)
  older.click("Hint")
  reader.click("Give it up")
  reader.click("Keep them")
  expect uncharted(reader) == ["Your last one, 4 × 4", "An earlier one, 4 × 4"]
}

test "a setter's puzzle outlasts a reload, with its work" {
  tab = open_tab(twelve_worlds)
  tab.click("Hint")
  before = colors(tab)
  tab.reload()
  expect heading(tab) == "Uncharted" and colors(tab) == before
  solve_by_hints(tab)
  expect remark(tab).starts_with("Solved!")
}

test "a link opens even if nothing can be saved" {
  tab = open_tab("/")
  tab.set_storage_full(true)
  tab.visit(link_s)
  expect heading(tab) == "Uncharted" and clues(tab).size == 13
}
