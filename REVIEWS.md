# Reviews

## 2027-01-08, of db311fe

Link S is `?p=xY2xxG3-R6xxO4O4-V4R6xO4x-B6xR6xY2-B6xxB6x`. Everything below was seen in the built
page, in Chromium.

### Bugs, worst first

All three are small, and the first two need an unusual address.

1. **A backslash after `#` makes a link panic.**
   - Input: with nothing saved, open link S with `#a\b` after it.
   - Right: the Uncharted 5 × 5 opens and `p` leaves the address, since "anything else in the
     address is ignored". That's what happens with `&x=a\b` or `#x y`.
   - Seen: "Something went wrong.", puzzle 1 is on the board, and `p` stays, so each reload panics
     again. The save does change. With an unfinished uncharted puzzle, "Give it up" drops that from
     the save, but leaves it on the board in place of the link's. `?p=hello#a\b` panics too, and
     doesn't say that the link can't be played.
2. **The page is blank if its address has a user name and password,** as a bookmark for a site
   behind a password may.
   - Input: open the page as `http://me:pw@HOST/`, with or without a link.
   - Right: the page opens, as it does in the build from before links (1f9c3fd).
   - Seen: an empty page with no message. The console has a SecurityError from `replaceState`.
3. **The eleventh ruling doesn't say that one world is left, if it's made against a seam.**
   - Input: in puzzle 1, with nothing drawn, rule out every world but the first two in the atlas.
     Glue just top to bottom, and name Red.
   - Right: the message ends "One world is left!", which README.md promises whenever the other
     eleven are certainly out.
   - Seen: "Red still fits if you glue top to bottom, left to right, as shown. That world stays, but
     the other is ruled out." The atlas does say "1 of 12 left".

### For the owner to decide

README.md names each of these gaps, so they aren't counted as bugs.

- **Should a link open if it needs no guess, but more than hints know?**
  `?p=L5O2T1L5-L5R2xL5-xB4B4P2-xxxL5` is refused with "Its clues don't lead to just one answer
  without a guess." It has one answer, LOTL/LRRL/PBBP/BBOL, in "top to bottom with a twist, left to
  right". By How to play's own rule of cells that follow, every cell of that follows, and each other
  world can be certainly ruled out. So the setter is told something untrue. It isn't rare. I made 200
  puzzles, 4 or 5 wide, by taking out clues for as long as one answer was left. Of those, 152 opened
  and 33 were refused in this way. Only 8 needed more than cells that follow, and 7 needed no seam.
- **Should a link's fate depend on the reader's device?**
  `?p=xO7xL6xxP6-xxxO7xxx-xxL6xxR4x-V7xxxP6xx-xxB4xxT7x-xY6xB4V7T7x-xY6O7xxxG2` opens in 0.6 s. With
  the processor slowed four times, it was refused as taking too long on every try, though README.md
  puts that at over five times. So it may not carry from a desk to a phone. The three seconds can
  also be passed. With that puzzle as the last one played, and the processor slowed six times,
  `?p=xxG7xxV7x-xxxxxxx-xxxxxxx-R7xxxP4B5x-xxV7xG7T5S7-xxO7xxxx-xxxR7S7xx` took 3.7 s.
- **Should a second try at a solved puzzle count as unfinished?** Solve an uncharted puzzle, press
  Start over, make some moves, and open link S. The puzzle and those moves go, with no question.

### What was tried, and held

- **Links against a separate solver.** Of 3,000 random ones, 4 to 7 wide, each that was passed had
  one answer, and it was the setter's. A search for slow ones found none over a second at full speed.
- **94 random games on linked puzzles,** with drags over seams, borders, the pencil, keys and hints.
  A separate model agreed with all 530 outcomes of naming a region. Undo, Redo, a reload and opening
  the link again each gave the right position, and hints then finished every game with its answer.
- **Odd addresses:** broken escapes, `p` twice or empty, 60,000 characters, a trailing space or full
  stop, a doubled slash, and other fragments.
- **Copying** a new puzzle of each size to a fresh browser, and a clipboard that refuses.
- **Saved work:** Back to an older page of the same puzzle, a move in another tab, shortcuts while
  the question is up, a full store, and a save that's cut short.

No other browser was tried, nor a real phone or touch.

## 2027-01-08, a second look, of 34bf18f

The code is the same as above, so those three bugs are still open. This review looked at touch,
small screens, the generator, diamonds and the fold-up, in the built page in Chromium. (2, 4) is
row 2, column 4.

### Bugs, worst first

All four are small.

1. **A tap that changes no ink removes a pencil mark from another world.**
   - Input: in puzzle 1, try on "top to bottom with a twist, left to right", and pencil (2, 1) and
     (2, 4) yellow. Turn Pencil off, and try on the torus. Draw borders all round (1, 4), (2, 3),
     (2, 4) and (4, 4), so that Blue colors itself in. Both marks are still there. With Color, tap
     Blue's clue and then (2, 4).
   - Right: the marks stay unless the cell is left inked. README.md says that ink removes only the
     marks that it leaves no room for, and that a fence's color is ink only where it's closed.
   - Seen: the board and the saved ink are as before, but the mark at (2, 4) has gone from the other
     world, with no message. Undo brings it back, until a reload.
2. **A certain ruling can put a diamond on a cell that it doesn't need.**
   - Input: in puzzle 8, with nothing drawn, press Hint 20 times. That rules out "top to right with
     a twist, bottom to left" by Blue.
   - Right: no diamond on (2, 5), since README.md gives them to "just those cells that it needs".
     The page itself agrees. Start over, pencil only the other seven cells in that world, and name
     Blue: the ruling is certain. They're (3, 1), (4, 1), (4, 2), (5, 1) and (5, 2) yellow, (3, 3)
     red and (3, 2) blue.
   - Seen: eight diamonds, with a violet one on (2, 5). The ruling is still true. Of 145 rulings
     with diamonds that hints gave, five had one to spare.
3. **On a phone, the question marks cover the middle of a 7 × 7's edges.**
   - Input: at 390 × 800, open puzzle 15 and choose Border. Tap the top line of (1, 4), and then the
     bottom line of (7, 4).
   - Right: two borders, as the page says to draw them "on the edges too". At 430 wide, or on a
     smaller square, such a tap reaches the board.
   - Seen: no border, and the top is glued to the bottom. At 390 the overlap is slight, and a tap
     5 pixels inside the line reaches the board. At 320, one 4 pixels inside doesn't.
4. **At 320 wide, the title is cut off and runs into the puzzle's name.**
   - Input: open any puzzle at 320 × 568.
   - Right: both can be read, as at 344 wide.
   - Seen: the title takes two lines. The first is partly above the page, and the second lies on the
     puzzle's name.

### For the owner to decide

- **Should a drag stop drawing once it leaves the picture?** It goes on over ghost cells that aren't
  shown. At 1366 × 860, in puzzle 15 on the torus, ink (3, 5) slate. Drag Erase from (3, 7) to the
  right, as far as the atlas's first card: (3, 5) is cleared.
- **Should the page fit a phone that's on its side?** At 844 × 390 the board and its ghosts are 557
  pixels tall, and a swipe on them doesn't scroll. At 568 × 320 they also take all but 10 pixels on
  each side.

### What was tried, and held

- **180 new puzzles and the sixteen levels, against a separate solver.** Each had one answer, each
  new one needed a seam and left as many worlds standing as it should, and hints finished them all.
  The slowest took 2.3 s to make. Every set of diamonds did follow, and did break its region.
- **1,280 random moves at a phone's size, over all sixteen levels,** with a second finger, cancelled
  touches, and buttons pressed during a stroke. Moves in another puzzle in a second tab left the
  board and Undo alone. Each game came back after a reload, was finished by hints, and folded up
  into a surface that a finger could turn.
- **Naming a region under a sketch of all the cells that follow,** in every wrong world of puzzles
  13 and 16 and of the slow link above. It took 0.12 s at most.
- **A double tap on a new puzzle's tile** where "Give it up" then appears. It gives nothing up.
- **Shortcuts** with nothing focused, after the focused button is disabled, on the fold's slider and
  behind Puzzles. Also dark mode and forced colors.

Touch was Chromium's emulation. No real phone, other browser or screen reader was tried.

## Since those reviews

Both bugs with addresses, the lost pencil mark and the covered edges are fixed, as are the untrue
refusal and the drag that left the picture. README.md has the owner's answers to the other questions.
Three bugs are still open: the eleventh ruling against a seam, the spare diamond, and the title at
320 wide.
