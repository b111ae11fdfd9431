import widgets/shortcuts { KeyCaps }
import ../rules/board { Color }
import ../rules/levels { levels }
import ../rules/link { clues_of, largest_number, narrowest, widest }
import ../state/commands
import ./popup { Popup }

pub view Help(on.close) {
  <Popup title="How to play" on.close={on.close()}>
    <ol class="rules">
      <li>
        <b>"Each color is one region."</b>
        " It's in one piece, takes in all the numbers of its color, and has just that many cells. Every cell belongs to a region."
      </li>
      <li>
        <b>"The edges are secretly glued in two pairs,"</b>
        " with or without a twist. Regions run right across the seams. Of the twelve worlds that this can make, only one works."
      </li>
      <li>
        <b>"Try a gluing on."</b>
        " Ghosts of the board appear beyond its seams, flipped or turned so that the arrows match. You can draw on them too."
      </li>
      <li>
        <b>"To rule a world out, name a region that it breaks:"</b>
        " one that can't be finished there, given the colors and borders on the board. If you rub out the reason, the world comes back. Such a ruling rests on your drawing, and has a question mark in the atlas, unless it's certain."
      </li>
      <li>
        <b>"A ruling is certain if it only needs cells that follow."</b>
        " A colored cell follows if its region can't be finished without it, or no other region can be finished with it, given the clues and the other cells that follow. Borders don't count. A certain ruling stays whatever you draw next, and diamonds show its cells. A world with a question mark can be named again, to make it certain."
      </li>
      <li>
        <b>"Sketch in pencil, one world at a time."</b>
        " With Pencil on, Color and Erase work on hatched marks, which stay in the world that's tried on. Mark what must follow there, and name a region that breaks. A wrong mark never rules out the right world. Marks make no fences, and give way to ink. “Ink it” makes them real colors, and “Clear sketch” removes them."
      </li>
    </ol>
    <p>
      "You win when the board is full and the right world is on, whether or not you've ruled out the rest."
    </p>
    <LinkForm/>
    <details>
      <summary>"Keys"</summary>
      <p>
        "On the board, the arrows move and "
        <KeyCaps keys="space"/>
        " taps. Hold Shift with an arrow to drag the tool, or to draw the border on that side. On a board that has folded up, the arrows turn it."
      </p>
      <shortcuts.Sheet commands={commands.all}/>
    </details>
  </Popup>
}

view LinkForm() {
  letters = Color.all.map(color => "{color.letter} {color.name}").join(", ")

  <p>
    <b>"Send a puzzle with “Copy link”,"</b>
    " under Puzzles. A link is this page's address, then "
    <code>"?p="</code>
    ", then the clues. Rows run from the top, joined by "
    <code>"-"</code>
    ". A blank cell is "
    <code>"x"</code>
    ", and a clue is its color's capital letter and its number. Puzzle 1 is "
    <code>"?p={clues_of(levels[0].puzzle).to_text()}"</code>
    "."
  </p>
  <p>
    "You can write your own, for a square {narrowest} to {widest} wide, with numbers from 1 to {largest_number}. The letters are {letters}. It needs just one answer, which hints can find, and a region that has to cross an edge."
  </p>
}
