import widgets/shortcuts { KeyCaps }
import ../state/commands
import ./popup { Popup }

pub view Help(on.close) {
  <Popup title="How to play" on.close={on.close()}>
    <ol class="rules">
      <li>
        <b>"Each color is one region."</b>
        " It's in one piece, takes in all the numbers of its color, and has just that many cells. Every cell belongs to a region."
      </li>
      <li>
        <b>"The edges are secretly glued in two pairs,"</b>
        " with or without a twist. Regions run right across the seams. Of the twelve worlds that this can make, only one works."
      </li>
      <li>
        <b>"Try a gluing on."</b>
        " Ghosts of the board appear beyond its seams, flipped or turned so that the arrows match. You can draw on them too."
      </li>
      <li>
        <b>"To rule a world out, name a region that it breaks:"</b>
        " one that can't be finished there, given the colors and borders on the board. If you rub out the reason, the world comes back. A ruling is certain if the clues alone break the region. Any other rests on your drawing, and has a question mark in the atlas."
      </li>
    </ol>
    <p>
      "You win when the board is full and the right world is on, whether or not you've ruled out the rest."
    </p>
    <details>
      <summary>"Keys"</summary>
      <p>
        "On the board, the arrows move and "
        <KeyCaps keys="space"/>
        " taps. Hold Shift with an arrow to drag the tool, or to draw the border on that side. On a board that has folded up, the arrows turn it."
      </p>
      <shortcuts.Sheet commands={commands.all}/>
    </details>
  </Popup>
}
