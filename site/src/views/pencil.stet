import icons { Icon }
import ../state/play

// The Pencil switch, and what can be done with the sketch of the world that's tried on.
pub view PencilBar() {
  is_blank = play.sketch.marks.is_empty()

  <div class="pencil-bar" tabindex="-1">
    <label>
      <input
        type="checkbox"
        role="switch"
        checked={play.is_pencil_on}
        on.change={play.toggle_pencil()}
      />
      <Icon name={icons.pencil}/>"Pencil"
    </label>
    <button disabled={is_blank} on.click={play.ink_sketch()}>"Ink it"</button>
    <button disabled={is_blank} on.click={play.clear_sketch()}>"Clear sketch"</button>
  </div>
}
