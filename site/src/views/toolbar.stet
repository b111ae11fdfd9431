import icons { Icon }
import ../state/camera

pub view Toolbar() {
  <div class="toolbar">
    <button
      class="ghost icon"
      aria-label="Show whole ghosts"
      data-tip="Show whole ghosts"
      aria-pressed={camera.is_zoomed_out}
      on.click={camera.toggle_zoom()}
    >
      <Icon name={icons.grid_3x3}/>
    </button>
  </div>
}
