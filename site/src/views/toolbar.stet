import icons { Icon }
import ../rules/stroke { Tool }
import ../state/camera
import ../state/play

pub view Toolbar() {
  <div class="toolbar">
    <div class="segmented" role="group" aria-label="Tool">
      for tool in Tool.all {
        <button
          aria-pressed={play.tool == tool}
          disabled={play.is_solved}
          on.click={play.pick_tool(tool)}
        >
          match tool {
            :color => <Swatch/>
            :border => <Icon name={icons.pen_line}/>
            :erase => <Icon name={icons.eraser}/>
          }
          {tool.title}
        </button>
      }
    </div>
    <IconButton label="Undo" disabled={not play.history.can_undo()} on.click={play.undo_move()}>
      <Icon name={icons.undo_2}/>
    </IconButton>
    <IconButton label="Redo" disabled={not play.history.can_redo()} on.click={play.redo_move()}>
      <Icon name={icons.redo_2}/>
    </IconButton>
    <IconButton label="Start over" on.click={play.start_over()}>
      <Icon name={icons.rotate_ccw}/>
    </IconButton>
    <IconButton
      label="Show whole ghosts"
      aria-pressed={camera.is_zoomed_out}
      on.click={camera.toggle_zoom()}
    >
      <Icon name={icons.zoom_out}/>
    </IconButton>
    <button class="hint" disabled={play.is_solved} on.click={play.take_hint()}>
      <Icon name={icons.lightbulb}/>"Hint"
    </button>
  </div>
}

// The color that a tap on a blank cell would give it.
view Swatch() {
  <span class="swatch {play.brush?.color.name else "dry"}" class.hatched={play.is_pencil_on}></span>
}

view IconButton(label: Str, children: view(), ...button) {
  <button class="ghost icon" aria-label={label} data-tip={label} ...>children()</button>
}
