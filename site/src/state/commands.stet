// The keyboard's shortcuts, and the dialogs that they can open.
import widgets/shortcuts { Command }
import ../rules/stroke { Tool }
import ./camera
import ./play

pub type Screen = puzzles | help
pub type Action = pick(Tool) | pencil | undo | redo | hint | zoom | show(Screen)

pub const all: List<Command<Action>> = [
  Command { id: Action.pick(:color), label: "Color", keys: "c" },
  Command { id: Action.pick(:border), label: "Border", keys: "b" },
  Command { id: Action.pick(:erase), label: "Erase", keys: "e" },
  Command { id: Action.pencil, label: "Pencil on or off", keys: "s" },
  Command { id: Action.undo, label: "Undo", keys: "mod+z" },
  Command { id: Action.redo, label: "Redo", keys: "mod+shift+z" },
  Command { id: Action.hint, label: "Hint", keys: "h" },
  Command { id: Action.zoom, label: "Show whole ghosts", keys: "g" },
  Command { id: Action.show(:puzzles), label: "Puzzles", keys: "p" },
  Command { id: Action.show(:help), label: "How to play", keys: "?" },
]

pub var screen: Screen? = none
var listener = shortcuts.Listener()

pub fn show(chosen: Screen?) { @screen = chosen }

pub fn press(event: KeyEvent) {
  chosen = @listener.press(event, all) else return

  // A dialog would swallow the pointer's release.
  play.finish_stroke()
  match chosen {
    :pick(tool) => play.pick_tool(tool)
    :pencil => play.toggle_pencil()
    :undo => play.undo_move()
    :redo => play.redo_move()
    :hint => play.take_hint()
    :zoom => camera.toggle_zoom()
    :show(shown) => show(shown)
  }
}
