// The game that's on the table.
import ../rules/game { Game }
import ../rules/levels { levels }

pub var game = Game(levels[0].puzzle)

pub live drawing = @game.drawing()
