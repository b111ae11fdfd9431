// What's read out, and not shown.
import ../rules/game { Game }
import ../rules/grid { Cell }
import ./remarks { Remark }

// What a screen reader says of the cell that the cursor is on.
pub fn whereabouts(game: Game, remark: Remark, cell: Cell) -> Text {
  var text = "Row {cell.row + 1}, column {cell.column + 1}: {contents(game, cell)}"
  if remark.grounds.first_where(ground => ground.cell == cell) is some(ground) {
    text.add(", {ground.color.name} diamond")
  }

  if remark.ringed.has(cell) { text.add(", ringed") }
  text
}

fn contents(game: Game, cell: Cell) -> Text {
  if game.sketch(game.board.grid.gluing).marks.get(cell) is some(mark) {
    return "{mark.name} pencil mark"
  }

  color = game.drawing().paint.get(cell) else return "blank"
  if game.puzzle.clues.has(cell) and game.puzzle.region(color) is some(region) {
    return "{color.name} {region.size}"
  }

  color.name
}
