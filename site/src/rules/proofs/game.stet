// Why a ruling can be trusted.
part of game

// The harm that rulings could do is to hide the answer. But if coloring more cells can turn the
// player's board into a solution, then that solution's world hasn't been ruled out.
pub proof fn the_answer_is_never_ruled_out(game: Game, answer: Board, ruling: Ruling) {
  require is_solution(answer, game.puzzle.regions)
  require answer.grid.width == game.board.grid.width
    and identical(answer.borders, game.board.borders)
  require every cell, color in game.board.paint { answer.paint.get(cell) == color }
  require game.rulings.has(ruling)
  claim ruling.world != answer.grid.gluing

  grounds_spare_every_solution(game.puzzle, answer, ruling.region, ruling.grounds())
  spec board = game.board.glued(answer.grid.gluing)
  prove every from: Cell {
    every to: Cell { touches(answer, from, to) == touches(board, from, to) }
  }

  prove every cells: List<Cell> {
    if is_fit(answer, ruling.region, cells) { is_fit(board, ruling.region, cells) }
  }
}

// No color or border that the player draws beside its grounds can give the region a way to finish.
pub proof fn a_certain_ruling_holds_whatever_is_drawn(game: Game, ruling: Ruling) {
  require ruling.basis is :certain(grounds)
    and are_grounds(game.puzzle, ruling.world, ruling.region, grounds)
    and are_on(game.board, grounds)
  claim is_broken(game.board.glued(ruling.world), ruling.region)

  a_fit_stays_a_fit(game.puzzle.start().glued(ruling.world), game.board.glued(ruling.world))
}
