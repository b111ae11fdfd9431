// A message beside the board, and the cells that it points to.
import ../rules/board { Board, Color, Painted, Region }
import ../rules/grid { Cell }

// The cells that a remark is about, and those of them that get a dot of the color.
pub data Spotlight { color: Color, cells: List<Cell>, dots: List<Cell> }

pub data Remark {
  text: Text,
  spotlight: Spotlight? = none,
  ringed: List<Cell> = [],
  // The cells that a certain ruling rests on, which may have been drawn over since.
  grounds: List<Painted> = [],
}

// A remark that lights up a region, and any other cells that it might take.
pub fn about(board: Board, region: Region, text: Str, others: [Cell] = []) -> Remark {
  cells = board.cells_of(region.color) + others
  dots = others.filter(cell => not board.paint.has(cell))
  Remark { text, spotlight: Spotlight { color: region.color, cells, dots } }
}
