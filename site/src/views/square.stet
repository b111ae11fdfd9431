import ../picture/paths { unit }
import ../rules/board { Painted, Region }
import ../rules/grid { Cell }
import ../state/cursor
import ../state/play
import ../words/remarks { Spotlight }

// The board itself, with its middle at the origin.
pub view Square() {
  live board = play.drawing
  live length = @board.grid.width * unit

  <g id="square" transform="translate({-@length / 2} {-@length / 2})">
    <rect class="paper" width={@length} height={@length}/>
    for region in play.game.puzzle.regions {
      <path class="land {region.color.name}" d={paths.squares(@board.cells_of(region.color))}/>
      <path
        class="marks {region.color.name}"
        d={paths.hatching(play.sketch.cells_of(region.color))}
      />
    }
    <path class="grid-lines" d={paths.lines(paths.grid_lines(@board.grid))}/>
    <path class="borders" d={paths.lines(paths.borders(@board))}/>
    for cell, color in play.game.puzzle.clues {
      region = play.game.puzzle.region(color) else continue
      <Clue cell={cell} region={region}/>
    }
    if play.remark.spotlight is some(spotlight) { <Lit spotlight={spotlight}/> }
    for ground in play.remark.grounds key ground.cell { <Ground ground={ground}/> }
    for cell in play.remark.ringed key cell { <Ring cell={cell}/> }
    if cursor.cell is some(cell) { <path class="cursor" d={paths.squares([cell])}/> }
  </g>
  <g transform="translate({-@length / 2} {-@length / 2})">
    for mark in play.sketch.painted() key mark.cell { <MarkLetter mark={mark}/> }
  </g>
}

view Clue(cell: Cell, region: Region) {
  <g class="clue {region.color.name}" transform="translate({cell.column * unit} {cell.row * unit})">
    <circle cx="50" cy="50" r="29"/>
    <text class="size" x="50" y="65">"{region.size}"</text>
    <text class="letter" x="17" y="26">{region.color.letter}</text>
  </g>
}

// No border shows between two marks, so each has a letter. The ghosts go without, since the browser
// copies them all again whenever an element of #square comes or goes, and that slows a stroke.
view MarkLetter(mark: Painted) {
  <text class="mark-letter" x={mark.cell.column * unit + 19} y={mark.cell.row * unit + 30}>
    {mark.color.letter.lower_ascii()}
  </text>
}

view Lit(spotlight: Spotlight) {
  others = play.grid.cells().filter(cell => not spotlight.cells.has(cell))

  <path class="veil" d={paths.squares(others)}/>
  <path class="dots {spotlight.color.name}" d={paths.dots(spotlight.dots)}/>
}

// It has its own color and letter, since the cell may have another by now.
view Ground(ground: Painted) {
  Painted { cell, color } = ground

  <g class="ground {color.name}">
    <path d={paths.diamond(cell)}/>
    <text x={cell.column * unit + 50} y={cell.row * unit + 62}>{color.letter}</text>
  </g>
}

// The ring on a clue or a mark is round, so that it doesn't hide the letter in the corner.
view Ring(cell: Cell) {
  if play.game.puzzle.clues.has(cell) or play.sketch.marks.has(cell) {
    <path class="ring round" d={paths.dots([cell])}/>
  } else {
    <path class="ring" d={paths.squares([cell])}/>
  }
}
