import icons { Icon }
import widgets/dialog
import ../rules/levels { level_of, levels }
import ../rules/puzzle { Puzzle }
import ../state/play
import ../state/saves

// The name of the puzzle that's open, and its lesson if it has one.
pub view Heading() {
  <div class="heading">
    if level_of(play.game.puzzle) is some(index) {
      <h2>"{index + 1}. {levels[index].title}"</h2>
      if levels[index].lesson is some(lesson) { <p>{lesson}</p> }
    } else {
      <h2>"Uncharted"</h2>
    }
  </div>
}

pub view Shelf(on.close) {
  fn choose(puzzle: Puzzle) {
    play.open(puzzle)
    on.close()
  }

  <dialog.Dialog aria-label="Puzzles" on.close={on.close()}>
    <header>
      <h2>"Puzzles"</h2>
      <button class="ghost icon" aria-label="Close" on.click={on.close()}>
        <Icon name={icons.x}/>
      </button>
    </header>
    <div class="tiles">
      for index, level in levels key index {
        <Tile
          title="{index + 1}. {level.title}"
          puzzle={level.puzzle}
          on.choose={choose(level.puzzle)}
        />
      }
    </div>
  </dialog.Dialog>
}

view Tile(title: Str, puzzle: Puzzle, on.choose) {
  is_solved = saves.kept.has_solved(puzzle)

  <button
    class="plain tile"
    class.solved={is_solved}
    aria-label={if is_solved { "{title}, solved" } else { title }}
    aria-current={puzzle == play.game.puzzle}
    on.click={on.choose()}
  >
    <b>{title}</b>
    <small>
      if is_solved {
        "✓ {puzzle.world().shape().title}"
      } else {
        "{puzzle.width()} × {puzzle.width()}"
      }
    </small>
  </button>
}
