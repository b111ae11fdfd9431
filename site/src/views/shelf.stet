import ../rules/generate { Difficulty, Draft }
import ../rules/levels { level_of, levels }
import ../rules/puzzle { Puzzle }
import ../state/play
import ../state/saves
import ./popup { Popup }
import ./share { Share }

// The name of the puzzle that's open, and its lesson if it has one.
pub view Heading() {
  <div class="heading">
    if level_of(play.game.puzzle) is some(index) {
      <h2>"{index + 1}. {levels[index].title}"</h2>
      if not play.is_solved and levels[index].lesson is some(lesson) {
        <p class="lesson" class.opening={play.is_at_opening}>{lesson}</p>
      }
    } else {
      <h2>"Uncharted"</h2>
    }
  </div>
}

pub view Shelf(on.close) {
  fn choose(puzzle: Puzzle) {
    play.open(puzzle)
    on.close()
  }

  <Popup title="Puzzles" on.close={on.close()}>
    <Share/>
    <div class="tiles">
      for index, level in levels key index {
        <Tile
          title="{index + 1}. {level.title}"
          puzzle={level.puzzle}
          on.choose={choose(level.puzzle)}
        />
      }
    </div>
    <Uncharted on.choose={choose(value)}/>
  </Popup>
}

view Uncharted(on.choose: Puzzle) {
  var wanted: Difficulty? = none
  var is_making = false

  // This is a task so that closing the dialog stops it.
  task make {
    restart on @wanted

    difficulty = @wanted else return
    @is_making = false
    added =
      await saves.ask_before_adding("A new puzzle", given_up => make_and_add(difficulty, given_up))
    if added is some(puzzle) { on.choose(puzzle) } else { @wanted = none }
  }

  fn make_and_add(difficulty: Difficulty, given_up: [Text]) -> Puzzle? {
    @is_making = true
    _ = await Window.next_frame()
    var draft = Draft(difficulty, Random.below(1_000_000_000))
    while draft.thin() { await sleep(1ms) }
    @is_making = false
    if saves.add_uncharted(draft.puzzle, given_up) { draft.puzzle } else { none }
  }

  <hgroup>
    <h3>"Uncharted"</h3>
    <p role="status">
      if @is_making {
        "Making a world…"
      } else {
        "Make a new puzzle. It will have one answer, and need no guessing."
      }
    </p>
  </hgroup>
  <div class="tiles">
    for difficulty in Difficulty.all {
      <button
        class="plain tile"
        aria-label="New {difficulty.name} puzzle"
        on.click={@wanted = difficulty}
      >
        <b>{difficulty.title}</b>
        <small>"{difficulty.width} × {difficulty.width}"</small>
      </button>
    }
    for index, puzzle in saves.kept.uncharted() key index {
      <Tile
        title={if index == 0 { "Your last one" } else { "An earlier one" }}
        puzzle={puzzle}
        on.choose={on.choose(puzzle)}
      />
    }
  </div>
}

view Tile(title: Str, puzzle: Puzzle, on.choose) {
  is_solved = saves.kept.has_solved(puzzle)

  <button
    class="plain tile"
    class.solved={is_solved}
    aria-label={if is_solved { "{title}, solved" } else { title }}
    aria-current={puzzle == play.game.puzzle}
    on.click={on.choose()}
  >
    <b>{title}</b>
    <small>
      if is_solved {
        "✓ {puzzle.world().shape().title}"
      } else {
        "{puzzle.width()} × {puzzle.width()}"
      }
    </small>
  </button>
}
