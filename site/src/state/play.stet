// The game that's on the table, and the moves that change it.
import extra/undo
import ../rules/board { Region }
import ../rules/game { Game }
import ../rules/gluing { Gluing, Side, worlds }
import ../rules/hint { next_hint }
import ../rules/puzzle { Puzzle }
import ../rules/stroke { Spot, Stroke, Tool, effect_of }
import ../words/guidance
import ../words/hints
import ../words/remarks { Remark }
import ../words/rulings { Trial }
import ./camera
import ./saves

pub var game = saves.kept.resume(saves.kept.current_puzzle())
pub var history = undo.History<Game>.new()
pub var tool = Tool.color
pub var is_pencil_on = false
pub var brush: Region? = none

// The first of two edges that are being glued.
pub var picked_edge: Side? = none

var stroke: Stroke? = none

// The answer to the last thing that the player did, if that needed one.
var reply: Remark? = none

pub live drawing = @game.drawing()
pub live grid = @game.board.grid
pub live gluing = @grid.gluing
pub live sketch = @game.sketch(@gluing)
pub live is_solved = @game.is_solved()
pub live is_stroking = @stroke is not none

live effect = effect_of(@tool, @is_pencil_on)

pub live remark = if @is_solved {
  guidance.solved(@gluing)
} else {
  @reply else guidance.at_rest(@game, @effect)
}

// Nothing is glued, and the page has nothing to say but how to begin.
pub live is_at_opening =
  @gluing.is_unglued() and @reply is none and @tool == :color and not @is_pencil_on

// The worlds that a challenge would be made against.
pub live suspects = worlds.filter(
  world => not @gluing.is_unglued()
    and @gluing.can_become(world)
    and not @game.is_certainly_out(world)
)

// The game as the last whole move left it. It's behind `game` only during a stroke.
fn settled() -> Game { @stroke?.before else @game }

// Makes one step for Undo out of the change, and of any stroke that's under way.
fn make_move(change: fn(edit Game)) {
  before = settled()
  change(edit @game)
  if @game != before { @history.record(before) }
  settle()
  saves.save(@game)
}

// Ends whatever is under way, and changes nothing more.
fn end_move() {
  make_move((edit _) => {})
}

fn settle() {
  @stroke = none
  @picked_edge = none
  @reply = none
}

pub fn open(puzzle: Puzzle) {
  if puzzle != @game.puzzle { load(saves.kept.resume(puzzle)) }
  saves.save(@game)
}

pub fn follow_other_tab() {
  // A new puzzle in another tab takes this one's place in the save, but it shouldn't wipe this
  // board.
  if not saves.kept.has_game(@game.puzzle) { return }
  theirs = saves.kept.resume(@game.puzzle)
  if theirs != settled() { load(theirs) }
}

fn load(loaded: Game) {
  @game = loaded
  @brush = none
  @history.clear()
  settle()
}

pub fn undo_move() {
  end_move()
  @history.undo(edit @game)
  settle()
  saves.save(@game)
}

pub fn redo_move() {
  end_move()
  @history.redo(edit @game)
  settle()
  saves.save(@game)
}

pub fn start_over() {
  fresh = Game(@game.puzzle)
  make_move((edit it) => { it = fresh })
}

pub fn glue(chosen: Gluing) { make_move((edit it) => it.glue(chosen)) }

pub fn pick_edge(side: Side) {
  if not @gluing.is_unglued() {
    // One seam is glued already, so this edge has only one partner left.
    glue(@gluing.with_seam(side, :plain))
  } else if @picked_edge is some(first) {
    if first == side { end_move() } else { glue(@gluing.joining(first, side)) }
  } else {
    @picked_edge = side
    @reply = Remark { text: "Now press the edge that the {side.name} one meets." }
  }
}

pub fn challenge(region: Region) {
  named = copy @suspects
  if named.is_empty() { return }
  before = copy @game
  var trials = List<Trial>()
  make_move((edit it) => {
    for world in named {
      trials.push(Trial { world, outcome: it.challenge(world, region) })
    }
  })

  @reply = rulings.challenged(before, @game, region, trials)
}

pub fn take_hint() {
  step = next_hint(@game) else return
  make_move((edit it) => step.apply(edit it))
  @reply = hints.explain(step, @game)
}

pub fn pick_tool(chosen: Tool) {
  @tool = chosen
  @reply = none
}

pub fn toggle_pencil() {
  @is_pencil_on = not @is_pencil_on
  @reply = none
}

pub fn ink_sketch() { make_move((edit it) => it.ink_sketch(it.board.grid.gluing)) }

pub fn clear_sketch() {
  make_move((edit it) => it.clear_sketch(it.board.grid.gluing))
}

pub fn begin_stroke(at: Spot) {
  if @is_solved or @is_stroking { return }
  if @effect.is_pencil and not @gluing.is_world() {
    @reply = guidance.nowhere_to_sketch()
    return
  }

  @reply = none
  begun = Stroke.begin(edit @game, @effect, @brush, camera.viewport, at)
  @brush = begun.brush
  @stroke = begun
  if @is_solved { end_move() }
}

pub fn continue_stroke(to: Spot) {
  var moved = @stroke else return
  moved.move_to(edit @game, to)
  @stroke = moved
  if @is_solved { end_move() }
}

pub fn finish_stroke() {
  finished = @stroke else return
  finished.finish(edit @game)
  lapsed = @game.worlds_left().size - finished.before.worlds_left().size
  end_move()
  if lapsed > 0 {
    @reply = rulings.lapsed(lapsed)
  } else if finished.has_run_dry(@game) {
    @reply = guidance.dry_brush(@game.board, @brush, finished.effect.is_pencil)
  }
}

pub fn cancel_stroke() {
  @game = settled()
  settle()
}
