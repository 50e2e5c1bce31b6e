// The puzzle on the table, and all that the player has done with it.
import ./progress
import ./rules/compass { Direction }
import ./rules/daily { PuzzleId, puzzle_for }
import ./rules/forecast { forecast_of }
import ./rules/game { Game, Refusal }
import ./rules/labels { Labels }
import ./rules/lexicon { built_in }
import ./rules/maze { Square }
import ./rules/replay { draft_of, game_from, sketch_from }
import ./rules/route { Route }
import ./rules/setter { Puzzle }
import ./sound

// `streak` counts refusals in a row, so that the same one twice can be told apart.
pub data Refused { direction: Direction, reason: Refusal, streak: Int }

pub var puzzle_id = PuzzleId.daily(progress.today)
pub var puzzle = puzzle_for(@puzzle_id)
pub var game = saved_game(@puzzle_id, @puzzle)

// A route in pencil. It minds the walls but not the spelling, and never counts as a solution.
pub var sketch = saved_sketch(@puzzle_id, @puzzle)
var has_picked_up_pencil = was_sketching(@game, @sketch)

// The last move, if it was refused and the player has done nothing since.
pub var refused: Refused? = none

// A die with a blank face can't roll, so until it's lettered every move is in pencil.
pub live is_sketching = @has_picked_up_pencil or not @game.labels.is_complete()
pub live active_route = if @is_sketching { @sketch } else { @game.route }
pub live is_out = not @is_sketching and @game.is_won()
pub live forecast = forecast_of(built_in, @game.labels, @sketch)

fn saved_game(id: PuzzleId, puzzle: Puzzle) -> Game {
  game_from(progress.entry(id).draft, built_in, puzzle.board())
}

fn saved_sketch(id: PuzzleId, puzzle: Puzzle) -> Route {
  sketch_from(progress.entry(id).draft, puzzle.board())
}

fn was_sketching(game: Game, sketch: Route) -> Bool {
  game.rolls() == 0 and not sketch.steps.is_empty()
}

fn save() {
  draft = draft_of(@game, @sketch)
  progress.keep(@puzzle_id, draft, if @game.is_won() { @game.rolls() } else { none })
}

// A saved route can come back as a win that has no score, if its last word has since joined the
// list.
task score_restored_win {
  restart on @puzzle_id

  if @game.is_won() { save() }
}

pub fn open(id: PuzzleId) {
  if id == @puzzle_id { return }
  interrupt()
  @puzzle_id = id
  @puzzle = puzzle_for(id)
  @game = saved_game(id, @puzzle)
  @sketch = saved_sketch(id, @puzzle)
  @has_picked_up_pencil = was_sketching(@game, @sketch)
}

// Whatever the player does takes over from a die that's following the sketch.
fn interrupt() {
  follow_sketch.stop()
  @refused = none
}

pub fn move(direction: Direction) {
  follow_sketch.stop()
  step(direction)
}

// Moves in a straight line to a square, until a move is refused.
pub fn head_for(target: Square) {
  if not @puzzle.board().maze.has(target) { return }
  while @active_route.end().square.direction_to(target) is some(direction) {
    move(direction)
    if @refused is not none or @is_out { return }
  }
}

fn step(direction: Direction) {
  refusal = Refused { direction, reason: :wall, streak: (@refused?.streak else 0) + 1 }
  @refused = none
  if @is_sketching {
    if @sketch.extend(direction) { @has_picked_up_pencil = true } else { @refused = refusal }
  } else {
    @game.roll(direction) catch reason { @refused = Refused { ..refusal, reason } }
  }

  save()
  sound_move()
}

fn sound_move() {
  if @refused is not none { return sound.refusal() }
  if not @is_sketching { sound.landing(@game.route.end().pose.top) }
  if @is_out { sound.fanfare() }
}

pub fn undo() { rewind(max(0, @active_route.steps.size - 1)) }

pub fn rewind(rolls: Size) {
  interrupt()
  if @is_sketching { @sketch.rewind(rolls) } else { @game.rewind(rolls) }
  save()
}

// The route that's lost is kept in pencil, unless that would rub out a longer sketch.
pub fn relabel(labels: Labels) {
  interrupt()
  if labels != @game.labels and @game.rolls() > @sketch.steps.size { @sketch = @game.route }
  @game.relabel(labels)
  save()
}

pub fn use_pencil(is_wanted: Bool) {
  interrupt()
  @has_picked_up_pencil = is_wanted
}

pub fn sketch_answer() {
  use_pencil(true)
  @sketch = @puzzle.answer.route
  save()
}

// Rolls the real die along the sketch, from where their routes part, until a roll is refused.
pub action follow_sketch() {
  restart if running

  if not @game.labels.is_complete() { return }
  @has_picked_up_pencil = false
  @refused = none
  @game.rewind(@game.route.shared_rolls(@sketch))
  save()
  for next in copy @sketch.steps[@game.rolls()..] {
    await sleep(300ms)
    step(next.direction)
    if @refused is not none or @game.is_won() { return }
  }
}
