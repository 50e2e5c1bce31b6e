// The puzzle on the table, and all that the player has done with it.
import locale
import time
import ./rules/compass { Direction }
import ./rules/daily { puzzle_for }
import ./rules/forecast { forecast_of }
import ./rules/game { Game, Refusal }
import ./rules/labels { Labels }
import ./rules/lexicon { built_in }
import ./rules/maze { Square }
import ./rules/route { Route }

// `streak` counts refusals in a row, so that the same one twice can be told apart.
pub data Refused { direction: Direction, reason: Refusal, streak: Int }

pub var puzzle = puzzle_for(:daily(locale.local_date(Clock.now()) else time.date(Clock.now())))
pub var game = Game(built_in, @puzzle.board(), Labels.blank())

// A route in pencil. It minds the walls but not the spelling, and never counts as a solution.
pub var sketch = Route(@puzzle.board())
var has_picked_up_pencil = false

// The last move, if it was refused and the player has done nothing since.
pub var refused: Refused? = none

// A die with a blank face can't roll, so until it's lettered every move is in pencil.
pub live is_sketching = @has_picked_up_pencil or not @game.labels.is_complete()
pub live active_route = if @is_sketching { @sketch } else { @game.route }
pub live forecast = forecast_of(built_in, @game.labels, @sketch)

// Whatever the player does takes over from a die that's following the sketch.
fn interrupt() {
  follow_sketch.stop()
  @refused = none
}

pub fn move(direction: Direction) {
  follow_sketch.stop()
  step(direction)
}

// Moves in a straight line to a square, until a move is refused.
pub fn head_for(target: Square) {
  if not @puzzle.board().maze.has(target) { return }
  while @active_route.end().square.direction_to(target) is some(direction) {
    move(direction)
    if @refused is not none or (@game.is_won() and not @is_sketching) { return }
  }
}

fn step(direction: Direction) {
  refusal = Refused { direction, reason: :wall, streak: (@refused?.streak else 0) + 1 }
  @refused = none
  if @is_sketching {
    if @sketch.extend(direction) { @has_picked_up_pencil = true } else { @refused = refusal }
  } else {
    @game.roll(direction) catch reason { @refused = Refused { ..refusal, reason } }
  }
}

pub fn undo() { rewind(max(0, @active_route.steps.size - 1)) }

pub fn rewind(rolls: Size) {
  interrupt()
  if @is_sketching { @sketch.rewind(rolls) } else { @game.rewind(rolls) }
}

// The route that's lost is kept in pencil, unless that would rub out a longer sketch.
pub fn relabel(labels: Labels) {
  interrupt()
  if labels != @game.labels and @game.rolls() > @sketch.steps.size { @sketch = @game.route }
  @game.relabel(labels)
}

pub fn use_pencil(is_wanted: Bool) {
  interrupt()
  @has_picked_up_pencil = is_wanted
}

// Rolls the real die along the sketch, from where their routes part, until a roll is refused.
pub action follow_sketch() {
  restart if running

  if not @game.labels.is_complete() { return }
  @has_picked_up_pencil = false
  @refused = none
  @game.rewind(@game.route.shared_rolls(@sketch))
  for next in copy @sketch.steps[@game.rolls()..] {
    await sleep(300ms)
    step(next.direction)
    if @refused is not none or @game.is_won() { return }
  }
}
