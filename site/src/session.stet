// The puzzle on the table, and all that the player has done with it.
import ./calendar
import ./rules/challenge { Mode, NotInTray }
import ./rules/compass { Direction }
import ./rules/daily { PuzzleId, puzzle_for }
import ./rules/desk { Desk }
import ./rules/forecast { forecast_of }
import ./rules/game { Refusal }
import ./rules/labels { Letter }
import ./rules/lettering { Placing }
import ./rules/lexicon { built_in }
import ./rules/maze { Square }
import ./rules/replay { draft_of }
import ./saving/progress
import ./saving/saved_mode
import ./sound

// `streak` counts refusals in a row, so that the same one twice can be told apart.
pub data RefusedMove { direction: Direction, reason: Refusal, streak: Int }

pub type Refused = move(RefusedMove) | letter(NotInTray)

pub var puzzle_id = PuzzleId.daily(calendar.today)
pub var puzzle = puzzle_for(@puzzle_id)
pub var mode = saved_mode.opening_mode()
var desk = Desk.restored(progress.draft(@puzzle_id, @mode), @puzzle, @mode)

// The journal's draft for this puzzle and mode, as it is now and as this tab last read or wrote it.
live saved_draft = progress.draft(@puzzle_id, @mode)
var seen = progress.draft(@puzzle_id, @mode)

// The last move or letter, if it was refused and the player has done nothing since.
pub var refused: Refused? = none
pub live refused_move = if @refused is some(:move(refused)) { some(refused) } else { none }

// The tray's letter that's waiting to be put on a face.
pub var picked: Letter? = none

// How many rolls have got a die out since the page loaded.
pub var wins = 0

pub live tray = @desk.tray
pub live game = @desk.game
pub live sketch = @desk.sketch
pub live is_sketching = @desk.is_sketching()
pub live active_route = @desk.in_hand()
pub live can_bring_back = @desk.can_bring_back()
pub live is_out = not @is_sketching and @game.is_won()
pub live forecast = forecast_of(built_in, @game.labels, @sketch)

fn save() {
  draft = draft_of(@game, @sketch)
  progress.save_work(
    @puzzle_id,
    @mode,
    @seen,
    draft,
    if @game.is_won() { @game.rolls() } else { none },
  )
  @seen = draft
}

fn restore() {
  interrupt()
  @desk = Desk.restored(@saved_draft, @puzzle, @mode)
  @seen = @saved_draft
}

// Takes up whatever another tab has done with this puzzle.
task follow_journal {
  restart on @puzzle_id, @mode, @saved_draft

  if @saved_draft != @seen { restore() }

  // A saved route can come back as a win that has no score, if its last word has since joined the
  // list.
  if @game.is_won() { save() }
}

pub fn open(id: PuzzleId) {
  if id == @puzzle_id { return }
  @puzzle_id = id
  @puzzle = puzzle_for(id)
  @picked = none
  restore()
}

pub fn choose(mode: Mode) {
  saved_mode.save_for_new_tabs(mode)
  if mode == @mode { return }
  @mode = mode
  @picked = none
  restore()
}

// Even a tab in which nobody has chosen keeps its mode over a reload, whatever another has chosen.
task save_mode {
  restart on @mode

  saved_mode.save_for_this_tab(@mode)
}

// Whatever the player does takes over from a die that's following the sketch.
fn interrupt() {
  follow_sketch.stop()
  @refused = none
}

pub fn move(direction: Direction) {
  follow_sketch.stop()
  step(direction)
}

// Moves in a straight line to a square, until a move is refused.
pub fn head_for(target: Square) {
  if not @puzzle.board().maze.has(target) { return }
  while @active_route.end().square.direction_to(target) is some(direction) {
    move(direction)
    if @refused is not none or @is_out { return }
  }
}

fn step(direction: Direction) {
  streak = (@refused_move?.streak else 0) + 1
  @refused = none
  @desk.move(direction) catch reason { @refused = :move(RefusedMove { direction, reason, streak }) }
  if @refused is none and @is_out { @wins += 1 }
  save()
  sound_move()
}

fn sound_move() {
  if @refused is not none { return sound.refusal() }
  if not @is_sketching { sound.landing(@game.route.end().pose.top) }
  if @is_out { sound.fanfare() }
}

pub fn undo() {
  interrupt()
  @desk.undo()
  save()
}

pub fn restart() {
  interrupt()
  @desk.restart()
  save()
}

pub fn wipe() {
  interrupt()
  @desk.wipe()
  save()
}

pub fn bring_back() {
  interrupt()
  @desk.bring_back()
  save()
}

pub fn pick(letter: Letter) {
  interrupt()
  @picked = if @picked == letter { none } else { letter }
}

// Returns whether the placings were made. If there are none, nothing is even interrupted.
pub fn write(placings: [Placing], is_on_sketch: Bool = false) -> ignorable Bool {
  if placings.is_empty() { return false }
  interrupt()
  @desk.write(placings, is_on_sketch: is_on_sketch) catch refusal {
    @refused = :letter(refusal)
    return false
  }

  @picked = none
  save()
  true
}

pub fn use_pencil(is_wanted: Bool) {
  interrupt()
  @desk.use_pencil(is_wanted)
}

pub fn sketch_answer() {
  interrupt()
  @desk.sketch_along(@puzzle.answer.route.directions())
  save()
}

// Rolls the real die along the sketch, from where their routes part, until it's out or a roll is
// refused.
pub action follow_sketch() {
  restart if running

  if not @game.labels.is_complete() { return }
  @refused = none
  @desk.return_to_sketch()
  save()
  for next in copy @sketch.steps[@game.rolls()..] {
    if @refused is not none or @game.is_won() { return }
    await sleep(300ms)
    step(next.direction)
  }
}
