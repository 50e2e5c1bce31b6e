// All of a player's work on one board: the game, a sketch in pencil, and which of them is in hand.
import ./challenge { Mode, NotInTray, Tray }
import ./compass { Direction }
import ./die { Face }
import ./game { Game, Refusal, may_follow }
import ./journal { Draft }
import ./labels { Labels }
import ./lettering { Placing, has_foreign_letter, is_lettered, is_placed, lettered }
import ./replay { game_from, sketch_from }
import ./route { Route, same_directions_same_steps }
import ./setter { Puzzle }

// What was on the desk at some moment.
data Work { game: Game, sketch: Route, has_picked_up_pencil: Bool }

// The sketch minds the walls but not the spelling, and never counts as a solution. `lost` is the
// work that was last thrown away. Only a Challenge has a tray.
pub type Desk {
  pub readonly tray: Tray?,
  pub readonly game: Game,
  pub readonly sketch: Route,
  has_picked_up_pencil: Bool,
  lost: Work? = none,
}
  claim identical(@sketch.board, @game.route.board)
  claim if @lost is some(work) {
    identical(work.game.route.board, @sketch.board) and identical(work.sketch.board, @sketch.board)
  }
  // A Challenge die has only the tray's letters, each on one face at most, however they got there.
  claim if @tray is some(tray) {
    tray.allows(@game.labels) and if @lost is some(work) { tray.allows(work.game.labels) }
  }
  claim every method { identical(@tray, (old self).tray) }
  // No slip costs more than a step, unless all the work as it stood can be brought back.
  claim every method {
    @has_set_aside(old self)
      or (identical(@lost, (old self).lost)
        and is_at_most_a_step_back((old self).game.route, @game.route)
        and is_at_most_a_step_back((old self).sketch, @sketch))
  }

spec fn Desk.has_set_aside(self, before: Desk) -> Bool {
  @lost is some(work) and before.holds(work)
}

// Work is set aside just when it's thrown away, so that a harmless deed can't push out a loss.
spec fn Desk.has_set_aside_just_if(self, is_loss: Bool, before: Desk) -> Bool {
  if is_loss { @has_set_aside(before) } else { identical(@lost, before.lost) }
}

spec fn Desk.holds(self, work: Work) -> Bool {
  identical(@game, work.game)
    and identical(@sketch, work.sketch)
    and @has_picked_up_pencil == work.has_picked_up_pencil
}

spec fn is_at_most_a_step_back(before: Route, after: Route) -> Bool {
  every i in 0..before.steps.size - 1 {
    i < after.steps.size and after.steps[i].direction == before.steps[i].direction
  }
}

// Someone who had only sketched gets the pencil back.
pub fn Desk.restored(draft: Draft, puzzle: Puzzle, mode: Mode) -> Desk {
  claim identical(result.tray, if mode == :challenge { some(puzzle.tray()) } else { none })
  claim identical(result.game.route.board, puzzle.board())
  claim identical(result.game.lexicon, puzzle.answer.lexicon)

  tray = if mode == :challenge { some(puzzle.tray()) } else { none }
  var game = game_from(draft, puzzle.answer.lexicon, puzzle.board())

  // The page throws such a draft out as it's read, unless its seal was forged.
  if tray is some(given) and not given.allows(game.labels) { game.relabel(Labels.blank()) }
  sketch = sketch_from(draft, puzzle.board())
  has_picked_up_pencil = game.rolls() == 0 and not sketch.steps.is_empty()
  Desk { tray, game, sketch, has_picked_up_pencil }
}

// A die with a blank face can't roll, so until it's lettered every move is in pencil.
pub fn Desk.is_sketching(self) -> Bool { @has_picked_up_pencil or not @game.labels.is_complete() }

pub fn Desk.in_hand(self) -> read Route {
  if @is_sketching() { @sketch } else { @game.route }
}

pub fn Desk.use_pencil(edit self, is_wanted: Bool) {
  claim identical(self, Desk { ..old self, has_picked_up_pencil: is_wanted })

  @has_picked_up_pencil = is_wanted
}

fn Desk.work(self) -> Work {
  Work { game: @game, sketch: @sketch, has_picked_up_pencil: @has_picked_up_pencil }
}

pub fn Desk.can_bring_back(self) -> Bool { @lost is not none }

// Trades what's on the desk for the work that was lost, so that a second call undoes the first.
pub fn Desk.bring_back(edit self) {
  spec before = old self
  claim match before.lost {
    some(work) => @holds(work) and @has_set_aside(before)
    none => identical(self, before)
  }

  Work { game, sketch, has_picked_up_pencil } = @lost else return
  self = Desk { tray: @tray, game, sketch, has_picked_up_pencil, lost: @work() }
}

// Whichever of the game and the sketch isn't in hand has been left alone.
spec fn Desk.has_kept_the_other(self, before: Desk) -> Bool {
  if before.is_sketching() {
    identical(@game, before.game)
  } else {
    identical(@sketch, before.sketch)
  }
}

pub fn Desk.move(edit self, direction: Direction) fails Refusal {
  spec before = old self
  claim @has_kept_the_other(before) and identical(@lost, before.lost)
  claim succeeds
    == if before.is_sketching() {
      before.sketch.peek(direction) is not none
    } else {
      before.game.allows(direction)
    }

  claim if fails {
    identical(self, before)
  } else {
    @in_hand().directions() == before.in_hand().directions() + [direction]
  }

  if not @is_sketching() { return @game.roll(direction) }
  if not @sketch.extend(direction) { fail Refusal.wall }
  @has_picked_up_pencil = true
}

pub fn Desk.undo(edit self) {
  spec before = old self
  claim @has_kept_the_other(before) and @game.labels == before.game.labels
  claim @in_hand().steps == before.in_hand().steps[..max(0, before.in_hand().steps.size - 1)]
  claim identical(@lost, before.lost)

  rolls = max(0, @in_hand().steps.size - 1)
  if @is_sketching() { @sketch.rewind(rolls) } else { @game.rewind(rolls) }
}

pub fn Desk.restart(edit self) {
  spec before = old self
  claim @has_kept_the_other(before) and @game.labels == before.game.labels
  claim @in_hand().steps.is_empty()
  claim @has_set_aside_just_if(not before.in_hand().steps.is_empty(), before)

  if not @in_hand().steps.is_empty() { @lost = @work() }
  if @is_sketching() { @sketch.rewind(0) } else { @game.rewind(0) }
}

// The route that's lost is kept in pencil, unless the sketch has more right to be there.
fn Desk.relabel(edit self, labels: Labels) {
  proved require if @tray is some(tray) { tray.allows(labels) }
  spec before = old self
  spec is_changed = labels != before.game.labels
  claim @game.labels == labels
  claim if is_changed { @game.rolls() == 0 } else { identical(self, before) }
  claim @has_set_aside_just_if(is_changed and before.game.rolls() > 0, before)

  // Nobody loses the tiles that they're looking at, or a way out that they've planned.
  spec is_valued =
    not before.sketch.steps.is_empty() and (before.is_sketching() or before.sketch.is_at_exit())
  claim if is_valued { identical(@sketch, before.sketch) }

  // Any other sketch gives way just to a longer route.
  claim if is_changed and not is_valued {
    is_longer = before.game.rolls() > before.sketch.steps.size
    identical(@sketch, if is_longer { before.game.route } else { before.sketch })
  }

  if labels == @game.labels { return }
  if @game.rolls() > 0 { @lost = @work() }
  is_spare = @sketch.steps.is_empty() or not (@is_sketching() or @sketch.is_at_exit())
  if is_spare and @game.rolls() > @sketch.steps.size { @sketch = @game.route }
  @game.relabel(labels)
}

// Unlike a changed letter, this is a loss even before the die has rolled.
pub fn Desk.wipe(edit self) {
  spec before = old self
  claim @game.labels == Labels.blank()
  claim @has_set_aside_just_if(before.game.labels != Labels.blank(), before)

  if @game.labels != Labels.blank() { @lost = @work() }
  @relabel(Labels.blank())
}

// However many faces changed, that's one loss at most, and none if the die ends up as it was.
spec fn Desk.has_written(self, placings: [Placing], before: Desk) -> Bool {
  (was, now, trades) = (before.game.labels, @game.labels, before.tray is not none)
  is_lettered(was, placings, now, trades)
    and (if placings is [only] { is_placed(was, only, now, trades) })
    and @has_set_aside_just_if(now != was and before.game.rolls() > 0, before)
    and if now == was { identical(@game, before.game) } else { @game.rolls() == 0 }
}

// Letters the die, by typing, pasting or placing from the tray. `is_on_sketch` says that this is
// done on the sketch's tiles, which may be on show only because a face is blank.
pub fn Desk.write(edit self, placings: [Placing], is_on_sketch: Bool = false) fails NotInTray {
  spec before = old self
  claim fails == has_foreign_letter(placings, before.tray)
  claim if fails { identical(self, before) } else { @has_written(placings, before) }

  // Writing the letter that a face already has changes nothing.
  claim if not is_on_sketch
      and placings is [only]
      and before.game.labels.on(only.face) == only.letter {
    identical(self, before)
  }

  // The tiles stay in front of whoever is writing on them, and none is added.
  claim if is_on_sketch and before.is_sketching() and not before.sketch.steps.is_empty() {
    @is_sketching() and identical(@sketch, before.sketch)
  }

  @relabel(lettered(@game.labels, placings, @tray))
  if is_on_sketch { @has_picked_up_pencil = true }
}

// If typing or pasting costs the player a roll, one "Bring back" returns all that they had.
pub fn writing_can_be_taken_back(
  desk: Desk,
  placings: [Placing],
  is_on_sketch: Bool,
) -> ProofOnly<Bool> {
  claim result

  var after = copy desk
  after.write(placings, is_on_sketch: is_on_sketch) catch _ {
    return proof_only(identical(after, desk))
  }

  if after.game.rolls() == desk.game.rolls() { return proof_only(true) }
  after.bring_back()
  proof_only(after.holds(desk.work()))
}

pub fn Desk.sketch_along(edit self, directions: [Direction]) {
  spec before = old self
  spec had_sketch = not before.sketch.steps.is_empty()
  claim @has_set_aside_just_if(had_sketch and @sketch.steps != before.sketch.steps, before)

  sketch = Route.along(@sketch.board, directions)
  if not @sketch.steps.is_empty() and sketch.steps != @sketch.steps { @lost = @work() }
  @sketch = sketch
  @has_picked_up_pencil = true
}

// Puts the pencil down, and takes the die back to where its route parts from the sketch.
pub fn Desk.return_to_sketch(edit self) {
  claim @has_set_aside_just_if(@game.rolls() < (old @game).rolls(), old self)

  shared = @game.route.shared_rolls(@sketch)
  if shared < @game.rolls() { @lost = @work() }
  @has_picked_up_pencil = false
  @game.rewind(shared)
}

// Someone who starts from a blank die, and makes only moves that a player can, gets out in par.
pub fn a_challenge_can_be_won(puzzle: Puzzle) -> ProofOnly<Bool> {
  claim result

  answer = puzzle.answer
  var desk = Desk.restored(Draft {}, puzzle, :challenge)
  for face in Face.all {
    desk.write([Placing { face, letter: answer.labels.on(face) }]) catch _ {
      return proof_only(false)
    }
  }

  var game = copy desk.game
  game.roll_along(answer.route.directions())
  proof same_directions_same_steps(game.route, answer.route, game.route.steps.size)
  prove game.route.steps.size == answer.route.steps.size by {
    if game.route.steps.size < answer.route.steps.size { may_follow(game, answer) }
  }

  prove game.labels == answer.labels
  prove game.route.steps == answer.route.steps
  prove game.record == answer.record
  prove identical(game.lexicon, answer.lexicon)
  prove game.route.end().square == answer.route.end().square
  proof_only(game.is_won() and game.rolls() == puzzle.par())
}
