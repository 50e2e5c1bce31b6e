// One attempt at a board: a lettered die, the route that it has rolled, and what that spelled.
import ./board { Board }
import ./compass { Direction }
import ./labels { Labels, Letter }
import ./lexicon { Lexicon }
import ./reading { can_be_read, divides, is_readable, is_whole }
import ./route { Route }

pub type Refusal = blank_face | finished | wall | unreadable(Letter)

pub type Game {
  pub readonly lexicon: Frozen<Lexicon>,
  pub readonly labels: Labels,
  pub readonly route: Route,
  pub readonly record: List<u8> = [],
}
  // The record is exactly what came up on this die, so no letter outlives a relabeling.
  claim @record.size == @route.steps.size
  claim every i, step in @route.steps { @labels.on(step.place.pose.top) == some(@record[i]) }
  // It could be read after every roll.
  claim every rolls in 0..=@record.size { can_be_read(@lexicon, @record[..rolls]) }
  // No roll was made with a blank face, or after the die was out.
  claim @record.is_empty() or @labels.is_complete()
  claim every rolls in 0..@record.size {
    @route.place_after(rolls).square != @route.board.exit or not divides(@lexicon, @record[..rolls])
  }
  // Nothing that a player does changes the board or the list of words.
  claim every method {
    identical(@route.board, (old self).route.board) and identical(@lexicon, (old self).lexicon)
  }

pub fn Game.new(lexicon: Frozen<Lexicon>, take board: Board, labels: Labels) -> Game {
  claim identical(result.lexicon, lexicon) and identical(result.route.board, board)
  claim result.labels == labels and result.route.steps.is_empty()

  Game { lexicon, labels, route: Route(board) }
}

pub fn Game.rolls(self) -> Size {
  claim result == @route.steps.size

  @record.size
}

pub fn Game.is_won(self) -> Bool {
  claim result == (@route.end().square == @route.board.exit and divides(@lexicon, @record))

  @route.is_at_exit() and is_whole(@lexicon, @record)
}

// The letter that a roll would bring up, or why that roll isn't allowed.
pub fn Game.try_roll(self, direction: Direction) -> Letter fails Refusal {
  claim succeeds == @allows(direction)
  claim if succeeds {
    @route.peek(direction) is some(to) and @labels.on(to.pose.top) == result
  }

  if not @labels.is_complete() { fail Refusal.blank_face }
  if @is_won() { fail Refusal.finished }
  place = @route.peek(direction) else fail Refusal.wall
  letter = @labels.on(place.pose.top) else fail Refusal.blank_face
  if not is_readable(@lexicon, @record + [letter]) { fail Refusal.unreadable(letter) }
  letter
}

spec fn Game.keeps_record_readable(self, direction: Direction) -> Bool {
  letter = @labels.on(@route.end().pose.rolled(direction).top) else return false

  // No list can be longer than this, so the limit is only for the prover.
  @record.size < Size.max_items() and can_be_read(@lexicon, @record + [letter])
}

// Rule 2 of the README.
pub spec fn Game.allows(self, direction: Direction) -> Bool {
  @labels.is_complete()
    and not (@route.end().square == @route.board.exit and divides(@lexicon, @record))
    and @route.board.maze.is_open(@route.end().square, direction)
    and @keeps_record_readable(direction)
}

pub fn Game.roll(edit self, direction: Direction) fails Refusal {
  spec before = old self
  claim succeeds == before.allows(direction)
  claim if fails { identical(self, before) }
  claim if succeeds {
    @route.directions() == before.route.directions() + [direction]
  }

  // The disc beside the die shows the face that `peek` finds, so that has to be where a roll lands.
  claim if succeeds {
    before.route.peek(direction) == some(@route.end())
      and @record[..before.record.size] == before.record
  }

  claim identical(@labels, before.labels) and identical(@route.board, before.route.board)

  letter = @try_roll(direction)
  _ = @route.extend(direction)
  @record.push(letter)
}

// Takes back every roll after the first `rolls`.
pub fn Game.rewind(edit self, rolls: Size) {
  spec kept = min(rolls, old @record.size)
  claim @route.steps == (old @route.steps)[..kept] and @record == (old @record)[..kept]
  claim @labels == old @labels

  @route.rewind(rolls)
  @record.truncate(rolls)
}

// Undoing a roll leaves no trace of it, or of its spin.
pub fn undo_takes_back_a_roll(game: Game, direction: Direction) -> ProofOnly<Bool> {
  claim result

  var undone = copy game
  undone.roll(direction) catch _ { return proof_only(true) }
  undone.rewind(undone.rolls() - 1)
  proof_only(identical(undone, game))
}

pub fn Game.relabel(edit self, labels: Labels) {
  claim @labels == labels
  claim if labels == old @labels { identical(self, old self) } else { @route.steps.is_empty() }

  if labels == @labels { return }
  @rewind(0)
  @labels = labels
}

// Rolls along `directions` as far as the rules allow.
pub fn Game.roll_along(edit self, directions: [Direction]) {
  spec start = old @route.steps.size
  claim start <= @route.steps.size <= start + directions.size
  claim @route.steps[..start] == old @route.steps
  claim every i in start..@route.steps.size { @route.steps[i].direction == directions[i - start] }
  claim if directions.get(@route.steps.size - start) is some(next) { not @allows(next) }
  claim @labels == old @labels

  for direction in directions {
    @roll(direction) catch _ { break }
  }
}

// A game that has gone only part of the way of another may always make that one's next roll.
pub proof fn may_follow(behind: Game, ahead: Game) {
  require identical(behind.lexicon, ahead.lexicon) and behind.labels == ahead.labels
  require identical(behind.route.board, ahead.route.board)
  require behind.route.steps.size < ahead.route.steps.size
  require every i, step in behind.route.steps { step == ahead.route.steps[i] }
  claim behind.allows(ahead.route.steps[behind.route.steps.size].direction)

  rolls = behind.route.steps.size
  prove behind.record == ahead.record[..rolls]
  prove behind.record + [ahead.record[rolls]] == ahead.record[..rolls + 1]
}

pub fn Game.can_roll(self, direction: Direction) -> Bool {
  claim result == @allows(direction)

  _ = @try_roll(direction) catch _ { return false }
  true
}

pub fn Game.is_stuck(self) -> Bool {
  claim result == every direction: Direction { not @allows(direction) }

  not Direction.all.any(direction => @can_roll(direction))
}
