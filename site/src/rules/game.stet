// One attempt at a board: a lettered die, the route that it has rolled, and what that spelled.
import ./board { Board }
import ./compass { Direction }
import ./labels { Labels, Letter }
import ./lexicon { Lexicon }
import ./reading { can_be_read, divides, is_readable, is_whole }
import ./route { Route }

pub type Refusal = blank_face | finished | wall | unreadable(Letter)

pub type Game {
  pub readonly lexicon: Frozen<Lexicon>,
  pub readonly labels: Labels,
  pub readonly route: Route,
  pub readonly record: List<u8> = [],
}
  // The record is exactly what came up on this die, so no letter outlives a relabeling.
  claim @record.size == @route.steps.size
  claim every i, step in @route.steps { @labels.on(step.place.pose.top) == some(@record[i]) }
  // It could be read after every roll.
  claim every rolls in 0..=@record.size { can_be_read(@lexicon, @record[..rolls]) }

pub fn Game.new(lexicon: Frozen<Lexicon>, take board: Board, labels: Labels) -> Game {
  Game { lexicon, labels, route: Route(board) }
}

pub fn Game.rolls(self) -> Size { @record.size }

pub fn Game.is_won(self) -> Bool {
  claim result == (@route.end().square == @route.board.exit and divides(@lexicon, @record))

  @route.is_at_exit() and is_whole(@lexicon, @record)
}

// The letter that a roll would bring up, or why that roll isn't allowed.
pub fn Game.try_roll(self, direction: Direction) -> Letter fails Refusal {
  if not @labels.is_complete() { fail Refusal.blank_face }
  if @is_won() { fail Refusal.finished }
  place = @route.peek(direction) else fail Refusal.wall
  letter = @labels.on(place.pose.top) else fail Refusal.blank_face
  if not is_readable(@lexicon, @record + [letter]) { fail Refusal.unreadable(letter) }
  letter
}

spec fn Game.keeps_record_readable(self, direction: Direction) -> Bool {
  letter = @labels.on(@route.end().pose.rolled(direction).top) else return false
  can_be_read(@lexicon, @record + [letter])
}

pub fn Game.roll(edit self, direction: Direction) fails Refusal {
  spec before = old self
  claim succeeds
    == (before.labels.is_complete()
      and not before.is_won()
      and before.route.board.maze.is_open(before.route.end().square, direction)
      and before.keeps_record_readable(direction))
  claim if fails { identical(self, before) }
  claim if succeeds {
    @route.directions() == before.route.directions() + [direction]
  }

  claim identical(@labels, before.labels) and identical(@route.board, before.route.board)

  letter = @try_roll(direction)
  _ = @route.extend(direction)
  @record.push(letter)
}

// Takes back every roll after the first `rolls`.
pub fn Game.rewind(edit self, rolls: Size) {
  @route.rewind(rolls)
  @record.truncate(rolls)
}

pub fn Game.relabel(edit self, labels: Labels) {
  claim @labels == labels
  claim if labels == old @labels { identical(self, old self) } else { @route.steps.is_empty() }

  if labels == @labels { return }
  @rewind(0)
  @labels = labels
}

// Rolls along `directions` as far as the rules allow.
pub fn Game.roll_along(edit self, directions: [Direction]) {
  for direction in directions {
    @roll(direction) catch _ { break }
  }
}

pub fn Game.can_roll(self, direction: Direction) -> Bool {
  _ = @try_roll(direction) catch _ { return false }
  true
}

pub fn Game.is_stuck(self) -> Bool { not Direction.all.any(direction => @can_roll(direction)) }
