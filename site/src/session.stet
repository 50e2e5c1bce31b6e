// The puzzle on the table, and all that the player has done with it.
import locale
import time
import ./rules/compass { Direction }
import ./rules/daily { puzzle_for }
import ./rules/game { Game, Refusal }
import ./rules/labels { Labels }
import ./rules/lexicon { built_in }

pub var puzzle = puzzle_for(:daily(locale.local_date(Clock.now()) else time.date(Clock.now())))
pub var game = Game(built_in, @puzzle.board(), Labels.blank())

// `streak` counts refusals in a row, so that the same one twice can be told apart.
pub data Refused { direction: Direction, reason: Refusal, streak: Int }

// The last move, if it was refused and the player has done nothing since.
pub var refused: Refused? = none

pub fn move(direction: Direction) {
  streak = (@refused?.streak else 0) + 1
  @refused = none
  @game.roll(direction) catch reason { @refused = Refused { direction, reason, streak } }
}

pub fn undo() { rewind(max(0, @game.rolls() - 1)) }

pub fn rewind(rolls: Size) {
  @refused = none
  @game.rewind(rolls)
}

pub fn relabel(labels: Labels) {
  @refused = none
  @game.relabel(labels)
}
