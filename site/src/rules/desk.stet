// All of a player's work on one board: the game, a sketch in pencil, and which of them is in hand.
import ./board { Board }
import ./compass { Direction }
import ./game { Game, Refusal }
import ./journal { Draft }
import ./labels { Labels }
import ./lexicon { Lexicon }
import ./replay { game_from, sketch_from }
import ./route { Route }

// What was on the desk at some moment.
data Work { game: Game, sketch: Route, has_picked_up_pencil: Bool }

// The sketch minds the walls but not the spelling, and never counts as a solution. `lost` is the
// work that was last thrown away.
pub type Desk {
  pub readonly game: Game,
  pub readonly sketch: Route,
  has_picked_up_pencil: Bool,
  lost: Work? = none,
}
  claim identical(@sketch.board, @game.route.board)
  // No slip costs more than a step, unless all the work as it stood can be brought back.
  claim every method {
    @has_set_aside(old self)
      or (identical(@lost, (old self).lost)
        and is_at_most_a_step_back((old self).game.route, @game.route)
        and is_at_most_a_step_back((old self).sketch, @sketch))
  }

spec fn Desk.has_set_aside(self, before: Desk) -> Bool {
  @lost is some(work) and before.holds(work)
}

spec fn Desk.holds(self, work: Work) -> Bool {
  identical(@game, work.game)
    and identical(@sketch, work.sketch)
    and @has_picked_up_pencil == work.has_picked_up_pencil
}

spec fn is_at_most_a_step_back(before: Route, after: Route) -> Bool {
  every i in 0..before.steps.size - 1 {
    i < after.steps.size and after.steps[i].direction == before.steps[i].direction
  }
}

// Someone who had only sketched gets the pencil back.
pub fn Desk.restored(draft: Draft, lexicon: Frozen<Lexicon>, board: Board) -> Desk {
  (game, sketch) = (game_from(draft, lexicon, board), sketch_from(draft, board))
  has_picked_up_pencil = game.rolls() == 0 and not sketch.steps.is_empty()
  Desk { game, sketch, has_picked_up_pencil }
}

// A die with a blank face can't roll, so until it's lettered every move is in pencil.
pub fn Desk.is_sketching(self) -> Bool { @has_picked_up_pencil or not @game.labels.is_complete() }

pub fn Desk.in_hand(self) -> read Route {
  if @is_sketching() { @sketch } else { @game.route }
}

pub fn Desk.use_pencil(edit self, is_wanted: Bool) { @has_picked_up_pencil = is_wanted }

// Whichever of the game and the sketch isn't in hand has been left alone.
spec fn Desk.has_kept_the_other(self, before: Desk) -> Bool {
  if before.is_sketching() {
    identical(@game, before.game)
  } else {
    identical(@sketch, before.sketch)
  }
}

pub fn Desk.move(edit self, direction: Direction) fails Refusal {
  spec before = old self
  claim @has_kept_the_other(before)
  claim succeeds
    == if before.is_sketching() {
      before.sketch.peek(direction) is not none
    } else {
      before.game.allows(direction)
    }

  claim if fails {
    identical(self, before)
  } else {
    @in_hand().directions() == before.in_hand().directions() + [direction]
  }

  if not @is_sketching() { return @game.roll(direction) }
  if not @sketch.extend(direction) { fail Refusal.wall }
  @has_picked_up_pencil = true
}

pub fn Desk.rewind(edit self, rolls: Size) {
  spec before = old self
  claim @has_kept_the_other(before) and @game.labels == before.game.labels
  claim @in_hand().steps == before.in_hand().steps[..min(rolls, before.in_hand().steps.size)]

  if @is_sketching() { @sketch.rewind(rolls) } else { @game.rewind(rolls) }
}

// The route that's lost is kept in pencil, unless the sketch has more right to be there.
pub fn Desk.relabel(edit self, labels: Labels) {
  spec before = old self
  spec is_changed = labels != before.game.labels
  claim @game.labels == labels
  claim if is_changed { @game.rolls() == 0 } else { identical(self, before) }

  // Nobody loses the tiles that they're looking at, or a way out that they've planned.
  spec is_valued =
    not before.sketch.steps.is_empty() and (before.is_sketching() or before.sketch.is_at_exit())
  claim if is_valued { identical(@sketch, before.sketch) }

  // Any other sketch gives way just to a longer route.
  claim if is_changed and not is_valued {
    is_longer = before.game.rolls() > before.sketch.steps.size
    identical(@sketch, if is_longer { before.game.route } else { before.sketch })
  }

  if labels == @game.labels { return }
  is_spare = @sketch.steps.is_empty() or not (@is_sketching() or @sketch.is_at_exit())
  if is_spare and @game.rolls() > @sketch.steps.size { @sketch = @game.route }
  @game.relabel(labels)
}

// Letters the die by way of the sketch's tiles, which may be on show only because a face is blank.
pub fn Desk.write_on_sketch(edit self, labels: Labels) {
  // The tiles stay in front of whoever is typing on them.
  claim if (old self).is_sketching() and not (old @sketch).steps.is_empty() {
    @is_sketching() and identical(@sketch, old @sketch)
  }

  claim @game.labels == labels

  @has_picked_up_pencil = true
  @relabel(labels)
}

pub fn Desk.sketch_along(edit self, directions: [Direction]) {
  @sketch = Route.along(@sketch.board, directions)
  @has_picked_up_pencil = true
}

// Puts the pencil down, and takes the die back to where its route parts from the sketch.
pub fn Desk.return_to_sketch(edit self) {
  @has_picked_up_pencil = false
  @game.rewind(@game.route.shared_rolls(@sketch))
}
