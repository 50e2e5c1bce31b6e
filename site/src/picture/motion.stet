// Lets the drawn die catch up with the game. The game never waits for it, so a move can't be lost
// to an animation.
import ../rules/route { Route }
import ./solid { Solid }

const rolls_a_second = 4.5

// `position` is how many rolls of `route` have been shown, with a fraction for the one under way.
pub type Motion { route: Route, position: F64 }

pub fn Motion.resting(route: Route) -> Motion { Motion { route, position: F64(route.steps.size) } }

pub fn Motion.is_resting(self, target: Route) -> Bool {
  @position == F64(target.steps.size) and @route.shared_rolls(target) == target.steps.size
}

// How many of the target's rolls have finished on the screen.
pub fn Motion.landed(self, target: Route) -> Int {
  @position.floor().to_int_clamped(0, @route.shared_rolls(target))
}

// Rolls back to where the two routes part, and then on along the target, on the same board.
pub fn Motion.advance(edit self, target: Route, seconds: F64) {
  (fork, end) = (F64(@route.shared_rolls(target)), F64(target.steps.size))
  if @position > fork {
    @position =
      max(fork, @position - seconds * rolls_a_second * (@position + end - 2.0 * fork + 1.0))
  } else {
    @route = target
    pace = if @is_at_spinner() { 0.5 } else { 1.0 }
    @position = min(end, @position + seconds * rolls_a_second * pace * max(1.0, end - @position))
  }
}

fn Motion.current_roll(self) -> Int { @position.floor().to_int_clamped(0, @route.steps.size) }

fn Motion.is_at_spinner(self) -> Bool {
  @route.steps.get(@current_roll()) is some(step) and @route.board.spinners.has(step.place.square)
}

// A roll onto a spinner spends its first half rolling, and its second spinning.
pub fn Motion.solid(self) -> Solid {
  roll = @current_roll()
  before = Solid.resting(@route.place_after(roll))
  step = @route.steps.get(roll) else return before
  fraction = @position - F64(roll)
  spin = @route.board.spinners.get(step.place.square)
    else return before.tipped(step.direction, eased(fraction))
  before.tipped(step.direction, eased(fraction * 2.0)).spun(spin, eased(fraction * 2.0 - 1.0))
}

fn eased(fraction: F64) -> F64 {
  t = fraction.clamp(0.0, 1.0)
  t * t * (3.0 - 2.0 * t)
}
