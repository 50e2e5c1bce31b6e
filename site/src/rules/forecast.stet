// What a penciled route would spell, on a die that may still have blank faces.
import ./game { Game }
import ./labels { Labels }
import ./lexicon { Lexicon }
import ./reading { Reading, can_be_read, divides, is_readable, is_whole, reading_of }
import ./route { Route, same_directions_same_steps }

// Why a forecast stops where it does. Like the real die, it stops as soon as it's out.
pub type Halt = out | end_of_route | blank_face | unreadable

// `reading` covers the first `rolls` steps, which are those that the die would make.
pub data Forecast { reading: Reading, rolls: Int, halt: Halt }

pub fn forecast_of(lexicon: Lexicon, labels: Labels, sketch: Route) -> Forecast {
  (record, halt) = read_along(lexicon, labels, sketch)
  Forecast { reading: reading_of(lexicon, record), rolls: record.size, halt }
}

fn read_along(lexicon: Lexicon, labels: Labels, sketch: Route) -> (List<u8>, Halt) {
  claim is_rolled_record(lexicon, labels, sketch, result.0)
  claim (result.1 == :out) == is_out_after(lexicon, sketch, result.0)
  claim if result.1 != :out and sketch.steps.get(result.0.size) is some(next) {
    not (labels.on(next.place.pose.top) is some(letter)
      and can_be_read(lexicon, result.0 + [letter]))
  }

  var record = List<u8>()
  while sketch.place_after(record.size).square != sketch.board.exit
      or not is_whole(lexicon, record) {
    step = sketch.steps.get(record.size) else return (record, :end_of_route)
    letter = labels.on(step.place.pose.top) else return (record, :blank_face)
    record.push(letter)
    if not is_readable(lexicon, record) {
      _ = record.pop()
      return (record, :unreadable)
    }
  }

  (record, :out)
}

spec fn is_out_after(lexicon: Lexicon, sketch: Route, record: [u8]) -> Bool {
  sketch.place_after(record.size).square == sketch.board.exit and divides(lexicon, record)
}

// These letters come up along the sketch, and nothing would have stopped the die before the last.
spec fn is_rolled_record(lexicon: Lexicon, labels: Labels, sketch: Route, record: [u8]) -> Bool {
  record.size <= sketch.steps.size and every i in 0..record.size {
    labels.on(sketch.steps[i].place.pose.top) == some(record[i])
      and can_be_read(lexicon, record[..i + 1])
      and not is_out_after(lexicon, sketch, record[..i])
  }
}

pub fn Forecast.gets_out(self) -> Bool { @halt == :out }

// The forecast and a die that's really rolled from the start agree on whether and when it gets out.
pub fn a_forecast_comes_true(
  lexicon: Frozen<Lexicon>,
  labels: Labels,
  sketch: Route,
) -> ProofOnly<Bool> {
  require labels.is_complete()
  claim result

  var game = Game(lexicon, sketch.board, labels)
  game.roll_along(sketch.directions())
  proof same_directions_same_steps(game.route, sketch, game.rolls())
  (forecast, is_won) = (forecast_of(lexicon, labels, sketch), game.is_won())

  // The two records agree as far as they both go, and whatever stopped one would stop the other.
  (record, _) = read_along(lexicon, labels, sketch)
  spec shared = min(record.size, game.record.size)
  prove record[..shared] == game.record[..shared]
  prove if shared < record.size { game.record + [record[shared]] == record[..shared + 1] }
  prove if shared < game.record.size { record + [game.record[shared]] == game.record[..shared + 1] }
  prove record.size <= game.record.size
  prove record.size >= game.record.size
  prove record == game.record
  proof_only(forecast.rolls == game.rolls() and forecast.gets_out() == is_won)
}
