// What a penciled route would spell, on a die that may still have blank faces.
import ./labels { Labels }
import ./lexicon { Lexicon }
import ./reading { Reading, is_readable, is_whole, reading_of }
import ./route { Route }

// Why a forecast stops where it does. Like the real die, it stops as soon as it's out.
pub type Halt = out | end_of_route | blank_face | unreadable

// `reading` covers the first `rolls` steps, which are those that the die would make.
pub data Forecast { reading: Reading, rolls: Int, halt: Halt }

pub fn forecast_of(lexicon: Lexicon, labels: Labels, sketch: Route) -> Forecast {
  (record, halt) = read_along(lexicon, labels, sketch)
  Forecast { reading: reading_of(lexicon, record), rolls: record.size, halt }
}

fn read_along(lexicon: Lexicon, labels: Labels, sketch: Route) -> (List<u8>, Halt) {
  var record = List<u8>()
  while sketch.place_after(record.size).square != sketch.board.exit
      or not is_whole(lexicon, record) {
    step = sketch.steps.get(record.size) else return (record, :end_of_route)
    letter = labels.on(step.place.pose.top) else return (record, :blank_face)
    record.push(letter)
    if not is_readable(lexicon, record) {
      _ = record.pop()
      return (record, :unreadable)
    }
  }

  (record, :out)
}

pub fn Forecast.gets_out(self) -> Bool { @halt == :out }
