// What a penciled route would spell, on a die that may still have blank faces.
import ./labels { Labels }
import ./lexicon { Lexicon }
import ./reading { Reading, is_readable, reading_of }
import ./route { Route }

// Why a forecast stops where it does.
pub type Halt = end_of_route | blank_face | unreadable

// `reading` covers the first `rolls` steps, which are those that could be read.
pub data Forecast { reading: Reading, rolls: Int, halt: Halt }

pub fn forecast_of(lexicon: Lexicon, labels: Labels, sketch: Route) -> Forecast {
  var record = List<u8>(), halt = Halt.end_of_route
  for step in sketch.steps {
    letter = labels.on(step.place.pose.top) else {
      halt = :blank_face
      break
    }

    record.push(letter)
    if not is_readable(lexicon, record) {
      _ = record.pop()
      halt = :unreadable
      break
    }
  }

  Forecast { reading: reading_of(lexicon, record), rolls: record.size, halt }
}

pub fn Forecast.is_whole(self) -> Bool { @halt == :end_of_route and @reading.rest.is_empty() }
