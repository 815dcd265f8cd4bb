// A state's time, and the times of the cuts between two states.

import ./interpolation { Parts, interpolate }

pub data Time {
  // Names the state in the report, and gives the cuts their times.
  written: Text,
  // The nearest float, which decides whether a move's time goes back. The cuts only go by it if
  // `written` has too many digits.
  seconds: F64,
}

type ExactSeconds = Decimal(9)
type RoundedSeconds = Decimal(3)

// The times that a move starts and ends at. Floats can't tell a tie in a cut's time, so they're
// only for times that don't fit in a decimal.
pub type Span = exact(ExactSeconds, ExactSeconds) | approximate(F64, F64)

pub fn Span.new(from: Time, to: Time) -> Span {
  match (ExactSeconds.read(from.written), ExactSeconds.read(to.written)) {
    (some(start), some(end)) => :exact(start, end)
    else => :approximate(from.seconds, to.seconds)
  }
}

// The time, to three decimals, once `done` of the parts are done.
pub fn Span.text_at(self, done: Int, parts: Parts) -> Text {
  require 0 < done < parts

  match self {
    :exact(start, end) => {
      weighted = i128(start.units) * (parts - done) + i128(end.units) * done
      milliseconds = weighted.div_round(parts * 1_000_000, :half_up) else panic("there are parts")
      RoundedSeconds.units(Int(milliseconds)).text()
    }
    :approximate(start, end) => {
      text = interpolate(start, end, done, parts).to_fixed(3)
      if text == "-0.000" { "0.000" } else { text }
    }
  }
}
