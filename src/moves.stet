// The motion from one joint state to the next, and the poses that it's cut into.

import ./manipulability { Angles, joint_count }
import ./states { Place }

// The most degrees that a joint may turn from one judged pose to the next.
pub type Step = F64 where it >= 0.01, "must be 0.01 or more"

const rounding_allowance = 1e-9
const max_parts = 100_000

pub type Parts = Int where 1 <= it <= max_parts

// Why a move can't be judged.
pub table Obstacle | message: Str {
  time_goes_back   | "the time goes back"
  too_long         | "it's too long"
}

// A state that a move starts or ends at.
pub data Waypoint { place: Place, seconds: F64, angles: Angles }

pub data Move { from: Waypoint, to: Waypoint }

// A pose between two states.
pub data Cut { place: Place, angles: Angles }

// The fewest equal parts in which no joint turns more than the step.
pub fn Move.count_parts(self, step: Step) -> Parts {
  var widest_turn = 0.0
  for i in 0..joint_count {
    widest_turn = max(widest_turn, (@to.angles[i] - @from.angles[i]).abs())
  }

  needed = widest_turn / (step + rounding_allowance)
  if needed <= 1.0 { return 1 }
  if @to.seconds < @from.seconds { fail Obstacle.time_goes_back }
  needed.ceil().to_int(2, max_parts) else fail Obstacle.too_long
}

// The pose that's reached once `done` of the parts are done.
pub fn Move.cut(self, done: Int, parts: Parts) -> Cut {
  require 0 < done < parts

  var angles: Angles = [0.0; joint_count]
  for i in 0..joint_count {
    angles[i] = interpolate(@from.angles[i], @to.angles[i], done, parts)
  }

  time = time_text(interpolate(@from.seconds, @to.seconds, done, parts))
  Cut { place: Place { line: @to.place.line, time, earlier_line: @from.place.line }, angles }
}

fn interpolate(from: F64, to: F64, done: Int, parts: Parts) -> F64 {
  require 0 < done < parts

  // Multiplying first keeps round numbers exact. The other way is for numbers that it overflows.
  gone = (to - from) * F64(done) / F64(parts)
  value = if gone.is_finite() {
    from + gone
  } else {
    from / F64(parts) * F64(parts - done) + to / F64(parts) * F64(done)
  }

  // Either end may be at a joint's limit, so rounding mustn't go past it.
  value.clamp(min(from, to), max(from, to))
}

fn time_text(seconds: F64) -> Text {
  text = seconds.to_fixed(3)
  if text == "-0.000" { "0.000" } else { text }
}
