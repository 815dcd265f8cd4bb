// The way that one joint takes from one state to the next, and whether its limits leave room for
// it.

import ./manipulability { Joint }

// How many degrees an angle or a turn may be off by rounding.
pub const rounding_allowance = 1e-9

pub data Way {
  turn: F64,
  ends: Ends?,  // A way that passes a limit has none.
}

// These are inside the joint's limits, and may be whole turns from the angles that were logged.
pub data Ends { start: F64, end: F64 }

// The way between two logged angles. It's as written, unless the logger wraps and that's the long
// way round.
pub fn choose(joint: Joint, from: F64, to: F64, wraps: Bool) -> Way {
  spec short = short_turn(to - from)
  claim if not wraps or (to - from).abs() <= 180.000000001 {
    result.runs_between(from, to, joint)
  } else {
    result.runs_between(from, from + short, joint)
      or result.runs_between(from + 360.0, from + 360.0 + short, joint)
      or result.runs_between(from - 360.0, from - 360.0 + short, joint)
  }

  // No sweep is left. Rounding grows with the angles, so this is for those up to a million degrees.
  claim if wraps and from.abs() <= 1e6 and to.abs() <= 1e6 { result.turn.abs() <= 180.00000001 }

  claim result.turn_matches_ends()

  if not wraps or is_short(to - from) { return Way(from, to, joint) }

  turn = short_turn(to - from)
  prove if from.abs() <= 1e6 and to.abs() <= 1e6 { turn.abs() <= 180.000000001 }
  onward = Way(from, from + turn, joint)
  if onward.ends is not none { return onward }

  // The logger doesn't say which turn the joint was on. If limits of 360 rule out 355 to 365, it
  // went from -5 to 5.
  start = if to > from { from + 360.0 } else { from - 360.0 }
  shifted = Way(start, start + turn, joint)
  prove if from.abs() <= 1e6 and to.abs() <= 1e6 { ((start + turn) - start).abs() <= 180.00000001 }
  if shifted.ends is not none { shifted } else { onward }
}

fn is_short(turn: F64) -> Bool { turn.abs() <= 180.0 + rounding_allowance }

// Takes away as few whole turns as leave a short one.
fn short_turn(difference: F64) -> F64 {
  // The remainder is exact, and has the difference's sign, so a half turn keeps its direction.
  spec remainder = difference % 360.0
  claim if difference.abs() <= 2e6 {
    result.abs() <= 180.000000001
      and if remainder.abs() <= 180.000000001 {
        result == remainder
      } else {
        result == remainder - 360.0 or result == remainder + 360.0
      }
  }

  rest = difference % 360.0
  if is_short(rest) { rest } else if rest > 0.0 { rest - 360.0 } else { rest + 360.0 }
}

fn Way.new(start: F64, end: F64, joint: Joint) -> Way {
  claim result.runs_between(start, end, joint)
  claim result.turn_matches_ends()

  ends: Ends? = match (snap_to_limits(start, joint), snap_to_limits(end, joint)) {
    (some(first), some(last)) => Ends { start: first, end: last }
    else => none
  }

  Way { turn: end - start, ends }
}

// An angle that rounding has put just past a limit is at that limit. One that's further gives none.
fn snap_to_limits(angle: F64, joint: Joint) -> F64? {
  claim (result is none) == passes_limit(angle, joint)

  inside = angle.clamp(joint.low, joint.high)
  if inside == angle or inside.is_near(angle, rounding_allowance) { inside } else { none }
}

// Whether this is the way from `start` to `end`, which only lacks ends if one of them passes a
// limit.
pub spec fn Way.runs_between(self, start: F64, end: F64, joint: Joint) -> Bool {
  identical(@turn, end - start)
    and (@ends is none) == (passes_limit(start, joint) or passes_limit(end, joint))
    and if @ends is some(ends) {
      stands_for(ends.start, start, joint) and stands_for(ends.end, end, joint)
    }
}

// Whether the turn is what lies between the ends, but for rounding.
pub spec fn Way.turn_matches_ends(self) -> Bool {
  if @ends is some(ends) and ends.start.abs() <= 1e6 and ends.end.abs() <= 1e6 {
    (ends.end - ends.start).is_near(@turn, 3e-9)
  }
}

// Whether the angle is more than a billionth of a degree outside the joint's limits.
spec fn passes_limit(angle: F64, joint: Joint) -> Bool {
  not (joint.low <= angle <= joint.high
    or joint.low.is_near(angle, 0.000000001)
    or joint.high.is_near(angle, 0.000000001))
}

// Whether `inside` is inside the limits, and is the angle itself. If that's outside them, the two
// may be a billionth of a degree apart.
spec fn stands_for(inside: F64, angle: F64, joint: Joint) -> Bool {
  joint.low <= inside <= joint.high
    and (inside == angle
      or (not (joint.low <= angle <= joint.high) and inside.is_near(angle, 0.000000001)))
}
