// The motion from one joint state to the next, and the poses that it's cut into.

import ./interpolation { Parts, interpolate, is_between, is_steady, max_parts }
import ./manipulability { Angles, Geometry, Joint, joint_count }
import ./states { JointState, Place }
import ./times { Span }

part proofs/moves

// The most degrees that a joint may turn from one judged pose to the next.
pub type Step = F64 where it >= 0.01, "must be 0.01 or more"

// How moves are judged. If the logger wraps its angles, each joint goes the short way round.
pub data Stepping { step: Step, wraps: Bool }

const rounding_allowance = 1e-9

// Why a move can't be judged. Joints are numbered from 1.
pub type Obstacle = time_goes_back | too_long | passes_limit(joint: Int)

pub Obstacle is Shown {
  fn text(self) -> Text {
    match self {
      :time_goes_back => "the time goes back"
      :too_long => "it's too long"
      :passes_limit(joint) => "joint {joint}'s short way passes its limit"
    }
  }
}

pub data Move { from: JointState, to: JointState }

// A move that can be judged, and how many parts to cut it into.
pub data Plan {
  earlier_line: Int,
  later_line: Int,
  times: Span,
  start: Angles,
  end: Angles,
  parts: Parts,
}

// A pose between two states.
pub data Cut { place: Place, angles: Angles }

// The same move, with each joint going the short way round. Its ends are the same poses, but their
// angles may be whole turns from those that were written.
pub fn Move.short_way(self, geometry: Geometry) -> Move {
  claim result.from.line == @from.line and identical(result.from.time, @from.time)
  claim result.to.line == @to.line and identical(result.to.time, @to.time)
  claim every i in 0..6 {
    goes_short_way(@from.angles[i], @to.angles[i], result.from.angles[i], result.to.angles[i])
  }

  // A move in which no angle jumps is left just as it is.
  claim if every i in 0..6 { (@to.angles[i] - @from.angles[i]).abs() <= 180.0 } {
    identical(result, self)
  }

  var move = copy self
  for i, joint in geometry.joints {
    (move.from.angles[i], move.to.angles[i]) = short_ends(joint, @from.angles[i], @to.angles[i])
  }

  move
}

// Whether a joint that's logged at `from` and `to` takes the short way by going from `start` to
// `end`.
spec fn goes_short_way(from: F64, to: F64, start: F64, end: F64) -> Bool {
  if (to - from).abs() <= 180.000000001 { return identical(start, from) and identical(end, to) }

  (identical(start, from) or identical(start, from + 360.0) or identical(start, from - 360.0))
    and identical(end, start + short_turn(to - from))
}

// Where one joint starts and ends, if it goes the short way.
fn short_ends(joint: Joint, from: F64, to: F64) -> (F64, F64) {
  claim goes_short_way(from, to, result.0, result.1)

  // No sweep is left. Rounding grows with the angles, so this is for those up to a million degrees.
  claim if from.abs() <= 1e6 and to.abs() <= 1e6 { (result.1 - result.0).abs() <= 180.00000001 }

  if is_short(to - from) { return (from, to) }

  // The logger doesn't say which turn the joint was on. If limits of 360 rule out 355 to 365, it
  // went from -5 to 5.
  turn = short_turn(to - from)
  other = if to > from { from + 360.0 } else { from - 360.0 }
  start = if not has_room(joint, from, turn) and has_room(joint, other, turn) {
    other
  } else {
    from
  }

  (start, start + turn)
}

fn has_room(joint: Joint, start: F64, turn: F64) -> Bool {
  held_to_limits(joint, start) is not none and held_to_limits(joint, start + turn) is not none
}

// An angle that rounding has put just past a limit is at that limit. One that's further gives none.
fn held_to_limits(joint: Joint, angle: F64) -> F64? {
  claim (result is not none) == is_reachable(joint, angle)

  held = angle.clamp(joint.low, joint.high)
  if held == angle or held.is_near(angle, rounding_allowance) { held } else { none }
}

fn is_short(turn: F64) -> Bool { turn.abs() <= 180.0 + rounding_allowance }

// Takes away as few whole turns as leave a short one.
fn short_turn(difference: F64) -> F64 {
  // The remainder is exact, and has the difference's sign, so a half turn keeps its direction.
  spec remainder = difference % 360.0
  claim if difference.abs() <= 2e6 {
    result.abs() <= 180.000000001
      and if remainder.abs() <= 180.000000001 {
        result == remainder
      } else {
        result == remainder - 360.0 or result == remainder + 360.0
      }
  }

  rest = difference % 360.0
  if is_short(rest) { rest } else if rest > 0.0 { rest - 360.0 } else { rest + 360.0 }
}

// Whether a joint's angle is inside its limits, or at most a billionth of a degree past them.
spec fn is_reachable(joint: Joint, angle: F64) -> Bool {
  joint.low <= angle <= joint.high
    or joint.low.is_near(angle, 0.000000001)
    or joint.high.is_near(angle, 0.000000001)
}

// Whether this joint stays inside its limits all through the move.
spec fn Move.has_room_for(self, joint: Int, geometry: Geometry) -> Bool {
  0 <= joint < 6
    and is_reachable(geometry.joints[joint], @from.angles[joint])
    and is_reachable(geometry.joints[joint], @to.angles[joint])
}

// Whether the arm can make the move without any joint passing a limit.
pub spec fn Move.is_possible(self, geometry: Geometry) -> Bool {
  every i in 0..6 { @has_room_for(i, geometry) }
}

// Fails if the move can't be judged.
pub fn Move.plan(self, step: Step, geometry: Geometry) -> Plan {
  // A move whose parts can't be counted fails for that reason. Any other only fails if it isn't
  // possible, and then the first joint that passes a limit is named.
  claim if @count_parts(step) returns parts {
    if @is_possible(geometry) {
      succeeds and result.parts == parts
    } else {
      any i in 0..6 {
        fails Obstacle.passes_limit(joint)
          and joint == i + 1
          and not @has_room_for(i, geometry)
          and every j in 0..i { @has_room_for(j, geometry) }
      }
    }
  } else {
    fails
      and (fails Obstacle.time_goes_back) == (@count_parts(step) fails Obstacle.time_goes_back)
      and (fails Obstacle.too_long) == (@count_parts(step) fails Obstacle.too_long)
  }

  // Its ends are inside the limits. Only one that was outside is changed, by a billionth at most.
  claim if succeeds {
    is_held(result.start, @from.angles, geometry) and is_held(result.end, @to.angles, geometry)
  }

  claim if succeeds {
    result.earlier_line == @from.line
      and result.later_line == @to.line
      and identical(result.times, Span(@from.time, @to.time))
  }

  parts = @count_parts(step)
  var start = @from.angles, end = @to.angles
  for i, joint in geometry.joints {
    start[i] = held_to_limits(joint, @from.angles[i]) else fail Obstacle.passes_limit(i + 1)
    end[i] = held_to_limits(joint, @to.angles[i]) else fail Obstacle.passes_limit(i + 1)
  }

  times = Span(@from.time, @to.time)
  Plan { earlier_line: @from.line, later_line: @to.line, times, start, end, parts }
}

spec fn is_held(held: Angles, end: Angles, geometry: Geometry) -> Bool {
  every i in 0..6 {
    joint = geometry.joints[i]
    (angle, was) = (held[i], end[i])
    joint.low <= angle <= joint.high
      and (angle == was
        or (not (joint.low <= was <= joint.high) and angle.is_near(was, 0.000000001)))
  }
}

// Whether, in each of so many parts, no joint turns more than the step and a billionth of a degree.
spec fn Move.fits(self, parts: Int, step: Step) -> Bool {
  every i in 0..6 {
    (@to.angles[i] - @from.angles[i]).abs() / (step + 0.000000001) <= F64(parts)
  }
}

// The fewest equal parts in which no joint turns more than the step.
fn Move.count_parts(self, step: Step) -> Parts {
  spec goes_back = @to.time.seconds < @from.time.seconds
  claim if succeeds {
    @fits(result, step) and (result == 1 or not @fits(result - 1, step))
  }

  claim (fails Obstacle.time_goes_back) == (goes_back and not @fits(1, step))
  claim (fails Obstacle.too_long) == (not goes_back and not @fits(100_000, step))

  // How many steps each joint's turn comes to.
  var steps = [0.0; joint_count]
  for i in 0..joint_count {
    steps[i] = (@to.angles[i] - @from.angles[i]).abs() / (step + rounding_allowance)
  }

  if steps.all(count => count <= 1.0) { return 1 }
  if @to.time.seconds < @from.time.seconds { fail Obstacle.time_goes_back }
  if not steps.all(count => count <= F64(max_parts)) { fail Obstacle.too_long }

  var parts = 1
  for i in 0..joint_count {
    invariant 1 <= parts <= max_parts
    invariant every j in 0..i { steps[j] <= F64(parts) }

    if steps[i] > F64(parts) { parts = round_up(steps[i]) }
  }

  parts
}

fn round_up(count: F64) -> Int {
  require 1.0 <= count <= F64(max_parts)
  claim F64(result - 1) < count <= F64(result) and 1 <= result <= max_parts

  whole = count.to_int() else panic("the count is in range")
  if F64(whole) < count { whole + 1 } else { whole }
}

// The pose that's reached once `done` of the parts are done.
pub fn Plan.cut(self, done: Int) -> Cut {
  require 0 < done < @parts

  claim result.place.earlier_line == @earlier_line and result.place.line == @later_line
  claim every i in 0..joint_count {
    identical(result.angles[i], interpolate(@start[i], @end[i], done, @parts))
  }

  // Rounding never takes a joint past either end, which may be at its limit.
  claim every i in 0..joint_count { is_between(result.angles[i], @start[i], @end[i]) }

  var angles: Angles = [0.0; joint_count]
  for i in 0..joint_count { angles[i] = interpolate(@start[i], @end[i], done, @parts) }

  time = @times.text_at(done, @parts)
  Cut { place: Place { line: @later_line, time, earlier_line: @earlier_line }, angles }
}
