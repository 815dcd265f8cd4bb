// The motion from one joint state to the next, and the poses that it's cut into.

import ./interpolation { Parts, interpolate, is_between, is_steady, max_parts }
import ./manipulability { Angles, Geometry, joint_count }
import ./states { JointState, Place }
import ./times { Span }
import ./ways { Ends, Way, rounding_allowance }

part proofs/moves

// The most degrees that a joint may turn from one judged pose to the next.
pub type Step = F64 where it >= 0.01, "must be 0.01 or more"

// How moves are judged. If the logger wraps its angles, each joint goes the short way round.
pub data Stepping { step: Step, wraps: Bool }

// Why a move can't be judged. Joints are numbered from 1.
pub type Obstacle = time_goes_back | too_long | passes_limit(joint: Int)

pub data Move { from: JointState, to: JointState }

// A move that can be judged, and how many parts to cut it into.
pub data Plan {
  earlier_line: Int,
  later_line: Int,
  times: Span,
  start: Angles,
  end: Angles,
  parts: Parts,
}

// A pose between two states.
pub data Cut { place: Place, angles: Angles }

type Ways = [Way; joint_count]

// The way that each joint takes.
fn Move.choose_ways(self, wraps: Bool, geometry: Geometry) -> Ways {
  claim every i in 0..6 {
    identical(result[i], ways.choose(geometry.joints[i], @from.angles[i], @to.angles[i], wraps))
  }

  var chosen: Ways = [Way { turn: 0.0, ends: none }; joint_count]
  for i, joint in geometry.joints {
    chosen[i] = ways.choose(joint, @from.angles[i], @to.angles[i], wraps)
  }

  chosen
}

// Whether the arm can make the move without any joint passing a limit.
pub spec fn Move.is_possible(self, wraps: Bool, geometry: Geometry) -> Bool {
  every way in @choose_ways(wraps, geometry) { way.ends is not none }
}

// Fails if the move can't be judged.
pub fn Move.plan(self, stepping: Stepping, geometry: Geometry) -> Plan {
  spec taken = @choose_ways(stepping.wraps, geometry)
  spec step = stepping.step

  // A move whose parts can't be counted fails for that reason. Any other only fails if it isn't
  // possible, and then the first joint that passes a limit is named.
  claim if @count_parts(taken, step) returns parts {
    if @is_possible(stepping.wraps, geometry) {
      succeeds and result.parts == parts
    } else {
      any i in 0..6 {
        fails Obstacle.passes_limit(joint)
          and joint == i + 1
          and taken[i].ends is none
          and every j in 0..i { taken[j].ends is not none }
      }
    }
  } else {
    fails
      and (fails Obstacle.time_goes_back)
        == (@count_parts(taken, step) fails Obstacle.time_goes_back)
      and (fails Obstacle.too_long) == (@count_parts(taken, step) fails Obstacle.too_long)
  }

  // Each joint starts and ends where its way does, which is inside its limits.
  claim if succeeds {
    every i in 0..6 {
      joint = geometry.joints[i]
      identical(taken[i].ends, some(Ends { start: result.start[i], end: result.end[i] }))
        and joint.low <= result.start[i] <= joint.high
        and joint.low <= result.end[i] <= joint.high
    }
  }

  claim if succeeds {
    result.earlier_line == @from.line
      and result.later_line == @to.line
      and identical(result.times, Span(@from.time, @to.time))
  }

  chosen = @choose_ways(stepping.wraps, geometry)
  parts = @count_parts(chosen, stepping.step)
  var start = @from.angles, end = @to.angles
  for i, way in chosen {
    ends = way.ends else fail Obstacle.passes_limit(i + 1)
    (start[i], end[i]) = (ends.start, ends.end)
  }

  times = Span(@from.time, @to.time)
  Plan { earlier_line: @from.line, later_line: @to.line, times, start, end, parts }
}

// Whether, in each of so many parts, no joint turns more than the step and a billionth of a degree.
spec fn keeps_to_step(chosen: Ways, parts: Int, step: Step) -> Bool {
  every i in 0..6 { chosen[i].turn.abs() / (step + 0.000000001) <= F64(parts) }
}

// The fewest equal parts in which no joint turns more than the step.
fn Move.count_parts(self, chosen: Ways, step: Step) -> Parts {
  spec goes_back = @to.time.seconds < @from.time.seconds
  claim if succeeds {
    keeps_to_step(chosen, result, step)
      and (result == 1 or not keeps_to_step(chosen, result - 1, step))
  }

  claim (fails Obstacle.time_goes_back) == (goes_back and not keeps_to_step(chosen, 1, step))
  claim (fails Obstacle.too_long) == (not goes_back and not keeps_to_step(chosen, 100_000, step))

  // How many steps each joint's turn comes to.
  var steps = [0.0; joint_count]
  for i in 0..joint_count {
    steps[i] = chosen[i].turn.abs() / (step + rounding_allowance)
  }

  if steps.all(count => count <= 1.0) { return 1 }
  if @to.time.seconds < @from.time.seconds { fail Obstacle.time_goes_back }
  if not steps.all(count => count <= F64(max_parts)) { fail Obstacle.too_long }

  var parts = 1
  for i in 0..joint_count {
    invariant every j in 0..i { steps[j] <= F64(parts) }

    if steps[i] > F64(parts) { parts = round_up(steps[i]) }
  }

  parts
}

fn round_up(count: F64) -> Int {
  require 1.0 <= count <= F64(max_parts)
  claim F64(result - 1) < count <= F64(result) and 1 <= result <= max_parts

  whole = count.to_int() else panic("the count is in range")
  if F64(whole) < count { whole + 1 } else { whole }
}

// The pose that's reached once `done` of the parts are done.
pub fn Plan.cut(self, done: Int) -> Cut {
  require 0 < done < @parts

  claim result.place is :cut(earlier, later, _)
    and earlier == @earlier_line
    and later == @later_line
  claim every i in 0..joint_count {
    identical(result.angles[i], interpolate(@start[i], @end[i], done, @parts))
  }

  // Rounding never takes a joint past either end, which may be at its limit.
  claim every i in 0..joint_count { is_between(result.angles[i], @start[i], @end[i]) }

  var angles: Angles = [0.0; joint_count]
  for i in 0..joint_count { angles[i] = interpolate(@start[i], @end[i], done, @parts) }

  Cut { place: :cut(@earlier_line, @later_line, @times.text_at(done, @parts)), angles }
}
