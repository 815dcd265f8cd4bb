// The rules for a single pose.

import ./manipulability { Angles, Geometry, Reach, SingularValues, joint_count }
import ./moves { Obstacle }
import ./states { Place, Unreadable }

pub type Threshold = F64 where it >= 0.0, "must be 0 or more"

// A smallest singular value, divided by the arm's reach.
pub type Scaled = F64 where it >= 0.0

pub type Verdict = clear | flagged(Scaled) | unjudged(Reason)

pub type Reason =
  | outside_limits(List<Breach>)
  | unreadable(Unreadable)
  | library_crashed
  | invalid_values
  | bad_move(from: Place, Obstacle)  // A whole move, in place of the poses on it.

// An angle outside its joint's limits. Joints are numbered from 1.
pub data Breach { joint: Int, angle: F64, low: F64, high: F64 }

// An angle that's at a limit is inside it.
pub fn breaches(geometry: Geometry, angles: Angles) -> List<Breach> {
  claim every i in 0..joint_count {
    result.any(breach => breach.joint == i + 1)
      == not (geometry.joints[i].low <= angles[i] <= geometry.joints[i].high)
  }

  // Each has its own joint's angle and limits.
  claim every breach in result {
    1 <= breach.joint <= joint_count
      and identical(breach.angle, angles[breach.joint - 1])
      and identical(breach.low, geometry.joints[breach.joint - 1].low)
      and identical(breach.high, geometry.joints[breach.joint - 1].high)
  }

  var found = List<Breach>()
  for i, joint in geometry.joints {
    if not (joint.low <= angles[i] <= joint.high) {
      found.push(Breach { joint: i + 1, angle: angles[i], low: joint.low, high: joint.high })
    }
  }

  found
}

// A pose is flagged, with its scaled smallest value, exactly when that's below the threshold.
pub spec fn is_right(
  verdict: Verdict,
  values: SingularValues,
  reach: Reach,
  threshold: Threshold,
) -> Bool {
  any smallest in values {
    every value in values { smallest <= value } and match verdict {
      :flagged(scaled) => scaled == smallest / reach and scaled < threshold
      :clear => smallest / reach >= threshold
      :unjudged(_) => false
    }
  }
}

pub fn judge(values: SingularValues, reach: Reach, threshold: Threshold) -> Verdict {
  require every value in values { value >= 0.0 and value.is_finite() }
  require every i in 1..joint_count { values[i - 1] >= values[i] }

  claim is_right(result, values, reach, threshold)

  // An arm that has lost a direction of motion is never called clear.
  claim if threshold > 0.0 and values.any(value => value == 0.0) { result is :flagged(_) }

  scaled = values[joint_count - 1] / reach
  if scaled < threshold { :flagged(scaled) } else { :clear }
}

// Whether the scaled smallest value is within a millionth of the threshold, on either side.
pub spec fn is_borderline(values: SingularValues, reach: Reach, threshold: Threshold) -> Bool {
  -0.000001 <= values[5] / reach - threshold <= 0.000001
}

// How much a scaled value is taken to change, at most, when its pose is moved.
const borderline_margin = 0.000001

// Judges a pose by the values at its moved angles. They're a hair off its own, so they can't settle
// it if they're that near the threshold.
pub fn judge_moved(values: SingularValues, reach: Reach, threshold: Threshold) -> Verdict {
  require every value in values { value >= 0.0 and value.is_finite() }
  require every i in 1..joint_count { values[i - 1] >= values[i] }

  claim if is_borderline(values, reach, threshold) {
    result is :unjudged(:library_crashed)
  } else {
    is_right(result, values, reach, threshold)
  }

  // An arm that has lost a direction of motion is never called clear, whatever the threshold.
  claim if values.any(value => value == 0.0) { result is not :clear }

  if (values[joint_count - 1] / reach).is_near(threshold, borderline_margin) {
    return :unjudged(:library_crashed)
  }

  judge(values, reach, threshold)
}
