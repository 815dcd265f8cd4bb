// The rules for a single pose.

import ./manipulability { Angles, Geometry, Reach, SingularValues, joint_count }
import ./states { Unreadable }

pub type Threshold = F64 where it >= 0.0, "must be 0 or more"

// A smallest singular value, divided by the arm's reach.
pub type Scaled = F64 where it >= 0.0

pub type Verdict = clear | flagged(Scaled) | unjudged(Reason)

pub type Reason = outside_limits(joints: List<JointIndex>) | unreadable(Unreadable)

pub type JointIndex = Int where 0 <= it < joint_count

// Returns the joints whose angles are outside their limits. An angle at a limit is inside.
pub fn joints_outside_limits(geometry: Geometry, angles: Angles) -> List<JointIndex> {
  claim every i in 0..joint_count {
    result.has(i) == not (geometry.joints[i].low <= angles[i] <= geometry.joints[i].high)
  }

  var outside = List<JointIndex>()
  for i, joint in geometry.joints {
    if not (joint.low <= angles[i] <= joint.high) { outside.push(i) }
  }

  outside
}

pub fn judge(values: SingularValues, reach: Reach, threshold: Threshold) -> Verdict {
  require every value in values { value >= 0.0 and value.is_finite() }
  require every i in 1..joint_count { values[i - 1] >= values[i] }

  // The pose is flagged, with its scaled value, exactly when that's below the threshold.
  claim any smallest in values {
    every value in values { smallest <= value } and match result {
      :flagged(scaled) => scaled == smallest / reach and scaled < threshold
      :clear => smallest / reach >= threshold
      :unjudged(_) => false
    }
  }

  // An arm that has lost a direction of motion is never called clear.
  claim if threshold > 0.0 and values.any(value => value == 0.0) { result is :flagged(_) }

  scaled = values[joint_count - 1] / reach
  if scaled < threshold { :flagged(scaled) } else { :clear }
}
