// What a whole stream's verdicts come to. Only claims use this, so it shares no code with the
// monitor that it judges.

import ./states { Place }
import ./stretches { FlaggedPose }
import ./verdicts { Verdict }

pub data Pose { place: Place, verdict: Verdict }

pub spec fn unjudged_count(poses: [Pose]) -> Int {
  poses.count(pose => pose.verdict is :unjudged(_))
}

// The flagged poses that come after the last clear one.
pub spec fn open_run(poses: [Pose]) -> [FlaggedPose] {
  last = poses.last() else return []
  earlier = open_run(poses[..poses.size - 1])
  match last.verdict {
    :clear => []
    :flagged(value) => earlier + [FlaggedPose { place: last.place, value }]
    :unjudged(_) => earlier
  }
}

// A stretch begins at each flagged pose that has no other since the last clear one.
pub spec fn stretch_count(poses: [Pose]) -> Int {
  claim result >= 0

  last = poses.last() else return 0
  earlier = poses[..poses.size - 1]
  stretch_count(earlier)
    + if last.verdict is :flagged(_) and open_run(earlier).size == 0 { 1 } else { 0 }
}

pub spec fn has_findings(poses: [Pose]) -> Bool { unjudged_count(poses) + stretch_count(poses) > 0 }
