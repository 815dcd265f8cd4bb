// Gathers flagged poses into stretches. Only a clear pose ends a stretch. One that wasn't judged,
// as after a crash, doesn't show that the arm has moved away.

import ./states { Place }
import ./verdicts { Scaled, Verdict }

pub data FlaggedPose { place: Place, value: Scaled }

pub data Stretch {
  start: FlaggedPose,
  end: FlaggedPose,
  worst: FlaggedPose,
  unjudged: Size,  // The poses between the start and the end that weren't judged.
}

// Whether the stretch has the first, the last and the lowest of these poses. Only an empty list has
// no stretch.
pub spec fn summarizes(stretch: Stretch?, poses: [FlaggedPose]) -> Bool {
  found = stretch else return poses.size == 0
  poses.size > 0
    and identical(found.start, poses[0])
    and identical(found.end, poses[poses.size - 1])
    and any pose in poses { identical(found.worst, pose) }
    and every pose in poses { found.worst.value <= pose.value }
}

pub type Tracker {
  open: Stretch? = none,
  unjudged_since_flagged: Size = 0,
  pub readonly unreported: ProofOnly<List<FlaggedPose>> = proof_only([]),
}
  claim summarizes(@open, @unreported)

pub fn Tracker.new() -> Tracker {
  claim result.unreported.size == 0

  Tracker {}
}

// Takes the next pose, and returns the stretch that it ends, if any.
pub fn Tracker.observe(edit self, place: Place, verdict: Verdict) -> Stretch? {
  // Each flagged pose waits until the next clear one, which reports all that are waiting, once.
  claim match verdict {
    :flagged(value) =>
      result is none and identical(@unreported, old @unreported + [FlaggedPose { place, value }])
    :unjudged(_) => result is none and identical(@unreported, old @unreported)
    :clear => summarizes(result, old @unreported) and @unreported.size == 0
  }

  match verdict {
    :flagged(value) => @extend(FlaggedPose { place, value })
    :unjudged(_) => @unjudged_since_flagged += 1
    :clear => return @finish()
  }

  none
}

// Ends the open stretch, if there is one, and returns it.
pub fn Tracker.finish(edit self) -> Stretch? {
  claim summarizes(result, old @unreported) and @unreported.size == 0

  @unreported = proof_only([])
  @open.take()
}

fn Tracker.extend(edit self, pose: FlaggedPose) {
  claim identical(@unreported, old @unreported + [pose])

  if edit @open is some(stretch) {
    stretch.end = pose
    if pose.value < stretch.worst.value { stretch.worst = pose }
    stretch.unjudged += @unjudged_since_flagged
  } else {
    @open = Stretch { start: pose, end: pose, worst: pose, unjudged: 0 }
  }

  @unjudged_since_flagged = 0
  @unreported = proof_only(@unreported + [pose])
}
