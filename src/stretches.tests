// There are few values, so that ties are common.
table Pose | value: F64? {
  clear    | none
  unjudged | none
  singular | 0.0
  nearer   | 0.001
  near     | 0.01
}

// A stretch's start, end and worst pose by position, and the number of unjudged poses inside it.
type Outline = (Int, Int, Int, Int)

fn FlaggedPose.line(self) -> Int {
  :state(line, _) = @place else panic("every pose here is a state")
  line
}

fn track(poses: [Pose]) -> List<Outline> {
  var tracker = Tracker.new(), found = List<Stretch>()
  for line, pose in poses {
    var verdict: Verdict = if pose is :clear { :clear } else { :unjudged(:unreadable(:bad_time)) }
    if pose.value is some(value) { verdict = :flagged(value) }
    if tracker.observe(:state(line, "0"), verdict) is some(stretch) { found.push(stretch) }
  }

  if tracker.finish() is some(stretch) { found.push(stretch) }
  expect tracker.finish() is none
  found.map(s => (s.start.line(), s.end.line(), s.worst.line(), Int(s.unjudged)))
}

test "a stretch spans poses that weren't judged, but never starts or ends on one" {
  expect track([:unjudged, :near, :unjudged, :unjudged, :nearer, :near, :unjudged, :clear])
    == [(1, 5, 4, 2)]
  expect track([:near, :unjudged, :clear, :unjudged, :near]) == [(0, 0, 0, 0), (4, 4, 4, 0)]
  expect track([:unjudged, :clear]) == []
}

test "the stretches are the longest spans with flagged ends and no clear pose" (poses: List<Pose>) {
  var expected = List<Outline>(), from = 0
  for part in poses.split_where(pose => pose is :clear) {
    flagged = part.filter_map(pose => pose.value)
    if part.find_where(pose => pose.value is not none) is some(first) {
      last = part.find_last_where(pose => pose.value is not none) else panic("there's a first")
      worst = part.find_where(pose => pose.value == flagged.min()) else panic("one is the lowest")
      expected.push((from + first, from + last, from + worst, last - first + 1 - flagged.size))
    }

    from += part.size + 1
  }

  expect track(poses) == expected
}
