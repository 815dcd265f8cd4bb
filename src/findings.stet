// Counts the verdicts of a stream, and prints each finding as soon as it's complete.

import io
import ./history { Pose, open_run, stretch_count, unjudged_count }
import ./report
import ./reviews { Review, Stop, Totals }
import ./states { Place }
import ./stretches { FlaggedPose, Stretch, Tracker }
import ./verdicts { Reason, Verdict }

pub type Findings {
  tracker: Tracker = Tracker.new(),
  pub readonly totals: Totals = Totals {},
  pub readonly poses: ProofOnly<List<Pose>> = proof_only([]),  // All that have been recorded.
}
  // The tracker has had every verdict, and has lost none.
  claim identical(@tracker.unreported, open_run(@poses))

  // The totals count the verdicts. A stretch is only counted once it has ended.
  claim @totals.poses == @poses.size and @totals.unjudged == unjudged_count(@poses)
  claim @totals.stretches == stretch_count(@poses) - min(open_run(@poses).size, 1)

pub fn Findings.new() -> Findings {
  claim result.poses.size == 0

  Findings {}
}

pub fn Findings.record(edit self, place: Place, verdict: Verdict) {
  claim identical(@poses, old @poses + [Pose { place, verdict }])

  // A pose that wasn't judged is reported at once, and a stretch by the clear pose that ends it.
  // Nothing else is printed.
  claim if succeeds {
    match verdict {
      :unjudged(reason) => io.printed() == "{report.unjudged_line(place, reason)}\n".bytes
      :flagged(_) => io.printed() == "".bytes
      :clear => any Tracker.observe returned ended { has_reported(ended, open_run(old @poses)) }
    }
  }

  // A stretch whose line is lost is handed on.
  claim if fails and verdict is :clear {
    fails Stop.stretch_lost(lost, _) and stretches.summarizes(lost, open_run(old @poses))
  }

  ended = @tracker.observe(place, verdict)
  @poses = proof_only(@poses + [Pose { place, verdict }])
  @totals.poses += 1
  if verdict is :unjudged(_) { @totals.unjudged += 1 }
  if ended is not none { @totals.stretches += 1 }

  if verdict is :unjudged(reason) { print_unjudged(place, reason) }
  if ended is some(stretch) { print_stretch(stretch) }
}

// Reports the stretch that's still open.
pub fn Findings.finish(take self, take stop: Stop?) -> Review {
  spec run = open_run(old @poses)

  // The review is only complete if nothing stopped it, and that stretch was printed.
  claim if print failed _ {
    result.stop is some(:stretch_lost(_, _))
  } else {
    identical(result.stop, old stop)
      and any Tracker.finish returned ended { has_reported(ended, run) }
  }

  // The review has the stretch even if it couldn't be printed.
  claim stretches.summarizes(result.open_stretch, run)

  claim result.totals.poses == (old @poses).size
    and result.totals.unjudged == unjudged_count(old @poses)
    and result.totals.stretches == stretch_count(old @poses)

  var review = Review { totals: @totals, open_stretch: @tracker.finish(), stop }
  if review.open_stretch is some(stretch) {
    review.totals.stretches += 1
    print_stretch(stretch) catch lost { review.stop = lost }
  }

  review
}

// Whether all that's been printed is the line for this run's stretch, or nothing if it's empty.
spec fn has_reported(ended: Stretch?, run: [FlaggedPose]) -> Bool {
  stretches.summarizes(ended, run)
    and if ended is some(stretch) {
      io.printed() == "{report.stretch_line(stretch)}\n".bytes
    } else {
      io.printed() == "".bytes
    }
}

fn print_unjudged(place: Place, reason: Reason) {
  print(report.unjudged_line(place, reason)) catch e { fail Stop.io_failed(e) }
}

fn print_stretch(stretch: Stretch) {
  print(report.stretch_line(stretch)) catch e { fail Stop.stretch_lost(stretch, e) }
}

// Writes the line at once, and fails if it's lost. After a cancel, it waits five seconds at most.
fn print(line: Str) { as_cleanup(() => io.write_stdout("{line}\n")) }
