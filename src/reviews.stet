// What a review of a stream came to, however it ended.

import io
import tasks
import ./stretches { Stretch }

pub data Totals { poses: Size = 0, unjudged: Size = 0, stretches: Size = 0 }

// Why a review is incomplete. Whatever stops one fails with this.
pub type Stop =
  | io_failed(io.Error)
  | stretch_lost(Stretch, io.Error)  // Its line couldn't be written.
  | rebuild_failed
  | task_stopped(tasks.StopReport)
  | interrupted

pub data Review {
  totals: Totals = Totals {},
  open_stretch: Stretch? = none,  // The one that no clear pose had ended when the review did.
  stop: Stop? = none,
}

pub table Outcome | exit_code: u8 {
  all_clear       | 0
  findings        | 1
  incomplete      | 2
}

pub fn Review.outcome(self) -> Outcome {
  // Only a whole stream that has poses, all of them judged and none in a stretch, passes.
  claim (result is :all_clear)
    == (@totals.poses > 0 and @stop is none and @totals.unjudged + @totals.stretches == 0)

  // A whole stream that has poses always gets a verdict.
  claim (result is :incomplete) == (@totals.poses == 0 or @stop is not none)

  if @totals.poses == 0 or @stop is not none { return :incomplete }
  if @totals.unjudged == 0 and @totals.stretches == 0 { :all_clear } else { :findings }
}

// The stretch that the report's reader may have missed, if a signal ended that reader too.
pub fn Review.stretch_to_repeat(self) -> Stretch? {
  claim if @open_stretch is not none { identical(result, @open_stretch) }
  claim if @open_stretch is none and @stop is some(:stretch_lost(lost, _)) {
    identical(result, some(lost))
  }

  if @open_stretch is none and @stop is some(:stretch_lost(lost, _)) { return lost }
  @open_stretch
}
