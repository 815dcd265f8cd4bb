// Follows a stream of joint states, and prints each finding as soon as it's complete.

import io
import tasks
import ./arm { Arm }
import ./report
import ./states
import ./stretches { Place, Stretch, Tracker }
import ./verdicts { Threshold, Verdict }

pub data Totals { poses: Size = 0, unjudged: Size = 0, stretches: Size = 0 }

type Monitor { tracker: Tracker = Tracker.new(), totals: Totals = Totals {} }

// Returns when the input ends or the task is canceled.
pub fn follow(take input: io.Reader, arm: Arm, threshold: Threshold) -> Totals {
  var monitor = Monitor {}, line_number = 0
  input.each_line(line => {
    line_number += 1
    monitor.read_line(line_number, line, arm, threshold)
  }) catch e {
    // A stream that breaks off mustn't take a warning with it.
    monitor.finish()
    if tasks.is_canceled() { return monitor.totals }
    fail e
  }

  monitor.finish()
  monitor.totals
}

fn Monitor.read_line(edit self, number: Int, line: [u8], arm: Arm, threshold: Threshold) {
  parsed = states.parse(line) catch problem {
    return @record(Place { line: number, time: "" }, :unjudged(:unreadable(problem)))
  }

  if parsed is some(state) {
    verdict = arm.assess(state.angles, threshold)
    @record(Place { line: number, time: state.time }, verdict)
    if verdict is :unjudged(:library_crashed) { arm.rebuild() }
  }
}

fn Monitor.record(edit self, place: Place, verdict: Verdict) {
  @totals.poses += 1
  if verdict is :unjudged(reason) {
    @totals.unjudged += 1
    print(report.unjudged_line(place, reason))
  }

  if @tracker.observe(place, verdict) is some(stretch) { @report_stretch(stretch) }
}

fn Monitor.finish(edit self) {
  if @tracker.finish() is some(stretch) { @report_stretch(stretch) }
}

fn Monitor.report_stretch(edit self, stretch: Stretch) {
  @totals.stretches += 1
  print(report.stretch_line(stretch))
}

// Writes the line at once, even after a cancel, and fails if it's lost.
fn print(line: Str) { tasks.uncanceled(forever, () => io.write_stdout("{line}\n")) }
