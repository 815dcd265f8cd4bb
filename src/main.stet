// singularity-monitor GEOMETRY [STATES] [--threshold NUMBER] [--step DEGREES [--wrap]]

import cli
import grants
import io
import sockets
import system
import ./arm { Arm }
import ./manipulability { Manipulability }
import ./monitor { Monitor, follow, is_all_clear, is_review_complete }
import ./moves { Step, Stepping }
import ./report
import ./reviews { Outcome, Review, Stop, Totals }
import ./stretches { Stretch }
import ./verdicts { Threshold }

// Every pose reaches the library by way of the check of its limits.
claim never uses Manipulability.singular_values except [Arm.assess]

// Only the monitor's loop reads from the stream, and it reads whole lines.
claim never uses io.Reader.read_line except [follow]
claim never uses Stdin except [io.reader_or_stdin, io.Reader.read_line]

// Warns where a six-joint arm passes near a singular pose.
data Options {
  geometry: cli.File,           // the arm's geometry file
  states: cli.FileOrDash?,      // lines of a time and six angles in degrees, or else standard input
  threshold: Threshold = 0.02,  // flag a pose if its smallest singular value / reach is below this
  step: Step?,                  // also judge poses between the states, at most this far apart
  wrap: Bool,                   // with --step, take the short way round, for a logger that wraps
} where step is not none or not wrap, "--wrap needs --step"

Options is cli.Cli {
  geometry as "GEOMETRY",
  states as "STATES",
  threshold as "-t --threshold NUMBER",
  step as "--step DEGREES"
}

fn Options.stepping(self) -> Stepping? { Stepping { step: try @step, wraps: @wrap } }

// Only a whole stream that's all clear exits with 0, and only a whole one that isn't exits with 1.
spec fn is_earned(exit_code: u8) -> Bool {
  match exit_code {
    0 => is_review_complete() and is_all_clear() and Arm.assess called
    1 => is_review_complete() and not is_all_clear()
    else => exit_code == 2
  }
}

fn watch(edit monitor: Monitor, options: Options) -> Review {
  proved require monitor.is_fresh()

  claim every follow returned review { identical(review, result) }

  input = io.reader_or_stdin(options.states?.path()) catch e {
    return Review { stop: :io_failed(e) }
  }

  follow(edit monitor, input)
}

fn Options.explain(self, stop: Stop) -> Text {
  match stop {
    :io_failed(problem) | :stretch_lost(_, problem) => "{problem.unquoted()}"
    :rebuild_failed => "stopped early: the same model couldn't be rebuilt from {@geometry.text()}"
    :task_stopped(details) => "stopped early: {details}"
    :interrupted => panic("only a signal interrupts a review, and then no reason is given")
  }
}

fn complain(message: Str) {
  Log.line("singularity-monitor: {system.unquoted_line(message)}")
}

fn tell_totals(totals: Totals) {
  if totals.poses == 0 { return complain("the stream has no joint states") }

  Log.line(
    "poses: {totals.poses}, not judged: {totals.unjudged}, flagged stretches: {totals.stretches}"
  )
}

// This doesn't use Log.line, which would cut the line short if its times are long.
fn tell_still_open(stretch: Stretch) {
  io.print_error("still open: {report.stretch_line(stretch)}")
}

fn run(options: Options) -> Outcome {
  claim is_earned(result.exit_code)

  // The report has nothing in it but the findings of one pass over the stream.
  claim never uses Stdout except [follow]
  claim follow.calls.size <= 1

  // After a signal, standard error gets the open stretch and the totals, whatever else went wrong.
  claim Signals.exit_with_signal never called or any watch returned review {
    any tell_totals(told) returned _ { told == review.totals }
      and if review.stretch_to_repeat() is some(stretch) {
        any tell_still_open(told) returned _ { identical(told, stretch) }
      }
  }

  arm = Arm.load(grants.readable(options.geometry.path())) catch e {
    complain("{options.geometry.text()}: {e.message}")
    return :incomplete
  }

  var monitor = Monitor(arm, options.threshold, options.stepping())

  // A live stream often ends with Ctrl-C, and its last stretch still has to be reported. The grace
  // period outlasts the five seconds that the monitor then waits for a reader that has stalled.
  (review, received) =
    sockets.until_signal([:int, :term, :hup], 7s, () => watch(edit monitor, options))

  // Ctrl-C also ends the rest of a pipeline, and the monitor may see that first, as a closed output
  // or the end of its input. So only `received` can tell whether there was a signal.
  if received is some(signal) {
    Signals.exit_with_signal(signal)
    if review.stretch_to_repeat() is some(stretch) { tell_still_open(stretch) }
    tell_totals(review.totals)
  } else if review.stop is some(stop) {
    complain(options.explain(stop))
  } else {
    tell_totals(review.totals)
  }

  review.outcome()
}

fn main() -> u8 {
  claim cli.read<Options> failed _ or is_earned(result)

  claim before follow(monitor, _) {
    any cli.read<Options> returned options {
      identical(monitor.threshold, options.threshold) and match monitor.stepping {
        some(given) => identical(some(given.step), options.step) and given.wraps == options.wrap
        none => options.step is none
      }
    }
  }

  options = cli.read<Options>("singularity-monitor") catch e { return cli.report(e) }
  run(options).exit_code
}
