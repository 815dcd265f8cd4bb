// Follows a stream of joint states, and has each pose judged and recorded.

import io
import tasks
import ./arm { Arm, is_within_limits }
import ./findings { Findings }
import ./history { has_findings }
import ./manipulability { Angles }
import ./moves { Cut, Move, Plan, Stepping }
import ./reviews { Review, Stop }
import ./states { JointState, Place }
import ./verdicts { Threshold }

pub type Monitor {
  arm: Arm,
  pub readonly threshold: Threshold,
  pub readonly stepping: Stepping?,
  findings: Findings = Findings.new(),
  move_start: JointState? = none,  // The state that the next move would start from.
}
  // Every pose is judged for the same arm, and by the same options.
  claim every method {
    identical(@arm.geometry, old @arm.geometry)
      and identical(@threshold, old @threshold)
      and identical(@stepping, old @stepping)
  }

  // The exit code goes by the totals, so each method has to keep them true to what it did.
  claim every method { counts_each_pose(old @findings, @findings) }
  claim every method {
    if succeeds { keeps_each_finding(old @findings, @findings) }
  }

// Whether the totals have gained one pose for each that was recorded.
spec fn counts_each_pose(earlier: Findings, now: Findings) -> Bool {
  now.totals.poses == earlier.totals.poses + Findings.record.calls.size
}

// Whether there's a finding now exactly if there was one already, or something hasn't been clear.
spec fn keeps_each_finding(earlier: Findings, now: Findings) -> Bool {
  has_findings(now.poses) == (has_findings(earlier.poses) or not is_all_clear())
}

// Whether no line has been unreadable, no move has been refused, and every pose has been judged
// clear.
pub spec fn is_all_clear() -> Bool {
  states.parse never failed
    and Move.plan never failed
    and every Arm.assess returned verdict { verdict is :clear }
}

// Whether the input was read to its end, and all that was found in it was printed.
pub spec fn is_review_complete() -> Bool {
  last io.Reader.read_line returned none
    and Monitor.read_line never failed
    and Findings.finish returned Review { stop: none, .. }
}

pub spec fn Monitor.is_fresh(self) -> Bool { @findings.poses.size == 0 and @move_start is none }

pub fn Monitor.new(take arm: Arm, threshold: Threshold, stepping: Stepping?) -> Monitor {
  Monitor { arm, threshold, stepping }
}

// Returns when the input ends, something fails or the task is canceled.
pub fn follow(edit monitor: Monitor, take input: io.Reader) -> Review {
  proved require monitor.is_fresh()

  claim before Arm.assess(_, _, used) { identical(used, old monitor.threshold) }

  // However the stream ends, its last stretch is reported, and no stretch is cut short before then.
  claim Findings.finish.calls.size == 1
  claim any Findings.finish returned review { identical(review, result) }
  claim before Findings.record(_, _, _) { not Findings.finish called }

  // Every pose comes from a line or the move to it, so a stretch can't be split by a clear one that
  // was made up.
  claim never uses Findings.record except [Monitor.read_line]
  claim never uses Arm.assess except [Monitor.judge]
  claim never uses Monitor.read_line except [Monitor.read_lines]

  // Only a recorded state is ever reported as outside limits, and never a pose between two.
  claim before Findings.record(_, place, verdict) {
    if verdict is :unjudged(:outside_limits(_)) { place is :state(_, _) }
  }

  // The lines are all read by one loop, and each is taken with the step that was given.
  claim never uses io.Reader.read_line except [Monitor.read_lines]
  claim Monitor.read_lines.calls.size == 1
  claim before Monitor.read_line(now, _, _) { identical(now.stepping, old monitor.stepping) }

  // No pose is left out of the totals, and nothing is printed but the findings that they count.
  claim result.totals.poses == Findings.record.calls.size
  claim never uses Stdout except [Findings.record, Findings.finish]

  // No failure is swallowed, and the totals show a finding exactly when there was one.
  claim if result.stop is none {
    is_review_complete()
      and (result.totals.unjudged + result.totals.stretches == 0) == is_all_clear()
      and (result.totals.poses == 0 or Arm.assess called or not is_all_clear())
  }

  // A stream that breaks off mustn't take a warning with it.
  var stop: Stop? = none
  monitor.read_lines(input) catch reason { stop = reason }
  replace(edit monitor.findings, Findings.new()).finish(stop)
}

fn Monitor.read_lines(edit self, take input: io.Reader) {
  // Every line is passed on as it was read, once and in order, and they're numbered from 1.
  claim before Monitor.read_line(_, number, line) {
    number == io.Reader.read_line.calls.size
      and number == Monitor.read_line.calls.size + 1
      and last io.Reader.read_line returned some(latest)
      and line == latest
  }

  // The next move starts wherever the last line left it.
  claim before Monitor.read_line(now, _, _) { is_where_left(now.move_start, old @move_start) }

  // However slow the lines that have already been read, a signal waits for one of them at most.
  claim before Monitor.read_line(_, number, _) {
    is_interrupted.calls.size == number + Plan.cut.calls.size and last is_interrupted returned false
  }

  claim if succeeds {
    last io.Reader.read_line returned none
      and io.Reader.read_line.calls.size == Monitor.read_line.calls.size + 1
      and Monitor.read_line never failed
  }

  claim if succeeds { makes_up_no_pose(old @findings, @findings) }

  var number = 0
  while next_line(edit input) is some(line) {
    invariant number == io.Reader.read_line.calls.size and number == Monitor.read_line.calls.size
    invariant is_interrupted.calls.size == number + Plan.cut.calls.size
    invariant Monitor.read_line never failed
    invariant is_where_left(@move_start, old @move_start)
    invariant counts_each_pose(old @findings, @findings)
    invariant keeps_each_finding(old @findings, @findings)
    invariant makes_up_no_pose(old @findings, @findings)

    // Reading only notices a signal once it has run out of buffered lines.
    if is_interrupted() { fail Stop.interrupted }

    number += 1
    @read_line(number, line)
  }
}

// Whether this is the start that the last line left, or the first one if no line has been read.
spec fn is_where_left(move_start: JointState?, first: JointState?) -> Bool {
  if Monitor.read_line never called {
    identical(move_start, first)
  } else {
    last Monitor.read_line(left) returned _ and identical(move_start, left.move_start)
  }
}

// Whether the totals have only gained a pose if the arm was asked, or something hasn't been clear.
spec fn makes_up_no_pose(earlier: Findings, now: Findings) -> Bool {
  now.totals.poses == earlier.totals.poses or Arm.assess called or not is_all_clear()
}

fn Monitor.read_line(edit self, number: Int, line: [u8]) {
  // Besides the move to it, each line that isn't skipped is recorded once, at its own place. A
  // state is judged by its own angles.
  claim if succeeds {
    Findings.record.calls.size
      == Plan.cut.calls.size
        + (if Move.plan failed _ { 1 } else { 0 })
        + (if states.parse(number, line) returns :heading | :blank { 0 } else { 1 })
  }

  claim if succeeds and states.parse(number, line) returns :state(state) {
    last Monitor.judge(_, place, angles) returned _
      and place == Place.state(number, state.time.written)
      and identical(angles, state.angles)
  }

  claim before Findings.record(_, place, verdict) {
    states.parse(number, line) returns :state(_)
      or (place == Place.unreadable_line(number) and verdict is :unjudged(:unreadable(_)))
  }

  // With a step, each state is moved to before it's judged. Without one, none is.
  claim if succeeds {
    Monitor.move_to.calls.size
      == if @stepping is not none and states.parse(number, line) returns :state(_) { 1 } else { 0 }
  }

  claim before Monitor.move_to(now, to, used) {
    Findings.record never called
      and identical(now.move_start, old @move_start)
      and identical(some(used), old @stepping)
      and states.parse(number, line) returns :state(state)
      and identical(to, state)
  }

  claim never uses Monitor.judge_move except [Monitor.move_to]

  // A heading or an unreadable line leaves no state to move from, and a blank line changes nothing.
  claim if states.parse(number, line) returns :state(_) | :blank {
    (Monitor.move_to never called and identical(@move_start, old @move_start))
      or any Monitor.move_to(_, to, _) returned _ { identical(@move_start, some(to)) }
      or fails
  } else {
    @move_start is none
  }

  claim if succeeds { Arm.assess never failed }

  parsed = states.parse(number, line) catch problem {
    @move_start = none
    return @findings.record(:unreadable_line(number), :unjudged(:unreadable(problem)))
  }

  match parsed {
    :blank => {}
    :heading => @move_start = none
    :state(state) => {
      if @stepping is some(stepping) { @move_to(state, stepping) }
      @judge(state.place(), state.angles)
    }
  }
}

// Judges the move to this state, if there is one.
fn Monitor.move_to(edit self, to: JointState, stepping: Stepping) {
  // There's a move exactly if there's a state to come from, and both are inside the limits.
  spec has_move = old @move_start is some(start)
    and is_within_limits(old @arm.geometry, start.angles)
    and is_within_limits(old @arm.geometry, to.angles)
  claim Monitor.judge_move.calls.size == if has_move { 1 } else { 0 }

  claim before Monitor.judge_move(_, move, used) {
    identical(used, stepping)
      and old @move_start is some(start)
      and identical(move, Move { from: start, to })
  }

  claim never uses Findings.record except [Monitor.judge_move]
  claim identical(@move_start, some(to))

  from = replace(edit @move_start, some(to)) else return
  if @arm.allows(from.angles) and @arm.allows(to.angles) {
    @judge_move(Move { from, to }, stepping)
  }
}

// Judges the poses between two states.
fn Monitor.judge_move(edit self, move: Move, stepping: Stepping) {
  spec geometry = old @arm.geometry

  // No pose on a move is outside the limits, and it never passes if the arm can't make it.
  claim before Monitor.judge(_, _, angles) { is_within_limits(geometry, angles) }
  claim if succeeds and is_all_clear() { move.is_possible(stepping.wraps, geometry) }

  // Every cut is judged, once and in order, and nothing else is.
  claim before Monitor.judge(_, place, angles) {
    Plan.cut.calls.size == Monitor.judge.calls.size + 1
      and last Plan.cut returned cut
      and identical(cut, Cut { place, angles })
  }

  claim before Plan.cut(used, done) {
    done == Plan.cut.calls.size + 1
      and move.plan(stepping, geometry) returns plan
      and identical(plan, used)
  }

  claim if succeeds {
    if move.plan(stepping, geometry) returns plan {
      Monitor.judge.calls.size == plan.parts - 1 and Findings.record.calls.size == plan.parts - 1
    } else {
      Monitor.judge never called and Findings.record.calls.size == 1
    }
  }

  // A move that can't be judged is recorded as such, and for the reason that was found.
  claim before Findings.record(_, place, verdict) {
    Move.plan returned _
      or any Move.plan failed obstacle {
        place == move.to.place()
          and identical(verdict, :unjudged(:bad_move(move.from.place(), obstacle)))
      }
  }

  // However long the move, no cut is judged once a signal has been noticed.
  claim before Monitor.judge(_, _, _) {
    is_interrupted.calls.size == Monitor.judge.calls.size + 1 and last is_interrupted returned false
  }

  claim if succeeds { is_interrupted.calls.size == Plan.cut.calls.size }

  // Each cut counts as one pose, and so does a move that isn't judged.
  claim if succeeds {
    Findings.record.calls.size == Plan.cut.calls.size + if Move.plan failed _ { 1 } else { 0 }
  }

  claim if succeeds { Arm.assess never failed }
  claim identical(@move_start, old @move_start)

  plan = move.plan(stepping, @arm.geometry) catch obstacle {
    return @findings.record(move.to.place(), :unjudged(:bad_move(move.from.place(), obstacle)))
  }

  for done in 1..plan.parts {
    invariant Plan.cut.calls.size == done - 1 and Monitor.judge.calls.size == done - 1
    invariant Findings.record.calls.size == done - 1 and is_interrupted.calls.size == done - 1

    if is_interrupted() { fail Stop.interrupted }

    cut = plan.cut(done)
    @judge(cut.place, cut.angles)
  }
}

fn Monitor.judge(edit self, place: Place, angles: Angles) {
  // The pose is recorded at its own place, and with the arm's verdict on its own angles. If the
  // model couldn't be rebuilt, it's recorded as a crash.
  claim before Findings.record(_, at, verdict) {
    at == place
      and if Arm.assess failed _ {
        verdict is :unjudged(:library_crashed)
      } else {
        any Arm.assess(_, asked, _) returned answer {
          identical(asked, angles) and identical(answer, verdict)
        }
      }
  }

  // However often a pose crashes the library, it's recorded once, even if a rebuild fails. That
  // failure stops the stream.
  claim Findings.record.calls.size <= 1 and Arm.assess.calls.size <= 1
  claim not Arm.assess failed Stop.rebuild_failed or Findings.record called
  claim if succeeds {
    Findings.record called and Arm.assess called and Arm.assess never failed
  }

  verdict = @arm.assess(angles, @threshold) catch :rebuild_failed {
    @findings.record(place, :unjudged(:library_crashed))
    fail Stop.rebuild_failed
  }

  @findings.record(place, verdict)
}

fn next_line(edit input: io.Reader) -> List<u8>? {
  input.read_line() catch e { fail Stop.io_failed(e) }
}

// A signal only cancels the task at a wait, so this makes one.
fn is_interrupted() -> Bool { not tasks.yield_now() }
