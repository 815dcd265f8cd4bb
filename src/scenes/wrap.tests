// The short way round, with --wrap.
import server/scenarios { CommandResult, run_command }
import ../main { passed, state, totals, with_tool }
import ../manipulability { Manipulability }
import ./drawn { Seconds, Wrist, covers }

test "a wrapped angle is only taken for a sweep without --wrap" with scenarios {
  input = "0,0,-178.5,90,-30,90,0\n0.1,0,178.5,90,-30,90,0\n"
  with_tool(() => {
    expect run_command("testdata/ur5.geom --step 1 --wrap", input: input) == passed(4)
    expect run_command("testdata/ur5.geom --step 1", input: input) == CommandResult {
      exit_code: 1,
      stdout: """
        near singular: from 0.010 s (between lines 1 and 2) to 0.011 s (between lines 1 and 2), worst 0.003695 at 0.010 s (between lines 1 and 2)
        near singular: from 0.060 s (between lines 1 and 2) to 0.061 s (between lines 1 and 2), worst 0.003695 at 0.061 s (between lines 1 and 2)

        """,
      stderr: totals(358, stretches: 2),
    }
  })
}

test "a singular pose on the short way is found, there and back" with scenarios {
  input = """
    0,0,-60,90,-30,175.25,0
    0.1,0,-60,90,-30,-174.75,0
    0.2,0,-60,90,-30,175.25,0
    """
  with_tool(() => {
    expect run_command("testdata/ur5.geom --step 1 --wrap", input: input) == CommandResult {
      exit_code: 1,
      stdout: """
        near singular: from 0.030 s (between lines 1 and 2) to 0.060 s (between lines 1 and 2), worst 0.002823 at 0.050 s (between lines 1 and 2)
        near singular: from 0.140 s (between lines 2 and 3) to 0.170 s (between lines 2 and 3), worst 0.002823 at 0.150 s (between lines 2 and 3)

        """,
      stderr: totals(21, stretches: 2),
    }
  })
}

test "a difference of just 180 stays as written" with scenarios {
  input = """
    0,0,-60,90,-30,45.25,0
    1.8,0,-60,90,-30,-134.75,0
    3.6,0,-60,90,-30,45.25,0
    """
  with_tool(() => {
    expect run_command("testdata/ur5.geom --step 1 --wrap", input: input) == CommandResult {
      exit_code: 1,
      stdout: """
        near singular: from 0.440 s (between lines 1 and 2) to 0.470 s (between lines 1 and 2), worst 0.002820 at 0.450 s (between lines 1 and 2)
        near singular: from 3.130 s (between lines 2 and 3) to 3.160 s (between lines 2 and 3), worst 0.002820 at 3.150 s (between lines 2 and 3)

        """,
      stderr: totals(361, stretches: 2),
    }
  })
}

test "a short way past a limit is reported as one move, even if it needs no cut" with scenarios {
  input = "0,0,-60,160,-40,60,0\n1,0,-60,-160,-40,60,0\n"
  with_tool(() => {
    expect run_command("testdata/ur5.geom --step {each(40, 7)} --wrap", input: input)
      == CommandResult {
        exit_code: 1,
        stdout: "move not judged: from 0 s (line 1) to 1 s (line 2), "
          + "joint 3's short way passes its limit\n",
        stderr: totals(3, unjudged: 1),
      }

    expect Manipulability.singular_values.calls.map(call => call.args.angles[2]) == [160.0, -160.0]
  })
}

test "a logger that wraps at 360 doesn't put a joint past a limit of 360" with scenarios {
  input = "0,355,-60,90,-30,90,0\n1,5,-60,90,-30,90,0\n2,355,-60,90,-30,90,0\n"
  with_tool(() => {
    expect run_command("testdata/ur5.geom --step 1 --wrap", input: input) == passed(21)
  })
}

// The wrist is singular at each half turn, and outside its limits past two of them.
type HalfTurns = Int where -2 <= it <= 2
data Sample { time: Seconds, half_turns: HalfTurns, off: Wrist }

fn Sample.wrist(self) -> Int { 180 * @half_turns + @off }

// The fraction keeps every cut off a half turn, where the library would crash.
fn uneven(wrist: Int) -> F64 { F64(wrist) + 0.37 }

test "--wrap changes nothing unless an angle jumps over 180" (samples: [Sample; 8]) with scenarios {
  var input = "", wrist = 0
  for sample in samples {
    wrist = sample.wrist().clamp(wrist - 180, wrist + 180)
    input.add(state("{sample.time}", uneven(wrist)))
  }

  with_tool(() => {
    expect run_command("testdata/ur5.geom --step 20 --wrap", input: input)
      == run_command("testdata/ur5.geom --step 20", input: input)
  })
}

type Fate = clear | flagged | not_judged

// What a report says of the state on this line of the stream.
fn fate(report: Str, line: Int) -> Fate {
  for finding in report.lines() {
    is_about_a_pose = finding.starts_with("outside limits") or finding.starts_with("not judged")
    if is_about_a_pose and finding.contains("(line {line})") { return :not_judged }
  }

  if report.lines().any(finding => covers(finding, line)) { :flagged } else { :clear }
}

test "each state fares alike with and without --wrap" (samples: [Sample; 8]) with scenarios {
  input = samples.map(sample => state("{sample.time}", uneven(sample.wrist()))).join("")
  with_tool(() => {
    wrapped = run_command("testdata/ur5.geom --step 20 --wrap", input: input).stdout
    written = run_command("testdata/ur5.geom --step 20", input: input).stdout
    for line in 1..=samples.size { expect fate(wrapped, line) == fate(written, line) }
  })
}

test "with --wrap, a run that passes has no wider gap than the step, but for whole turns" (
  samples: [Sample; 4],
) with scenarios {
  input = samples.map(sample => state("0", uneven(sample.wrist()))).join("")
  with_tool(() => {
    if run_command("testdata/ur5.geom -t 0 --step 20 --wrap", input: input).exit_code != 0 {
      return
    }

    wrists = Manipulability.singular_values.calls.map(call => call.args.angles[4])
    for i in 1..wrists.size {
      gap = (wrists[i] - wrists[i - 1]).floor_mod(360.0)
      expect min(gap, 360.0 - gap) <= 20.0 + 1e-9
    }
  })
}

// The elbow can't pass 170, so it can't take the short way between angles that are over 180 apart.
type ElbowTens = Int where -17 <= it <= 17

test "with --wrap, just the moves that the arm can't make are reported, whatever the step" (
  elbows: [ElbowTens; 4],
) with scenarios {
  var input = "", report = ""
  for i, elbow in elbows {
    input.add(state("{i}", 90.0, elbow: 10 * elbow))
    if i > 0 and (elbow - elbows[i - 1]).abs() > 18 {
      report.add("move not judged: from {i - 1} s (line {i}) to {i} s (line {i + 1}), ")
      report.add("joint 3's short way passes its limit\n")
    }
  }

  with_tool(() => {
    result = run_command("testdata/ur5.geom -t 0 --step {each(15, 180)} --wrap", input: input)
    expect result.stdout == report and result.exit_code == if report == "" { 0 } else { 1 }
  })
}
