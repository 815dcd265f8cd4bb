// These tests run the real main, and the real library, on a simulated machine.
import sim
import unix
import server/scenarios { CommandResult, run_command, start_command }

// A UR5's wrist is singular when its fifth joint is at 0.
fn state(time: Str, wrist: F64, elbow: Int = 90) -> Text { "{time},0,-60,{elbow},-30,{wrist},0\n" }

fn totals(poses: Int, unjudged: Int = 0, stretches: Int = 0) -> Text {
  "poses: {poses}, not judged: {unjudged}, flagged stretches: {stretches}\n"
}

fn passed(poses: Int) -> CommandResult { CommandResult { stderr: totals(poses) } }

fn with_tool(scene: fn()) {
  scenarios.run(main, autostart: false, files: [("clear.csv", state("0", 90.0))], scene)
}

test "a clear stream passes, from a file or from standard input" with scenarios {
  with_tool(() => {
    expect run_command("testdata/ur5.geom clear.csv") == passed(1)
    expect run_command("testdata/ur5.geom -", input: state("0", 90.0)) == passed(1)
    expect run_command("testdata/ur5.geom", input: state("0", 90.0)) == passed(1)
  })
}

test "each stretch is reported, in meters or in millimeters" with scenarios {
  input = "time,j1,j2,j3,j4,j5,j6\n"
    + state("0.0", 20.0)
    + state("0.1", 1.0)
    + state("0.2", 0.0)
    + state("0.3", -1.0)
    + state("0.4", -20.0)
    + state("0.5", 1.0)
  with_tool(() => {
    expect run_command("testdata/{each("ur5", "ur5_mm")}.geom", input: input) == CommandResult {
      exit_code: 1,
      stdout: """
        near singular: from 0.1 s (line 3) to 0.3 s (line 5), worst 0.000000 at 0.2 s (line 4)
        near singular: from 0.5 s (line 7) to 0.5 s (line 7), worst 0.011266 at 0.5 s (line 7)

        """,
      stderr: totals(6, stretches: 2),
    }
  })
}

test "the default threshold is 0.02" with scenarios {
  just_below = "0,0,-60,90,-30,1.778,0"
  just_above = "0,0,-60,90,-30,1.779,0"
  with_tool(() => {
    expect run_command("testdata/ur5.geom", input: just_below).stdout.contains("worst 0.019993")
    expect run_command("testdata/ur5.geom", input: just_above).exit_code == 0
    expect run_command("testdata/ur5.geom -t 1", input: just_above).stdout
      .contains("worst 0.020004")
    expect run_command("--help").stdout.contains("(0.02 by default)")
  })
}

test "the threshold can be set" with scenarios {
  with_tool(() => {
    expect run_command("testdata/ur5.geom --threshold 0.001", input: state("0", 1.0)).exit_code == 0
    expect run_command("testdata/ur5.geom -t 0.5 clear.csv").exit_code == 1
    for refused in ["-1", "nan", "inf", "x"] {
      expect run_command("testdata/ur5.geom --threshold={refused} clear.csv").exit_code == 2
    }
  })
}

test "a singular state outside its limits is reported, and not flagged" with scenarios {
  with_tool(() => {
    expect run_command("testdata/ur5.geom", input: state("7", 720.0, elbow: -171))
      == CommandResult {
        exit_code: 1,
        stdout: "outside limits: 7 s (line 1), joint 3 is at -171 (limits -170 to 170), "
          + "joint 5 is at 720 (limits -360 to 360)\n",
        stderr: totals(1, unjudged: 1),
      }
  })
}

test "a pose whose values aren't valid is reported, and doesn't pass" with scenarios {
  sim.allow_panics(1)
  with_tool(() => {
    Manipulability.singular_values.answer_next([6.0, 5.0, 4.0, 3.0, each(-1.0, 0.0), 1.0])
    expect run_command("testdata/ur5.geom", input: state("1", 90.0) + state("2", 90.0))
      == CommandResult {
        exit_code: 1,
        stdout: "not judged: 1 s (line 1), the library's values aren't valid\n",
        stderr: totals(2, unjudged: 1),
      }
  })
}

test "an unreadable line is reported, and the stretch goes on" with scenarios {
  with_tool(() => {
    expect run_command(
      "testdata/ur5.geom",
      input: state("1", 0.0) + "2,0,-6\n" + state("3", 1.0),
    ).stdout == """
      unreadable: line 2, expected 7 fields, but found 3
      near singular: from 1 s (line 1) to 3 s (line 3), worst 0.000000 at 1 s (line 1), with 1 pose not judged

      """
  })
}

test "a stretch runs on across lines that aren't judged, for any reason" with scenarios {
  input = """
    1,0,-60,90,-30,1,0
    2,0,nan,90,-30,0,0
    3,0,-60,90,-30,0,
    4,361,-60,-170.5,-30,0,0
    5,0,-60,90,-30,0,0,0
     6 , 360 , -60 , 90 , -30 , +5e-1 , 0
    7,0,-60,90,-30,90,0
    """
  with_tool(() => {
    expect run_command("testdata/ur5.geom -", input: input) == CommandResult {
      exit_code: 1,
      stdout: """
        unreadable: line 2, joint 2's angle isn't a number
        unreadable: line 3, joint 6's angle isn't a number
        outside limits: 4 s (line 4), joint 1 is at 361 (limits -360 to 360), joint 3 is at -170.5 (limits -170 to 170)
        unreadable: line 5, expected 7 fields, but found 8
        near singular: from 1 s (line 1) to 6 s (line 6), worst 0.005638 at 6 s (line 6), with 4 poses not judged

        """,
      stderr: totals(7, unjudged: 4, stretches: 1),
    }
  })
}

test "a clean recording passes under a numbered heading" with scenarios {
  input =
    "time, 1, 2, 3, 4, 5, 6\n" + state("0", 90.0) + "Time (s),1,2,3,4,5,6\n" + state("1", 90.0)
  with_tool(() => {
    expect run_command("testdata/ur5.geom", input: input) == passed(2)
  })
}

test "a numbered heading has to name the time, and have its numbers in order" with scenarios {
  input = "time, 2, 1, 3, 4, 5, 6\ntimeout, 1, 2, 3, 4, 5, 6\n" + state("0", 90.0)
  with_tool(() => {
    expect run_command("testdata/ur5.geom", input: input) == CommandResult {
      exit_code: 1,
      stdout: """
        unreadable: line 1, the time isn't a number
        unreadable: line 2, the time isn't a number

        """,
      stderr: totals(3, unjudged: 2),
    }
  })
}

test "a state whose time begins like a heading doesn't pass" with scenarios {
  with_tool(() => {
    expect run_command("testdata/ur5.geom", input: state("0", 90.0) + state("timeout", 0.0))
      == CommandResult {
        exit_code: 1,
        stdout: "unreadable: line 2, the time isn't a number\n",
        stderr: totals(2, unjudged: 1),
      }
  })
}

test "a state in another notation, or a message about a lost one, doesn't pass" with scenarios {
  line = each(
    "time=2,j1=0,j2=-60,j3=90,j4=-30,j5=0,j6=0",
    "timeout: no reply from j1, j2, j3, j4, j5, j6, retrying",
  )
  with_tool(() => {
    expect run_command("testdata/ur5.geom", input: state("0", 90.0) + line) == CommandResult {
      exit_code: 1,
      stdout: "unreadable: line 2, the time isn't a number\n",
      stderr: totals(2, unjudged: 1),
    }
  })
}

test "a state whose time is a spreadsheet's error doesn't pass for a comment" with scenarios {
  input = """
    0,0,-60,90,-30,5,0
    #N/A,0,-60,90,-30,0,0
    2,0,-60,90,-30,5,0
    ########, 0, -60, 90, -30, 0, 0
    #VALUE!,#VALUE!,#VALUE!,#VALUE!,#VALUE!,#VALUE!,#VALUE!
    5,0,-60,90,-30,-5,0
    """
  with_tool(() => {
    expect run_command("testdata/ur5.geom --step 1", input: input) == CommandResult {
      exit_code: 1,
      stdout: """
        unreadable: line 2, the time isn't a number
        unreadable: line 4, the time isn't a number
        unreadable: line 5, the time isn't a number

        """,
      stderr: totals(6, unjudged: 3),
    }
  })
}

test "any other comment is skipped, even a state that's commented out" with scenarios {
  input = """
    ########
    # time,j1,j2,j3,j4,j5,j6
    0,0,-60,90,-30,5,0
    #1,0,-60,90,-30,0,0
    #N/A means no sample
    2,0,-60,90,-30,7,0
    """
  with_tool(() => {
    expect run_command("testdata/ur5.geom --step 1", input: input) == passed(3)
  })
}

test "a comment that ends with a bare CR doesn't hide the states after it" with scenarios {
  second_recording = ("# second run\n" + state("1", 0.0) + state("2", 0.0)).replace("\n", "\r")
  with_tool(() => {
    expect run_command("testdata/ur5.geom", input: state("0", 90.0) + second_recording)
      == CommandResult {
        exit_code: 1,
        stdout: "unreadable: line 2, expected 7 fields, but found 13\n",
        stderr: totals(2, unjudged: 1),
      }
  })
}

test "a line that's only nearly a heading or a comment is reported" with scenarios {
  input = """
    TIME_STAMP [ms],a,b,c,d,e,f
    (time),a,b,c,d,e,f
    time,a,b,c,d,e,a
    time_min,a,b,c,d,e,f
    #n/a,0,-60,90,-30,0,0
     #REF! ,0,-60,90,-30,0,0
    0,0,-60,90,-30,90,0
    # next\r1,0,-60,90,-30,0,0\r2,0,-60,90,-30,0,0
    """
  with_tool(() => {
    expect run_command("testdata/ur5.geom", input: input) == CommandResult {
      exit_code: 1,
      stdout: """
        unreadable: line 2, the time isn't a number
        unreadable: line 3, the time isn't a number
        unreadable: line 4, the time isn't a number
        unreadable: line 6, the time isn't a number
        unreadable: line 8, expected 7 fields, but found 13

        """,
      stderr: totals(6, unjudged: 5),
    }
  })
}

const byte_order_mark = "\u{feff}"

test "a joined recording may begin with a byte-order mark" with scenarios {
  input = byte_order_mark + state("1", 90.0) + byte_order_mark + state("2", 0.0)
  with_tool(() => {
    expect run_command("testdata/ur5.geom", input: input).stdout
      == "near singular: from 2 s (line 2) to 2 s (line 2), worst 0.000000 at 2 s (line 2)\n"
  })
}

test "one stretch can span two joined recordings" with scenarios {
  recordings = """
    {byte_order_mark}Time (s),j1,j2,j3,j4,j5,j6
    0,0,-60,90,-30,20,0
    1,0,-60,90,-30,4,0
    {byte_order_mark}# second run
    {byte_order_mark}0.5,0,-60,90,-30,3,0
    1.5,0,-60,90,-30,20,0
    2.5,0,-60,90,-30,-2,0
    """
  with_tool(() => {
    scenarios.write_file("joined.csv", recordings.replace("\n", "\r\n"))
    expect run_command("testdata/ur5.geom joined.csv -t 0.05") == CommandResult {
      exit_code: 1,
      stdout: """
        near singular: from 1 s (line 3) to 0.5 s (line 5), worst 0.033609 at 0.5 s (line 5)
        near singular: from 2.5 s (line 7) to 2.5 s (line 7), worst 0.022615 at 2.5 s (line 7)

        """,
      stderr: totals(5, stretches: 2),
    }
  })
}

table Opening | line: Str {
  state       | "0,0,-60,90,-30,90,0"
  heading     | "time,j1,j2,j3,j4,j5,j6"
  numbers     | "time,1,2,3,4,5,6"
  comment     | "# cell 4"
  blank       | ""
}

data Recording { has_mark: Bool, has_crlf: Bool, opening: Opening }

fn Recording.contents(self) -> Text {
  text = "{if @has_mark { byte_order_mark } else { "" }}{@opening.line}\n{state("1", 90.0)}"
  if @has_crlf { text.replace("\n", "\r\n") } else { text }
}

test "recordings that pass alone pass when joined" (recordings: [Recording; 3]) with scenarios {
  poses = 3 + recordings.count(recording => recording.opening is :state)
  with_tool(() => {
    joined = recordings.map(recording => recording.contents()).join("")
    expect run_command("testdata/ur5.geom", input: joined) == passed(poses)
  })
}

fn refusal(message: Str) -> CommandResult {
  CommandResult { exit_code: 2, stderr: "singularity-monitor: {message}\n" }
}

test "a run with nothing to judge doesn't pass" with scenarios {
  with_tool(() => {
    for input in ["# nothing\n", "time,j1,j2,j3,j4,j5,j6\n\n# the logger never started\n"] {
      expect run_command("testdata/ur5.geom", input: input)
        == refusal("the stream has no joint states")
    }

    expect run_command("testdata/ur5.geom gone.csv") == refusal("gone.csv: no such file or folder")
    expect run_command("testdata/five_joints.geom clear.csv")
      == refusal("testdata/five_joints.geom: expected six joints, but found 5")
  })
}

test "a report that can't be written stops the run" with scenarios {
  with_tool(() => {
    process = start_command("testdata/ur5.geom --threshold 1 clear.csv")
    process.close_output()
    expect process.wait_for_exit(1m) == 2
  })
}

test "a signal tells of the open stretch and the totals, though the output is closed"
    with scenarios {
  with_tool(() => {
    process = start_command("testdata/ur5.geom")
    process.type_text(state("1", 0.0))
    expect process.wait_for_exit(1s) is none
    process.close_output()
    process.signal(:int)
    expect process.wait_for_exit(1m) == 130
    stretch = "near singular: from 1 s (line 1) to 1 s (line 1), worst 0.000000 at 1 s (line 1)"
    expect process.stderr() == "still open: {stretch}\n{totals(1, stretches: 1)}"
  })
}

test "the step is a number of 0.01 or more" with scenarios {
  with_tool(() => {
    for accepted in ["0.01", "1", "1e300"] {
      expect run_command("testdata/ur5.geom --step {accepted} clear.csv").exit_code == 0
    }

    for refused in ["0.005", "0.00999", "0", "-1", "nan", "inf", "1e999", "x", ""] {
      result = run_command("testdata/ur5.geom clear.csv --step {refused}")
      expect result.exit_code == 2 and result.stdout == "" and result.stderr.contains("step")
    }
  })
}

test "a singular pose between two states is only found with a step" with scenarios {
  input = "time,j1,j2,j3,j4,j5,j6\n0.0,0,-60,90,-30,5.25,0\n# a note\n\n0.1,0,-60,90,-30,-4.75,0\n"
  with_tool(() => {
    expect run_command("testdata/ur5.geom", input: input) == passed(2)
    expect run_command("testdata/ur5.geom --step 1", input: input) == CommandResult {
      exit_code: 1,
      stdout: "near singular: from 0.040 s (between lines 2 and 5) "
        + "to 0.070 s (between lines 2 and 5), worst 0.002820 at 0.050 s (between lines 2 and 5)\n",
      stderr: totals(11, stretches: 1),
    }
  })
}

test "the poses between states start and end stretches, and angles aren't wrapped" with scenarios {
  input = """
    0,0,-60,90,-30,0.5,0
    1,0,-60,90,-30,3.5,0
    2,0,-60,90,-30,179,0
    3,0,-60,90,-30,-179.5,0
    """
  with_tool(() => {
    expect run_command("testdata/ur5.geom --step 2", input: input) == CommandResult {
      exit_code: 1,
      stdout: """
        near singular: from 0 s (line 1) to 0 s (line 1), worst 0.005638 at 0 s (line 1)
        near singular: from 2 s (line 3) to 2 s (line 3), worst 0.011266 at 2 s (line 3)
        near singular: from 2.494 s (between lines 3 and 4) to 2.500 s (between lines 3 and 4), worst 0.002823 at 2.500 s (between lines 3 and 4)
        near singular: from 3 s (line 4) to 3 s (line 4), worst 0.005647 at 3 s (line 4)

        """,
      stderr: totals(271, stretches: 4),
    }
  })
}

// The report on recordings of two states each, with headings between them, if each has one cut and
// it's flagged. It takes the cuts' times.
fn report_of_cuts(times: [Str]) -> Text {
  var report = ""
  for i, time in times {
    cut = "{time} s (between lines {3 * i + 1} and {3 * i + 2})"
    report.add("near singular: from {cut} to {cut}, worst 0.002820 at {cut}\n")
  }

  report
}

test "a tie in a cut's time is rounded away from zero, by the times as written" with scenarios {
  input = """
    -1.001,0,-60,90,-30,5.25,0
    -1.000,0,-60,90,-30,-4.75,0
    time,1,2,3,4,5,6
    1.000,0,-60,90,-30,5.25,0
    1.001,0,-60,90,-30,-4.75,0
    time,1,2,3,4,5,6
    1.0,0,-60,90,-30,5.25,0
    1.0009998,0,-60,90,-30,-4.75,0
    time,1,2,3,4,5,6
    1767225600.002,0,-60,90,-30,5.25,0
    1767225600.003,0,-60,90,-30,-4.75,0
    """
  report = report_of_cuts(["-1.001", "1.001", "1.000", "1767225600.003"])
  with_tool(() => {
    expect run_command("testdata/ur5.geom --step 5", input: input)
      == CommandResult { exit_code: 1, stdout: report, stderr: totals(12, stretches: 4) }
  })
}

test "times at the edge of what's exact still name their cuts" with scenarios {
  // The last move goes back in time, by too little to be noticed.
  input = """
    0.1,0,-60,90,-30,5.25,0
    0.30000000000000004,0,-60,90,-30,-4.75,0
    time,1,2,3,4,5,6
    -0.0002,0,-60,90,-30,5.25,0
    0,0,-60,90,-30,-4.75,0
    time,1,2,3,4,5,6
    1767225600002,0,-60,90,-30,5.25,0
    1767225600003,0,-60,90,-30,-4.75,0
    time,1,2,3,4,5,6
    1767225600.0000001,0,-60,90,-30,5.25,0
    1767225600,0,-60,90,-30,-4.75,0
    """
  report = report_of_cuts(["0.200", "0.000", "1767225600002.500", "1767225600.000"])
  with_tool(() => {
    expect run_command("testdata/ur5.geom --step 5", input: input)
      == CommandResult { exit_code: 1, stdout: report, stderr: totals(12, stretches: 4) }
  })
}

test "both ends of a stretch may be ties" with scenarios {
  input = "0.03,0,-60,90,-30,2.1,0\n0.04,0,-60,90,-30,-1.9,0\n"
  with_tool(() => {
    expect run_command("testdata/ur5.geom --step 1", input: input) == CommandResult {
      exit_code: 1,
      stdout: "near singular: from 0.033 s (between lines 1 and 2) "
        + "to 0.038 s (between lines 1 and 2), worst 0.001128 at 0.035 s (between lines 1 and 2)\n",
      stderr: totals(5, stretches: 1),
    }
  })
}

test "a move whose time goes back is reported, unless a heading hides it" with scenarios {
  input = """
    5,0,-60,90,-30,5.25,0
    time,1,2,3,4,5,6
    0.2,0,-60,90,-30,-4.75,0
    0.1,0,-60,90,-30,5.25,0
    0.1,0,-60,90,-30,-4.75,0
    0.05,0,-60,90,-30,-5.5,0
    """
  with_tool(() => {
    expect run_command("testdata/ur5.geom --step 1", input: input) == CommandResult {
      exit_code: 1,
      stdout: """
        move not judged: from 0.2 s (line 3) to 0.1 s (line 4), the time goes back
        near singular: from 0.100 s (between lines 4 and 5) to 0.100 s (between lines 4 and 5), worst 0.002820 at 0.100 s (between lines 4 and 5)

        """,
      stderr: totals(15, unjudged: 1, stretches: 1),
    }
  })
}

test "there's no move past an unreadable line or a state outside its limits" with scenarios {
  input = """
    1,0,-60,90,-30,5.25,0
    2,0,-60,172,-30,-4.75,0
    3,0,-60,90,-30,5.25,0
    4,0,-60,90
    5,0,-60,90,-30,-4.75,0
    6,0,-60,90,-30,-1.25,0
    """
  with_tool(() => {
    expect run_command("testdata/ur5.geom --step 1", input: input) == CommandResult {
      exit_code: 1,
      stdout: """
        outside limits: 2 s (line 2), joint 3 is at 172 (limits -170 to 170)
        unreadable: line 4, expected 7 fields, but found 4
        near singular: from 6 s (line 6) to 6 s (line 6), worst 0.014128 at 6 s (line 6)

        """,
      stderr: totals(9, unjudged: 2, stretches: 1),
    }
  })
}

test "a state whose values aren't valid still has its moves" with scenarios {
  sim.allow_panics(1)
  with_tool(() => {
    Manipulability.singular_values.answer_next([-1.0; 6])
    expect run_command("testdata/ur5.geom --step 5", input: state("1", 5.0) + state("2", -5.0))
      == CommandResult {
        exit_code: 1,
        stdout: """
          not judged: 1 s (line 1), the library's values aren't valid
          near singular: from 1.500 s (between lines 1 and 2) to 1.500 s (between lines 1 and 2), worst 0.000000 at 1.500 s (between lines 1 and 2)

          """,
        stderr: totals(3, unjudged: 1, stretches: 1),
      }
  })
}

// The wrist is singular at 0, and flagged at 1 and -1. The elbow's limit is 170.
type Wrist = Int where -6 <= it <= 6
type Seconds = Int where 0 <= it <= 2
type Entry = pose(Seconds, Wrist) | bent_too_far(Seconds, Wrist) | heading | comment | garbled

fn Entry.line(self) -> Text {
  match self {
    :pose(time, wrist) => state("{time}", F64(wrist))
    :bent_too_far(time, wrist) => state("{time}", F64(wrist), elbow: 171)
    :heading => "time,1,2,3,4,5,6\n"
    :comment => "# a note\n"
    :garbled => "?\n"
  }
}

// Whether a stretch's line covers the state on this line of the stream.
fn covers(finding: Str, line: Int) -> Bool {
  if not finding.starts_with("near singular") { return false }

  // This doubles each place's line, so that a pose between two lines can be just past the first.
  places = finding.split('(').list()[1..3].map(place => {
    numbers = place.cut(')').0.words().filter_map(word => word.to_int())
    2 * numbers[0] + numbers.size - 1
  })

  places[0] <= 2 * line <= places[1]
}

test "a step never hides a finding" (entries: [Entry; 10]) with scenarios {
  input = entries.map(entry => entry.line()).join("")
  with_tool(() => {
    plain = run_command("testdata/ur5.geom", input: input).stdout
    stepped = run_command("testdata/ur5.geom --step 1.5", input: input).stdout.lines()
    for finding in plain.lines() {
      expect finding.starts_with("near singular") or stepped.has(finding)
    }

    for i, entry in entries {
      if entry is :pose(_, -1..=1) { expect stepped.any(finding => covers(finding, i + 1)) }
    }
  })
}

test "a run that passes has no wider gap than the step" (entries: [Entry; 10]) with scenarios {
  // No pose is flagged at a threshold of 0, so that many runs pass.
  recording = entries.filter(entry => entry is :pose(_, _) | :comment)
  input = recording.map(entry => entry.line()).join("")
  with_tool(() => {
    if run_command("testdata/ur5.geom -t 0 --step 1.5", input: input).exit_code != 0 { return }

    wrists = Manipulability.singular_values.calls.map(call => call.args.angles[4])
    for i in 1..wrists.size { expect wrists[i].is_near(wrists[i - 1], 1.5 + 1e-9) }
    for entry in recording {
      if entry is :pose(_, wrist) { expect wrists.has(F64(wrist)) }
    }
  })
}

test "no pose on the way to or from a breach is judged" (entries: [Entry; 10]) with scenarios {
  input = entries.map(entry => entry.line()).join("")
  with_tool(() => {
    _ = run_command("testdata/ur5.geom --step 1.5", input: input)
    expect Manipulability.singular_values.calls.all(call => call.args.angles[2] == 90.0)
  })
}

test "a signal loses nothing that the end of the input would have told" (entries: [Entry; 6])
    with scenarios {
  input = state("0", 90.0) + entries.map(entry => entry.line()).join("")
  is_open = entries.last_where(entry => entry is :pose(_, _)) is some(:pose(_, -1..=1))
  with_tool(() => {
    whole = run_command("testdata/ur5.geom", input: input)
    last = whole.stdout.lines().last() else ""
    process = start_command("testdata/ur5.geom")
    process.type_text(input)
    expect process.wait_for_exit(1s) is none

    is_closed = each(false, true)
    if is_closed { process.close_output() }
    signal: unix.SignalKind = each(:int, :term, :hup)
    process.signal(signal)
    expect process.wait_for_exit(1m) == signal.exit_code()
    expect process.stderr()
      == if is_open { "still open: {last}\n{whole.stderr}" } else { whole.stderr }
    expect is_closed or process.stdout() == whole.stdout
  })
}

test "--wrap needs --step, and takes no value" with scenarios {
  with_tool(() => {
    alone = run_command("testdata/ur5.geom --wrap clear.csv")
    expect alone.exit_code == 2 and alone.stdout == ""
    expect alone.stderr.contains("--wrap needs --step")
    expect run_command("testdata/ur5.geom --step 1 --wrap=1 clear.csv").exit_code == 2
    expect run_command("testdata/ur5.geom --step 1 --wrap clear.csv").exit_code == 0
  })
}

test "a wrapped angle is only taken for a sweep without --wrap" with scenarios {
  input = "0,0,-178.5,90,-30,90,0\n0.1,0,178.5,90,-30,90,0\n"
  with_tool(() => {
    expect run_command("testdata/ur5.geom --step 1 --wrap", input: input) == passed(4)
    expect run_command("testdata/ur5.geom --step 1", input: input) == CommandResult {
      exit_code: 1,
      stdout: """
        near singular: from 0.010 s (between lines 1 and 2) to 0.011 s (between lines 1 and 2), worst 0.003695 at 0.010 s (between lines 1 and 2)
        near singular: from 0.060 s (between lines 1 and 2) to 0.061 s (between lines 1 and 2), worst 0.003695 at 0.061 s (between lines 1 and 2)

        """,
      stderr: totals(358, stretches: 2),
    }
  })
}

test "a singular pose on the short way is found, there and back" with scenarios {
  input = """
    0,0,-60,90,-30,175.25,0
    0.1,0,-60,90,-30,-174.75,0
    0.2,0,-60,90,-30,175.25,0
    """
  with_tool(() => {
    expect run_command("testdata/ur5.geom --step 1 --wrap", input: input) == CommandResult {
      exit_code: 1,
      stdout: """
        near singular: from 0.030 s (between lines 1 and 2) to 0.060 s (between lines 1 and 2), worst 0.002823 at 0.050 s (between lines 1 and 2)
        near singular: from 0.140 s (between lines 2 and 3) to 0.170 s (between lines 2 and 3), worst 0.002823 at 0.150 s (between lines 2 and 3)

        """,
      stderr: totals(21, stretches: 2),
    }
  })
}

test "a difference of just 180 stays as written" with scenarios {
  input = """
    0,0,-60,90,-30,45.25,0
    1.8,0,-60,90,-30,-134.75,0
    3.6,0,-60,90,-30,45.25,0
    """
  with_tool(() => {
    expect run_command("testdata/ur5.geom --step 1 --wrap", input: input) == CommandResult {
      exit_code: 1,
      stdout: """
        near singular: from 0.440 s (between lines 1 and 2) to 0.470 s (between lines 1 and 2), worst 0.002820 at 0.450 s (between lines 1 and 2)
        near singular: from 3.130 s (between lines 2 and 3) to 3.160 s (between lines 2 and 3), worst 0.002820 at 3.150 s (between lines 2 and 3)

        """,
      stderr: totals(361, stretches: 2),
    }
  })
}

test "a short way past a limit is reported as one move, even if it needs no cut" with scenarios {
  input = "0,0,-60,160,-40,60,0\n1,0,-60,-160,-40,60,0\n"
  with_tool(() => {
    expect run_command("testdata/ur5.geom --step {each(40, 7)} --wrap", input: input)
      == CommandResult {
        exit_code: 1,
        stdout: "move not judged: from 0 s (line 1) to 1 s (line 2), "
          + "joint 3's short way passes its limit\n",
        stderr: totals(3, unjudged: 1),
      }

    expect Manipulability.singular_values.calls.map(call => call.args.angles[2]) == [160.0, -160.0]
  })
}

test "a logger that wraps at 360 doesn't put a joint past a limit of 360" with scenarios {
  input = "0,355,-60,90,-30,90,0\n1,5,-60,90,-30,90,0\n2,355,-60,90,-30,90,0\n"
  with_tool(() => {
    expect run_command("testdata/ur5.geom --step 1 --wrap", input: input) == passed(21)
  })
}

// The wrist is singular at each half turn, and outside its limits past two of them.
type HalfTurns = Int where -2 <= it <= 2
data Sample { time: Seconds, half_turns: HalfTurns, off: Wrist }

fn Sample.wrist(self) -> Int { 180 * @half_turns + @off }

// The fraction keeps every cut off a half turn, where the library would crash.
fn uneven(wrist: Int) -> F64 { F64(wrist) + 0.37 }

test "--wrap changes nothing unless an angle jumps over 180" (samples: [Sample; 8]) with scenarios {
  var input = "", wrist = 0
  for sample in samples {
    wrist = sample.wrist().clamp(wrist - 180, wrist + 180)
    input.add(state("{sample.time}", uneven(wrist)))
  }

  with_tool(() => {
    expect run_command("testdata/ur5.geom --step 20 --wrap", input: input)
      == run_command("testdata/ur5.geom --step 20", input: input)
  })
}

type Fate = clear | flagged | not_judged

// What a report says of the state on this line of the stream.
fn fate(report: Str, line: Int) -> Fate {
  for finding in report.lines() {
    is_about_a_pose = finding.starts_with("outside limits") or finding.starts_with("not judged")
    if is_about_a_pose and finding.contains("(line {line})") { return :not_judged }
  }

  if report.lines().any(finding => covers(finding, line)) { :flagged } else { :clear }
}

test "each state fares alike with and without --wrap" (samples: [Sample; 8]) with scenarios {
  input = samples.map(sample => state("{sample.time}", uneven(sample.wrist()))).join("")
  with_tool(() => {
    wrapped = run_command("testdata/ur5.geom --step 20 --wrap", input: input).stdout
    written = run_command("testdata/ur5.geom --step 20", input: input).stdout
    for line in 1..=samples.size { expect fate(wrapped, line) == fate(written, line) }
  })
}

test "with --wrap, a run that passes has no wider gap than the step, but for whole turns" (
  samples: [Sample; 4],
) with scenarios {
  input = samples.map(sample => state("0", uneven(sample.wrist()))).join("")
  with_tool(() => {
    if run_command("testdata/ur5.geom -t 0 --step 20 --wrap", input: input).exit_code != 0 {
      return
    }

    wrists = Manipulability.singular_values.calls.map(call => call.args.angles[4])
    for i in 1..wrists.size {
      gap = (wrists[i] - wrists[i - 1]).floor_mod(360.0)
      expect min(gap, 360.0 - gap) <= 20.0 + 1e-9
    }
  })
}

// The elbow can't pass 170, so it can't take the short way between angles that are over 180 apart.
type ElbowTens = Int where -17 <= it <= 17

test "with --wrap, just the moves that the arm can't make are reported, whatever the step" (
  elbows: [ElbowTens; 4],
) with scenarios {
  var input = "", report = ""
  for i, elbow in elbows {
    input.add(state("{i}", 90.0, elbow: 10 * elbow))
    if i > 0 and (elbow - elbows[i - 1]).abs() > 18 {
      report.add("move not judged: from {i - 1} s (line {i}) to {i} s (line {i + 1}), ")
      report.add("joint 3's short way passes its limit\n")
    }
  }

  with_tool(() => {
    result = run_command("testdata/ur5.geom -t 0 --step {each(15, 180)} --wrap", input: input)
    expect result.stdout == report and result.exit_code == if report == "" { 0 } else { 1 }
  })
}
