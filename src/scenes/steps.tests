// The moves between states, with --step.
import sim
import server/scenarios { CommandResult, run_command }
import ../main { passed, state, totals, with_tool }
import ../manipulability { Manipulability }
import ./drawn { Entry, covers }

test "a singular pose between two states is only found with a step" with scenarios {
  input = "time,j1,j2,j3,j4,j5,j6\n0.0,0,-60,90,-30,5.25,0\n# a note\n\n0.1,0,-60,90,-30,-4.75,0\n"
  with_tool(() => {
    expect run_command("testdata/ur5.geom", input: input) == passed(2)
    expect run_command("testdata/ur5.geom --step 1", input: input) == CommandResult {
      exit_code: 1,
      stdout: "near singular: from 0.040 s (between lines 2 and 5) "
        + "to 0.070 s (between lines 2 and 5), worst 0.002820 at 0.050 s (between lines 2 and 5)\n",
      stderr: totals(11, stretches: 1),
    }
  })
}

test "the poses between states start and end stretches, and angles aren't wrapped" with scenarios {
  input = """
    0,0,-60,90,-30,0.5,0
    1,0,-60,90,-30,3.5,0
    2,0,-60,90,-30,179,0
    3,0,-60,90,-30,-179.5,0
    """
  with_tool(() => {
    expect run_command("testdata/ur5.geom --step 2", input: input) == CommandResult {
      exit_code: 1,
      stdout: """
        near singular: from 0 s (line 1) to 0 s (line 1), worst 0.005638 at 0 s (line 1)
        near singular: from 2 s (line 3) to 2 s (line 3), worst 0.011266 at 2 s (line 3)
        near singular: from 2.494 s (between lines 3 and 4) to 2.500 s (between lines 3 and 4), worst 0.002823 at 2.500 s (between lines 3 and 4)
        near singular: from 3 s (line 4) to 3 s (line 4), worst 0.005647 at 3 s (line 4)

        """,
      stderr: totals(271, stretches: 4),
    }
  })
}

test "a move whose time goes back is reported, unless a heading hides it" with scenarios {
  input = """
    5,0,-60,90,-30,5.25,0
    time,1,2,3,4,5,6
    0.2,0,-60,90,-30,-4.75,0
    0.1,0,-60,90,-30,5.25,0
    0.1,0,-60,90,-30,-4.75,0
    0.05,0,-60,90,-30,-5.5,0
    """
  with_tool(() => {
    expect run_command("testdata/ur5.geom --step 1", input: input) == CommandResult {
      exit_code: 1,
      stdout: """
        move not judged: from 0.2 s (line 3) to 0.1 s (line 4), the time goes back
        near singular: from 0.100 s (between lines 4 and 5) to 0.100 s (between lines 4 and 5), worst 0.002820 at 0.100 s (between lines 4 and 5)

        """,
      stderr: totals(15, unjudged: 1, stretches: 1),
    }
  })
}

test "there's no move past an unreadable line or a state outside its limits" with scenarios {
  input = """
    1,0,-60,90,-30,5.25,0
    2,0,-60,172,-30,-4.75,0
    3,0,-60,90,-30,5.25,0
    4,0,-60,90
    5,0,-60,90,-30,-4.75,0
    6,0,-60,90,-30,-1.25,0
    """
  with_tool(() => {
    expect run_command("testdata/ur5.geom --step 1", input: input) == CommandResult {
      exit_code: 1,
      stdout: """
        outside limits: 2 s (line 2), joint 3 is at 172 (limits -170 to 170)
        unreadable: line 4, expected 7 fields, but found 4
        near singular: from 6 s (line 6) to 6 s (line 6), worst 0.014128 at 6 s (line 6)

        """,
      stderr: totals(9, unjudged: 2, stretches: 1),
    }
  })
}

test "a state whose values aren't valid still has its moves" with scenarios {
  sim.allow_panics(1)
  with_tool(() => {
    Manipulability.singular_values.answer_next([-1.0; 6])
    expect run_command("testdata/ur5.geom --step 5", input: state("1", 5.0) + state("2", -5.0))
      == CommandResult {
        exit_code: 1,
        stdout: """
          not judged: 1 s (line 1), the library's values aren't valid
          near singular: from 1.500 s (between lines 1 and 2) to 1.500 s (between lines 1 and 2), worst 0.000000 at 1.500 s (between lines 1 and 2)

          """,
        stderr: totals(3, unjudged: 1, stretches: 1),
      }
  })
}

test "a step never hides a finding" (entries: [Entry; 10]) with scenarios {
  input = entries.map(entry => entry.line()).join("")
  with_tool(() => {
    plain = run_command("testdata/ur5.geom", input: input).stdout
    stepped = run_command("testdata/ur5.geom --step 1.5", input: input).stdout.lines()
    for finding in plain.lines() {
      expect finding.starts_with("near singular") or stepped.has(finding)
    }

    for i, entry in entries {
      if entry is :pose(_, -1..=1) { expect stepped.any(finding => covers(finding, i + 1)) }
    }
  })
}

test "a run that passes has no wider gap than the step" (entries: [Entry; 10]) with scenarios {
  // No pose is flagged at a threshold of 0, so that many runs pass.
  recording = entries.filter(entry => entry is :pose(_, _) | :comment)
  input = recording.map(entry => entry.line()).join("")
  with_tool(() => {
    if run_command("testdata/ur5.geom -t 0 --step 1.5", input: input).exit_code != 0 { return }

    wrists = Manipulability.singular_values.calls.map(call => call.args.angles[4])
    for i in 1..wrists.size { expect wrists[i].is_near(wrists[i - 1], 1.5 + 1e-9) }
    for entry in recording {
      if entry is :pose(_, wrist) { expect wrists.has(F64(wrist)) }
    }
  })
}

test "no pose on the way to or from a breach is judged" (entries: [Entry; 10]) with scenarios {
  input = entries.map(entry => entry.line()).join("")
  with_tool(() => {
    _ = run_command("testdata/ur5.geom --step 1.5", input: input)
    expect Manipulability.singular_values.calls.all(call => call.args.angles[2] == 90.0)
  })
}
