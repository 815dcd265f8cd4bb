// How poses are judged, and gathered into stretches.
import sim
import server/scenarios { CommandResult, run_command }
import ../main { state, totals, with_tool }
import ../manipulability { Manipulability }

test "each stretch is reported, in meters or in millimeters" with scenarios {
  input = "time,j1,j2,j3,j4,j5,j6\n"
    + state("0.0", 20.0)
    + state("0.1", 1.0)
    + state("0.2", 0.0)
    + state("0.3", -1.0)
    + state("0.4", -20.0)
    + state("0.5", 1.0)
  with_tool(() => {
    expect run_command("testdata/{each("ur5", "ur5_mm")}.geom", input: input) == CommandResult {
      exit_code: 1,
      stdout: """
        near singular: from 0.1 s (line 3) to 0.3 s (line 5), worst 0.000000 at 0.2 s (line 4)
        near singular: from 0.5 s (line 7) to 0.5 s (line 7), worst 0.011266 at 0.5 s (line 7)

        """,
      stderr: totals(6, stretches: 2),
    }
  })
}

test "a singular state outside its limits is reported, and not flagged" with scenarios {
  with_tool(() => {
    expect run_command("testdata/ur5.geom", input: state("7", 720.0, elbow: -171))
      == CommandResult {
        exit_code: 1,
        stdout: "outside limits: 7 s (line 1), joint 3 is at -171 (limits -170 to 170), "
          + "joint 5 is at 720 (limits -360 to 360)\n",
        stderr: totals(1, unjudged: 1),
      }
  })
}

test "a pose whose values aren't valid is reported, and doesn't pass" with scenarios {
  sim.allow_panics(1)
  with_tool(() => {
    Manipulability.singular_values.answer_next([6.0, 5.0, 4.0, 3.0, each(-1.0, 0.0), 1.0])
    expect run_command("testdata/ur5.geom", input: state("1", 90.0) + state("2", 90.0))
      == CommandResult {
        exit_code: 1,
        stdout: "not judged: 1 s (line 1), the library's values aren't valid\n",
        stderr: totals(2, unjudged: 1),
      }
  })
}

test "an unreadable line is reported, and the stretch goes on" with scenarios {
  with_tool(() => {
    expect run_command(
      "testdata/ur5.geom",
      input: state("1", 0.0) + "2,0,-6\n" + state("3", 1.0),
    ).stdout == """
      unreadable: line 2, expected 7 fields, but found 3
      near singular: from 1 s (line 1) to 3 s (line 3), worst 0.000000 at 1 s (line 1), with 1 pose not judged

      """
  })
}

test "a stretch runs on across lines that aren't judged, for any reason" with scenarios {
  input = """
    1,0,-60,90,-30,1,0
    2,0,nan,90,-30,0,0
    3,0,-60,90,-30,0,
    4,361,-60,-170.5,-30,0,0
    5,0,-60,90,-30,0,0,0
     6 , 360 , -60 , 90 , -30 , +5e-1 , 0
    7,0,-60,90,-30,90,0
    """
  with_tool(() => {
    expect run_command("testdata/ur5.geom -", input: input) == CommandResult {
      exit_code: 1,
      stdout: """
        unreadable: line 2, joint 2's angle isn't a number
        unreadable: line 3, joint 6's angle isn't a number
        outside limits: 4 s (line 4), joint 1 is at 361 (limits -360 to 360), joint 3 is at -170.5 (limits -170 to 170)
        unreadable: line 5, expected 7 fields, but found 8
        near singular: from 1 s (line 1) to 6 s (line 6), worst 0.005638 at 6 s (line 6), with 4 poses not judged

        """,
      stderr: totals(7, unjudged: 4, stretches: 1),
    }
  })
}
