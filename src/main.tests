// These tests run the real main, and the real library, on a simulated machine. This file has the
// options' tests, and the helpers for the others, which are in scenes/.
import server/scenarios { CommandResult, run_command }

// A UR5's wrist is singular when its fifth joint is at 0.
pub fn state(time: Str, wrist: F64, elbow: Int = 90) -> Text {
  "{time},0,-60,{elbow},-30,{wrist},0\n"
}

pub fn totals(poses: Int, unjudged: Int = 0, stretches: Int = 0) -> Text {
  "poses: {poses}, not judged: {unjudged}, flagged stretches: {stretches}\n"
}

pub fn passed(poses: Int) -> CommandResult { CommandResult { stderr: totals(poses) } }

pub fn with_tool(scene: fn()) {
  scenarios.run(main, autostart: false, files: [("clear.csv", state("0", 90.0))], scene)
}

test "a clear stream passes, from a file or from standard input" with scenarios {
  with_tool(() => {
    expect run_command("testdata/ur5.geom clear.csv") == passed(1)
    expect run_command("testdata/ur5.geom -", input: state("0", 90.0)) == passed(1)
    expect run_command("testdata/ur5.geom", input: state("0", 90.0)) == passed(1)
  })
}

test "the default threshold is 0.02" with scenarios {
  just_below = "0,0,-60,90,-30,1.778,0"
  just_above = "0,0,-60,90,-30,1.779,0"
  with_tool(() => {
    expect run_command("testdata/ur5.geom", input: just_below).stdout.contains("worst 0.019993")
    expect run_command("testdata/ur5.geom", input: just_above).exit_code == 0
    expect run_command("testdata/ur5.geom -t 1", input: just_above).stdout
      .contains("worst 0.020004")
    expect run_command("--help").stdout.contains("(0.02 by default)")
  })
}

test "the threshold can be set" with scenarios {
  with_tool(() => {
    expect run_command("testdata/ur5.geom --threshold 0.001", input: state("0", 1.0)).exit_code == 0
    expect run_command("testdata/ur5.geom -t 0.5 clear.csv").exit_code == 1
    for refused in ["-1", "nan", "inf", "x"] {
      expect run_command("testdata/ur5.geom --threshold={refused} clear.csv").exit_code == 2
    }
  })
}

test "the step is a number of 0.01 or more" with scenarios {
  with_tool(() => {
    for accepted in ["0.01", "1", "1e300"] {
      expect run_command("testdata/ur5.geom --step {accepted} clear.csv").exit_code == 0
    }

    for refused in ["0.005", "0.00999", "0", "-1", "nan", "inf", "1e999", "x", ""] {
      result = run_command("testdata/ur5.geom clear.csv --step {refused}")
      expect result.exit_code == 2 and result.stdout == "" and result.stderr.contains("step")
    }
  })
}

test "--wrap needs --step, and takes no value" with scenarios {
  with_tool(() => {
    alone = run_command("testdata/ur5.geom --wrap clear.csv")
    expect alone.exit_code == 2 and alone.stdout == ""
    expect alone.stderr.contains("--wrap needs --step")
    expect run_command("testdata/ur5.geom --step 1 --wrap=1 clear.csv").exit_code == 2
    expect run_command("testdata/ur5.geom --step 1 --wrap clear.csv").exit_code == 0
  })
}
