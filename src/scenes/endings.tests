// Runs that end without a verdict: with nothing to judge, with lost output or by a signal.
import unix
import server/scenarios { CommandResult, run_command, start_command }
import ../main { state, totals, with_tool }
import ./drawn { Entry }

fn refusal(message: Str) -> CommandResult {
  CommandResult { exit_code: 2, stderr: "singularity-monitor: {message}\n" }
}

test "a run with nothing to judge doesn't pass" with scenarios {
  with_tool(() => {
    for input in ["# nothing\n", "time,j1,j2,j3,j4,j5,j6\n\n# the logger never started\n"] {
      expect run_command("testdata/ur5.geom", input: input)
        == refusal("the stream has no joint states")
    }

    expect run_command("testdata/ur5.geom gone.csv") == refusal("gone.csv: no such file or folder")
    expect run_command("testdata/five_joints.geom clear.csv")
      == refusal("testdata/five_joints.geom: expected six joints, but found 5")
  })
}

test "a report that can't be written stops the run" with scenarios {
  with_tool(() => {
    process = start_command("testdata/ur5.geom --threshold 1 clear.csv")
    process.close_output()
    expect process.wait_for_exit(1m) == 2
  })
}

test "a signal tells of the open stretch and the totals, though the output is closed"
    with scenarios {
  with_tool(() => {
    process = start_command("testdata/ur5.geom")
    process.type_text(state("1", 0.0))
    expect process.wait_for_exit(1s) is none
    process.close_output()
    process.signal(:int)
    expect process.wait_for_exit(1m) == 130
    stretch = "near singular: from 1 s (line 1) to 1 s (line 1), worst 0.000000 at 1 s (line 1)"
    expect process.stderr() == "still open: {stretch}\n{totals(1, stretches: 1)}"
  })
}

test "a signal loses nothing that the end of the input would have told" (entries: [Entry; 6])
    with scenarios {
  input = state("0", 90.0) + entries.map(entry => entry.line()).join("")
  is_open = entries.last_where(entry => entry is :pose(_, _)) is some(:pose(_, -1..=1))
  with_tool(() => {
    whole = run_command("testdata/ur5.geom", input: input)
    last = whole.stdout.lines().last() else ""
    process = start_command("testdata/ur5.geom")
    process.type_text(input)
    expect process.wait_for_exit(1s) is none

    is_closed = each(false, true)
    if is_closed { process.close_output() }
    signal: unix.SignalKind = each(:int, :term, :hup)
    process.signal(signal)
    expect process.wait_for_exit(1m) == signal.exit_code()
    expect process.stderr()
      == if is_open { "still open: {last}\n{whole.stderr}" } else { whole.stderr }
    expect is_closed or process.stdout() == whole.stdout
  })
}
