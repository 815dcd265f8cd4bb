// The times that the report gives to cuts.
import server/scenarios { CommandResult, run_command }
import ../main { totals, with_tool }

// The report on recordings of two states each, with headings between them, if each has one cut and
// it's flagged. It takes the cuts' times.
fn report_of_cuts(times: [Str]) -> Text {
  var report = ""
  for i, time in times {
    cut = "{time} s (between lines {3 * i + 1} and {3 * i + 2})"
    report.add("near singular: from {cut} to {cut}, worst 0.002820 at {cut}\n")
  }

  report
}

test "a tie in a cut's time is rounded away from zero, by the times as written" with scenarios {
  input = """
    -1.001,0,-60,90,-30,5.25,0
    -1.000,0,-60,90,-30,-4.75,0
    time,1,2,3,4,5,6
    1.000,0,-60,90,-30,5.25,0
    1.001,0,-60,90,-30,-4.75,0
    time,1,2,3,4,5,6
    1.0,0,-60,90,-30,5.25,0
    1.0009998,0,-60,90,-30,-4.75,0
    time,1,2,3,4,5,6
    1767225600.002,0,-60,90,-30,5.25,0
    1767225600.003,0,-60,90,-30,-4.75,0
    """
  report = report_of_cuts(["-1.001", "1.001", "1.000", "1767225600.003"])
  with_tool(() => {
    expect run_command("testdata/ur5.geom --step 5", input: input)
      == CommandResult { exit_code: 1, stdout: report, stderr: totals(12, stretches: 4) }
  })
}

test "times at the edge of what's exact still name their cuts" with scenarios {
  // The last move goes back in time, by too little to be noticed.
  input = """
    0.1,0,-60,90,-30,5.25,0
    0.30000000000000004,0,-60,90,-30,-4.75,0
    time,1,2,3,4,5,6
    -0.0002,0,-60,90,-30,5.25,0
    0,0,-60,90,-30,-4.75,0
    time,1,2,3,4,5,6
    1767225600002,0,-60,90,-30,5.25,0
    1767225600003,0,-60,90,-30,-4.75,0
    time,1,2,3,4,5,6
    1767225600.0000001,0,-60,90,-30,5.25,0
    1767225600,0,-60,90,-30,-4.75,0
    """
  report = report_of_cuts(["0.200", "0.000", "1767225600002.500", "1767225600.000"])
  with_tool(() => {
    expect run_command("testdata/ur5.geom --step 5", input: input)
      == CommandResult { exit_code: 1, stdout: report, stderr: totals(12, stretches: 4) }
  })
}

test "both ends of a stretch may be ties" with scenarios {
  input = "0.03,0,-60,90,-30,2.1,0\n0.04,0,-60,90,-30,-1.9,0\n"
  with_tool(() => {
    expect run_command("testdata/ur5.geom --step 1", input: input) == CommandResult {
      exit_code: 1,
      stdout: "near singular: from 0.033 s (between lines 1 and 2) "
        + "to 0.038 s (between lines 1 and 2), worst 0.001128 at 0.035 s (between lines 1 and 2)\n",
      stderr: totals(5, stretches: 1),
    }
  })
}
