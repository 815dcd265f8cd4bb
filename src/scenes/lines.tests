// Headings, comments and joined recordings.
import server/scenarios { CommandResult, run_command }
import ../main { passed, state, totals, with_tool }

test "a clean recording passes under a numbered heading" with scenarios {
  input =
    "time, 1, 2, 3, 4, 5, 6\n" + state("0", 90.0) + "Time (s),1,2,3,4,5,6\n" + state("1", 90.0)
  with_tool(() => {
    expect run_command("testdata/ur5.geom", input: input) == passed(2)
  })
}

test "a numbered heading has to name the time, and have its numbers in order" with scenarios {
  input = "time, 2, 1, 3, 4, 5, 6\ntimeout, 1, 2, 3, 4, 5, 6\n" + state("0", 90.0)
  with_tool(() => {
    expect run_command("testdata/ur5.geom", input: input) == CommandResult {
      exit_code: 1,
      stdout: """
        unreadable: line 1, the time isn't a number
        unreadable: line 2, the time isn't a number

        """,
      stderr: totals(3, unjudged: 2),
    }
  })
}

test "a state whose time begins like a heading doesn't pass" with scenarios {
  with_tool(() => {
    expect run_command("testdata/ur5.geom", input: state("0", 90.0) + state("timeout", 0.0))
      == CommandResult {
        exit_code: 1,
        stdout: "unreadable: line 2, the time isn't a number\n",
        stderr: totals(2, unjudged: 1),
      }
  })
}

test "a state in another notation, or a message about a lost one, doesn't pass" with scenarios {
  line = each(
    "time=2,j1=0,j2=-60,j3=90,j4=-30,j5=0,j6=0",
    "timeout: no reply from j1, j2, j3, j4, j5, j6, retrying",
  )
  with_tool(() => {
    expect run_command("testdata/ur5.geom", input: state("0", 90.0) + line) == CommandResult {
      exit_code: 1,
      stdout: "unreadable: line 2, the time isn't a number\n",
      stderr: totals(2, unjudged: 1),
    }
  })
}

test "a state whose time is a spreadsheet's error doesn't pass for a comment" with scenarios {
  input = """
    0,0,-60,90,-30,5,0
    #N/A,0,-60,90,-30,0,0
    2,0,-60,90,-30,5,0
    ########, 0, -60, 90, -30, 0, 0
    #VALUE!,#VALUE!,#VALUE!,#VALUE!,#VALUE!,#VALUE!,#VALUE!
    5,0,-60,90,-30,-5,0
    """
  with_tool(() => {
    expect run_command("testdata/ur5.geom --step 1", input: input) == CommandResult {
      exit_code: 1,
      stdout: """
        unreadable: line 2, the time isn't a number
        unreadable: line 4, the time isn't a number
        unreadable: line 5, the time isn't a number

        """,
      stderr: totals(6, unjudged: 3),
    }
  })
}

test "any other comment is skipped, even a state that's commented out" with scenarios {
  input = """
    ########
    # time,j1,j2,j3,j4,j5,j6
    0,0,-60,90,-30,5,0
    #1,0,-60,90,-30,0,0
    #N/A means no sample
    2,0,-60,90,-30,7,0
    """
  with_tool(() => {
    expect run_command("testdata/ur5.geom --step 1", input: input) == passed(3)
  })
}

test "a comment that ends with a bare CR doesn't hide the states after it" with scenarios {
  second_recording = ("# second run\n" + state("1", 0.0) + state("2", 0.0)).replace("\n", "\r")
  with_tool(() => {
    expect run_command("testdata/ur5.geom", input: state("0", 90.0) + second_recording)
      == CommandResult {
        exit_code: 1,
        stdout: "unreadable: line 2, expected 7 fields, but found 13\n",
        stderr: totals(2, unjudged: 1),
      }
  })
}

test "a line that's only nearly a heading or a comment is reported" with scenarios {
  input = """
    TIME_STAMP [ms],a,b,c,d,e,f
    (time),a,b,c,d,e,f
    time,a,b,c,d,e,a
    time_min,a,b,c,d,e,f
    #n/a,0,-60,90,-30,0,0
     #REF! ,0,-60,90,-30,0,0
    0,0,-60,90,-30,90,0
    # next\r1,0,-60,90,-30,0,0\r2,0,-60,90,-30,0,0
    """
  with_tool(() => {
    expect run_command("testdata/ur5.geom", input: input) == CommandResult {
      exit_code: 1,
      stdout: """
        unreadable: line 2, the time isn't a number
        unreadable: line 3, the time isn't a number
        unreadable: line 4, the time isn't a number
        unreadable: line 6, the time isn't a number
        unreadable: line 8, expected 7 fields, but found 13

        """,
      stderr: totals(6, unjudged: 5),
    }
  })
}

const byte_order_mark = "\u{feff}"

test "a joined recording may begin with a byte-order mark" with scenarios {
  input = byte_order_mark + state("1", 90.0) + byte_order_mark + state("2", 0.0)
  with_tool(() => {
    expect run_command("testdata/ur5.geom", input: input).stdout
      == "near singular: from 2 s (line 2) to 2 s (line 2), worst 0.000000 at 2 s (line 2)\n"
  })
}

test "one stretch can span two joined recordings" with scenarios {
  recordings = """
    {byte_order_mark}Time (s),j1,j2,j3,j4,j5,j6
    0,0,-60,90,-30,20,0
    1,0,-60,90,-30,4,0
    {byte_order_mark}# second run
    {byte_order_mark}0.5,0,-60,90,-30,3,0
    1.5,0,-60,90,-30,20,0
    2.5,0,-60,90,-30,-2,0
    """
  with_tool(() => {
    scenarios.write_file("joined.csv", recordings.replace("\n", "\r\n"))
    expect run_command("testdata/ur5.geom joined.csv -t 0.05") == CommandResult {
      exit_code: 1,
      stdout: """
        near singular: from 1 s (line 3) to 0.5 s (line 5), worst 0.033609 at 0.5 s (line 5)
        near singular: from 2.5 s (line 7) to 2.5 s (line 7), worst 0.022615 at 2.5 s (line 7)

        """,
      stderr: totals(5, stretches: 2),
    }
  })
}

table Opening | line: Str {
  state       | "0,0,-60,90,-30,90,0"
  heading     | "time,j1,j2,j3,j4,j5,j6"
  numbers     | "time,1,2,3,4,5,6"
  comment     | "# cell 4"
  blank       | ""
}

data Recording { has_mark: Bool, has_crlf: Bool, opening: Opening }

fn Recording.contents(self) -> Text {
  text = "{if @has_mark { byte_order_mark } else { "" }}{@opening.line}\n{state("1", 90.0)}"
  if @has_crlf { text.replace("\n", "\r\n") } else { text }
}

test "recordings that pass alone pass when joined" (recordings: [Recording; 3]) with scenarios {
  poses = 3 + recordings.count(recording => recording.opening is :state)
  with_tool(() => {
    joined = recordings.map(recording => recording.contents()).join("")
    expect run_command("testdata/ur5.geom", input: joined) == passed(poses)
  })
}
