fn parsed(line: [u8]) -> Line { parse(4, line) }

expect parsed("0.10, 1,-2.5 ,3e1,4,5,+6") == :state(JointState {
  line: 4,
  time: Time { written: "0.10", seconds: 0.1 },
  angles: [1.0, -2.5, 30.0, 4.0, 5.0, 6.0],
})

test "blank lines, comments and headings hold no state" {
  expect parsed(each("", " \t", "# note\r", "# 0,1,2,3,4,5,6", "# time,1,2,3,4,5,6")) is :blank
  expect parsed(each("time,j1,j2,j3,j4,j5,j6", "Timestamp,1,2,3,4,5,6")) is :heading
}

test "a heading may name its columns in any way" {
  expect parsed(each("Time (s), θ1, θ2, θ3, θ4, θ5, θ6", "timeMs,a,b,c,d,e,f", "TIME,1,2,3,4,5,6"))
    is :heading
}

test "the time's column may have a unit" {
  name = each("time", "Timestamp", "time_stamp")
  unit = each("", " [s]", "/s", "_sec", "Secs", " (seconds)", "_ms", "_us", " ns ")
  expect parsed("{name}{unit},a,b,c,d,e,f") is :heading
}

table TimeName | written: Str {
  time         | "time"
  capitals     | "TIME"
  timestamp    | "Timestamp"
  seconds      | "Time (s)"
  two_words    | "time_stamp_ms"
}

table Padding | written: Str {
  nothing     | ""
  space       | " "
  mixed       | "\t  "
}

// Joins seven fields, with padding before and after each.
fn padded_line(fields: [Text], paddings: [(Padding, Padding); 7]) -> Text {
  var padded = List<Text>()
  for i, (left, right) in paddings { padded.push("{left.written}{fields[i]}{right.written}") }
  padded.join(",")
}

test "a heading is skipped however it names the time, labels the joints and spaces its fields" (
  name: TimeName,
  paddings: [(Padding, Padding); 7],
) {
  prefix = each("", "j", "Axis ")
  var fields: List<Text> = [name.written]
  for joint in 1..=6 { fields.push("{prefix}{joint}") }
  expect parsed(padded_line(fields, paddings)) is :heading
}

test "a line that numbers any joint wrongly isn't a heading" (
  name: TimeName,
  paddings: [(Padding, Padding); 7],
) {
  var fields: List<Text> = [name.written, "1", "2", "3", "4", "5", "6"]
  joint = each(1..7)
  fields[joint] = each("{joint - 1}", "{joint + 1}", "{joint}0", "{joint}.0", "j{joint}", "")
  expect parsed(padded_line(fields, paddings)) fails :bad_time
}

test "a state or a lost sample isn't taken for a heading" {
  expect parsed(
    each(
      "timeout,0,-60,90,-30,0,0",
      "timeout,1,2,3,4,5,6",
      "time,0,-60,90,-30,0,0",
      "time,j1,j2,j3,j4,j5,0",
      "time,0,j2,j3,j4,j5,j6",
      "time,j1,j2,,j4,j5,j6",
      "timeout,,,,,,",
      "timeout,nan,nan,nan,nan,nan,nan",
      "time,nan,nan,nan,nan,nan,nan",
      "noon,j1,j2,j3,j4,j5,j6",
    )
  ) fails :bad_time
}

table Trouble | ending: Str {
  timeout     | "out"
  timed_out   | "d out"
  timer       | "r expired"
  sync        | "sync lost"
  error       | "error"
}

test "a first field that gives a time or reports trouble never makes a heading" (
  seconds: Finite,
  trouble: Trouble?,
  angles: [Finite; 6],
) {
  ending = if trouble is some(known) { "{known.ending}" } else { "{seconds}{each("", "s")}" }
  var line = "{each("time", "Timestamp")}{each("", " ", "_", "=", ": ", " (")}{ending}"
  has_angles = each(true, false)
  for i, angle in angles {
    line.add(if has_angles { ",j{i + 1}={angle}" } else { ",j{i + 1}" })
  }

  expect parsed(line) fails :bad_time
}

table SpreadsheetError | written: Str {
  not_available        | "#N/A"
  value                | "#VALUE!"
  reference            | "#REF!"
  division             | "#DIV/0!"
  number               | "#NUM!"
  unknown_name         | "#NAME?"
  null                 | "#NULL!"
  narrow               | "##"
  wide                 | "###############"
}

test "a line that begins with # is a comment unless it's a state with an error for its time" (
  errors: [SpreadsheetError?; 7],
  angles: [Finite; 7],
  paddings: [(Padding, Padding); 7],
) {
  error = each(SpreadsheetError.all).written
  var fields: List<Text> = [error]
  for i in 1..7 {
    fields.push(if errors[i] is some(other) { "{other.written}" } else { "{angles[i]}" })
  }

  mark = each("", "\u{feff}")
  line = mark + padded_line(fields, paddings)
  expect parsed(line) fails :bad_time

  // With a field more or fewer, or with anything else in the first, it's a comment.
  expect parsed("{line},0") is :blank and parsed(line.cut_last(',').0) is :blank
  for first in ["#", "#{angles[0]}", "##{angles[0]}", "# {error}", "{error}0", "{error} note"] {
    fields[0] = first
    expect parsed(mark + padded_line(fields, paddings)) is :blank
  }
}

test "anything else that isn't a state is refused" {
  expect parsed("0,1,2,3,4,5") fails :wrong_field_count(6)
  expect parsed("0,1,2,3,4,5,6,7") fails :wrong_field_count(8)
  expect parsed("timeout on joint 3") fails :wrong_field_count(1)
  expect parsed("noon,1,2,3,4,5,6") fails :bad_time
  expect parsed(concat([[0xff], ",1,2,3,4,5,6"])) fails :bad_time
  expect parsed("0,1,2,{each("", "x", "nan", "inf", "1e999")},4,5,6") fails :bad_angle(3)
}

type Finite = F64 where it.is_finite()

test "a state reads back as it was written" (time: Finite, angles: [Finite; 6]) {
  fields = angles.map(angle => "{angle}").join(",")
  :state(state) = parsed("{time},{fields}") else panic("the line holds a state")
  expect state.time.written == "{time}" and state.time.seconds == time
  for i in 0..6 { expect state.angles[i] == angles[i] }
}
