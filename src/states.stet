// Reads the lines of a stream: a time in seconds and six joint angles, with commas between them.

import ./manipulability { Angles, joint_count }
import ./times { Time }

pub data JointState { line: Int, time: Time, angles: Angles }

pub fn JointState.place(self) -> Place { :state(@line, @time.written) }

// Where a pose is in the stream.
pub type Place =
  | state(line: Int, time: Text)
  | cut(earlier_line: Int, later_line: Int, time: Text)
  | unreadable_line(line: Int)

// A comment counts as blank.
pub type Line = state(JointState) | heading | blank

pub type Unreadable = wrong_field_count(Size) | bad_time | bad_angle(joint: Int)

pub fn parse(number: Int, line: [u8]) -> Line {
  spec written = (if line.starts_with("\u{feff}") { line[3..] } else { line }).trim()
  spec columns = written.parts(',')

  // Only a blank line, a comment or what may be a heading is skipped.
  claim if succeeds and result is :blank { written.is_empty() or written.starts_with("#") }
  claim if succeeds and result is :heading {
    written.starts_with_no_case_ascii("time")
      and columns.size == 7
      and is_time_name(columns[0])
      and (every i in 1..7 { columns[i].trim().to_float() is none }
        or every i in 1..7 { columns[i].trim() == [u8('0' + i)] })
  }

  // What an editor shows as a later line is never skipped as part of a comment.
  claim if succeeds and result is not :state(_) and written.starts_with("#") {
    not written.has('\r')
  }

  // A state has its line's number, and the time and the angles that the line gives, in their order.
  claim if succeeds and result is :state(state) {
    columns.size == 7
      and state.line == number
      and state.time.written.bytes == columns[0].trim()
      and identical(state.time.written.to_float(), some(state.time.seconds))
      and every i in 0..6 {
        identical(columns[i + 1].trim().to_float(), some(state.angles[i]))
      }
  }

  // Each of several joined recordings may begin with a byte-order mark.
  content = (line.strip_prefix("\u{feff}") else line).trim()
  if content.is_empty() or is_comment(content) { return :blank }

  fields = content.split(',').list()
  if fields.size != 1 + joint_count { fail Unreadable.wrong_field_count(fields.size) }

  time = fields[0].trim().utf8() else fail Unreadable.bad_time
  seconds = time.to_float() else {
    if is_heading(fields) { return :heading }
    fail Unreadable.bad_time
  }

  var angles: Angles = [0.0; joint_count]
  for i in 0..joint_count {
    angles[i] = fields[i + 1].trim().to_float() else fail Unreadable.bad_angle(i + 1)
  }

  :state(JointState { line: number, time: Time { written: time, seconds }, angles })
}

// A comment is skipped in silence, so a state whose time a spreadsheet has lost mustn't pass for
// one.
fn is_comment(content: [u8]) -> Bool {
  content.starts_with("#")
    and not content.has('\r')
    and not (is_spreadsheet_error(content.cut(',').0.trim())
      and content.split(',').count() == 1 + joint_count)
}

const spreadsheet_errors: List<Text> = [
  "#N/A", "#VALUE!", "#REF!", "#DIV/0!", "#NUM!", "#NAME?", "#NULL!",
]

// A row of # is what a spreadsheet shows for a number that's too wide for its column.
fn is_spreadsheet_error(field: [u8]) -> Bool {
  spreadsheet_errors.any(known => known.bytes == field)
    or (field.size >= 2 and field.all(byte => byte == '#'))
}

// A heading is skipped in silence, so a state whose time is garbled mustn't pass for one, and nor
// must a lost sample, such as "timeout,nan,nan,nan,nan,nan,nan".
fn is_heading(fields: [[u8]]) -> Bool {
  require fields.size == 1 + joint_count

  claim if result {
    is_time_name(fields[0])
      and (every i in 1..fields.size { fields[i].trim().to_float() is none }
        or every i in 1..fields.size { fields[i].trim() == [u8('0' + i)] })
  }

  if not is_time_name(fields[0]) { return false }

  if every i in 1..fields.size { fields[i].trim() == [u8('0' + i)] } { return true }

  every i in 1..fields.size {
    name = fields[i].trim()
    not name.is_empty() and name.to_float() is none and every j in 0..i { fields[j].trim() != name }
  }
}

const separators = ascii_set(" \t_/()[]")
const time_units: List<Text> = ["", "s", "sec", "secs", "seconds", "ms", "us", "ns"]

// Accepts "time" or "timestamp" and perhaps a unit, as in "Time (s)" or "time_stamp_ms". Separators
// are only ignored after "time", so "(time)" is refused.
fn is_time_name(field: [u8]) -> Bool {
  claim if result { field.starts_with_no_case_ascii("time") }

  if not field.starts_with_no_case_ascii("time") { return false }

  rest = field["time".size..].lower_ascii().filter(byte => not separators.has(byte))
  unit = rest.strip_prefix("stamp") else rest
  time_units.any(known => known.bytes == unit)
}
