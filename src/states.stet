// Reads the lines of a stream: a time in seconds and six joint angles, with commas between them.

import ./manipulability { Angles, joint_count }

// The time only labels a pose, so it's kept as it was written.
pub data JointState { time: Text, angles: Angles }

pub type Unreadable = wrong_field_count(Size) | bad_time | bad_angle(joint: Int)

pub Unreadable is Shown {
  fn text(self) -> Text {
    match self {
      :wrong_field_count(count) => "expected 7 fields, but found {count}"
      :bad_time => "the time isn't a number"
      :bad_angle(joint) => "joint {joint}'s angle isn't a number"
    }
  }
}

// Returns none for a blank line, a comment or a heading.
pub fn parse(line: [u8]) -> JointState? {
  content = line.trim()
  if content.is_empty() or content.starts_with("#") { return none }

  fields = content.split(',').list()
  if fields.size != 1 + joint_count { fail Unreadable.wrong_field_count(fields.size) }

  time = fields[0].trim().utf8() else fail Unreadable.bad_time
  if time.lower_ascii().starts_with("time") { return none }
  if time.to_float() is none { fail Unreadable.bad_time }

  var angles: Angles = [0.0; joint_count]
  for i in 0..joint_count {
    angles[i] = fields[i + 1].trim().to_float() else fail Unreadable.bad_angle(i + 1)
  }

  JointState { time, angles }
}
