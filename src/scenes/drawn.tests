// Helpers for the tests that draw their streams.
import ../main { state }

// The wrist is singular at 0, and flagged at 1 and -1. The elbow's limit is 170.
pub type Wrist = Int where -6 <= it <= 6
pub type Seconds = Int where 0 <= it <= 2
pub type Entry = pose(Seconds, Wrist) | bent_too_far(Seconds, Wrist) | heading | comment | garbled

pub fn Entry.line(self) -> Text {
  match self {
    :pose(time, wrist) => state("{time}", F64(wrist))
    :bent_too_far(time, wrist) => state("{time}", F64(wrist), elbow: 171)
    :heading => "time,1,2,3,4,5,6\n"
    :comment => "# a note\n"
    :garbled => "?\n"
  }
}

// Whether a stretch's line covers the state on this line of the stream.
pub fn covers(finding: Str, line: Int) -> Bool {
  if not finding.starts_with("near singular") { return false }

  // This doubles each place's line, so that a pose between two lines can be just past the first.
  places = finding.split('(').list()[1..3].map(place => {
    numbers = place.cut(')').0.words().filter_map(word => word.to_int())
    2 * numbers[0] + numbers.size - 1
  })

  places[0] <= 2 * line <= places[1]
}
