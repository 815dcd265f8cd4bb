// The words of the report.

import ./moves { Obstacle }
import ./states { Place, Unreadable }
import ./stretches { Stretch }
import ./verdicts { Breach, Reason }

pub fn stretch_line(stretch: Stretch) -> Text {
  spec start = place_text(stretch.start.place)
  spec end = place_text(stretch.end.place)
  spec lowest = stretch.worst
  claim result.starts_with(
    "near singular: from {start} to {end}, worst {lowest.value.to_fixed(6)} at {place_text(lowest.place)}"
  )

  span = "from {place_text(stretch.start.place)} to {place_text(stretch.end.place)}"
  worst = "worst {stretch.worst.value.to_fixed(6)} at {place_text(stretch.worst.place)}"
  gaps = if stretch.unjudged == 0 {
    ""
  } else {
    ", with {stretch.unjudged.with_noun("pose", "poses")} not judged"
  }

  "near singular: {span}, {worst}{gaps}"
}

pub fn unjudged_line(place: Place, reason: Reason) -> Text {
  // Whatever the reason, the line says that something is wrong, and where.
  claim result.starts_with(match reason {
    :outside_limits(_) => "outside limits: {place_text(place)}, "
    :unreadable(_) => "unreadable: {place_text(place)}, "
    :bad_move(from, _) => "move not judged: from {place_text(from)} to {place_text(place)}, "
    else => "not judged: {place_text(place)}, "
  })

  match reason {
    :outside_limits(breaches) =>
      "outside limits: {place_text(place)}, {breaches.map(breach_text).join(", ")}"
    :unreadable(problem) => "unreadable: {place_text(place)}, {unreadable_text(problem)}"
    :library_crashed => "not judged: {place_text(place)}, the library crashed"
    :invalid_values => "not judged: {place_text(place)}, the library's values aren't valid"
    :bad_move(from, obstacle) =>
      "move not judged: from {place_text(from)} to {place_text(place)}, {obstacle_text(obstacle)}"
  }
}

fn place_text(place: Place) -> Text {
  claim result == match place {
    :state(line, time) => "{time} s (line {line})"
    :cut(earlier, later, time) => "{time} s (between lines {earlier} and {later})"
    :unreadable_line(line) => "line {line}"
  }

  match place {
    :state(line, time) => "{time} s (line {line})"
    :cut(earlier, later, time) => "{time} s (between lines {earlier} and {later})"
    :unreadable_line(line) => "line {line}"
  }
}

fn breach_text(breach: Breach) -> Text {
  "joint {breach.joint} is at {breach.angle} (limits {breach.low} to {breach.high})"
}

fn unreadable_text(problem: Unreadable) -> Text {
  match problem {
    :wrong_field_count(count) => "expected 7 fields, but found {count}"
    :bad_time => "the time isn't a number"
    :bad_angle(joint) => "joint {joint}'s angle isn't a number"
  }
}

fn obstacle_text(obstacle: Obstacle) -> Text {
  match obstacle {
    :time_goes_back => "the time goes back"
    :too_long => "it's too long"
    :passes_limit(joint) => "joint {joint}'s short way passes its limit"
  }
}
