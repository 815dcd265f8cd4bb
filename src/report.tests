import ./stretches { FlaggedPose }

const place = Place.state(4, "0.25")

test "each reason for not judging a pose has its own words" {
  expect unjudged_line(place, :library_crashed)
    == "not judged: 0.25 s (line 4), the library crashed"
  expect unjudged_line(place, :invalid_values)
    == "not judged: 0.25 s (line 4), the library's values aren't valid"
  expect unjudged_line(place, :outside_limits([
    Breach { joint: 2, angle: 9.5, low: -1.0, high: 9.0 },
  ])) == "outside limits: 0.25 s (line 4), joint 2 is at 9.5 (limits -1 to 9)"
  expect unjudged_line(:unreadable_line(4), :unreadable(:wrong_field_count(3)))
    == "unreadable: line 4, expected 7 fields, but found 3"
  expect unjudged_line(:unreadable_line(4), :unreadable(:bad_time))
    == "unreadable: line 4, the time isn't a number"
  expect unjudged_line(:unreadable_line(4), :unreadable(:bad_angle(5)))
    == "unreadable: line 4, joint 5's angle isn't a number"
}

fn flagged(line: Int, time: Str, value: F64) -> FlaggedPose {
  FlaggedPose { place: :state(line, time), value }
}

test "a stretch's line has its start, its end and its worst pose" {
  stretch = Stretch {
    start: flagged(1, "0.1", 0.015),
    end: flagged(9, "0.9", 0.019),
    worst: flagged(5, "0.5", 0.0012346),
    unjudged: 0,
  }

  line = "near singular: from 0.1 s (line 1) to 0.9 s (line 9), worst 0.001235 at 0.5 s (line 5)"
  expect stretch_line(stretch) == line
  expect stretch_line(Stretch { ..stretch, unjudged: 1 }) == "{line}, with 1 pose not judged"
  expect stretch_line(Stretch { ..stretch, unjudged: 2 }) == "{line}, with 2 poses not judged"
}

test "a pose between two states is named by both of their lines" {
  between = Place.cut(3, 4, "0.045")
  name = "0.045 s (between lines 3 and 4)"
  pose = FlaggedPose { place: between, value: 0.01 }
  expect stretch_line(Stretch { start: pose, end: pose, worst: pose, unjudged: 0 })
    == "near singular: from {name} to {name}, worst 0.010000 at {name}"
  expect unjudged_line(between, :library_crashed) == "not judged: {name}, the library crashed"
  expect unjudged_line(between, :invalid_values)
    == "not judged: {name}, the library's values aren't valid"
}

test "a move that isn't judged is named by both of its states" {
  from = Place.state(3, "0.50")
  expect unjudged_line(place, :bad_move(from, :time_goes_back))
    == "move not judged: from 0.50 s (line 3) to 0.25 s (line 4), the time goes back"
  expect unjudged_line(place, :bad_move(from, :too_long))
    == "move not judged: from 0.50 s (line 3) to 0.25 s (line 4), it's too long"
  expect unjudged_line(place, :bad_move(from, :passes_limit(3)))
    == "move not judged: from 0.50 s (line 3) to 0.25 s (line 4), joint 3's short way passes its limit"
}
