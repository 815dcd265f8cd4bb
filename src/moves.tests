import ./times { Time }
import ./ways { Hundredths }

fn move_between(from: Angles, to: Angles, start: F64 = 0.0, end: F64 = 1.0) -> Move {
  Move {
    from: JointState { line: 3, time: Time { written: "{start}", seconds: start }, angles: from },
    to: JointState { line: 7, time: Time { written: "{end}", seconds: end }, angles: to },
  }
}

// A move in which every joint makes the same turn.
fn turn(from: F64, to: F64, start: F64 = 0.0, end: F64 = 1.0) -> Move {
  move_between([from; 6], [to; 6], start, end)
}

fn limited_to(low: F64, high: F64) -> Geometry {
  Geometry { reach: 1.0, joints: [ways.limited_to(low, high); 6] }
}

const unlimited = limited_to(F64.min_value(), F64.max_value())

fn plan_as_written(move: Move, step: Step, geometry: Geometry = unlimited) -> Plan {
  move.plan(Stepping { step, wraps: false }, geometry)
}

fn plan_short_way(move: Move, geometry: Geometry, step: Step = 1.0) -> Plan {
  move.plan(Stepping { step, wraps: true }, geometry)
}

fn Move.parts_at(self, step: Step) -> Parts { plan_as_written(self, step).parts }

test "the joint that turns the most decides the parts" {
  var to: Angles = [1.0, -2.0, 0.0, 2.5, -1.0, 0.5]
  to[each(0..6)] = each(6.5, -6.5, 7.0)
  expect move_between([0.0; 6], to).parts_at(1.0) == 7
}

test "each part may be a billionth of a degree more than the step" {
  expect turn(30.8, 31.1).parts_at(0.1) == 3
  expect turn(0.0, 1.0000000009).parts_at(1.0) == 1
  expect turn(0.0, 1.0000000011).parts_at(1.0) == 2
  expect turn(0.0, 10.000000009).parts_at(1.0) == 10
  expect turn(0.0, 10.000000011).parts_at(1.0) == 11
}

test "a move may have 100,000 parts, and no more" {
  expect turn(0.0, 1000.0).parts_at(0.01) == 100_000
  expect turn(0.0, each(1000.001, -1000.001, 1e300)).parts_at(0.01) fails :too_long
  expect turn(-1.7e308, 1.7e308).parts_at(1.0) fails :too_long
}

test "a time that goes back only matters to a move that needs a cut, however long" {
  expect turn(0.0, each(1.5, 1e9), start: 2.0, end: 1.0).parts_at(1.0) fails :time_goes_back
  expect turn(0.0, each(0.0, 1.0), start: 2.0, end: 1.0).parts_at(1.0) == 1
  expect turn(0.0, 1.5, start: 2.0, end: 2.0).parts_at(1.0) == 2
}

test "the angles and the time change steadily, and aren't wrapped" {
  move = move_between([170.0, 0.0, 1.0, 180.0, -8.0, 4.0], [-170.0, 4.0, 1.0, 180.0, 0.0, -4.0])
  plan = plan_as_written(move, 85.0)
  expect plan.cut(1)
    == Cut { place: :cut(3, 7, "0.250"), angles: [85.0, 1.0, 1.0, 180.0, -6.0, 2.0] }

  expect plan.cut(2).angles == [0.0, 2.0, 1.0, 180.0, -4.0, 0.0]
}

type Finite = F64 where it.is_finite()

test "a cut is never past either end" (from: Finite, to: Finite, parts: Parts) {
  if parts == 1 { return }
  plan = Plan { ..plan_as_written(turn(0.0, 0.0), 1.0), start: [from; 6], end: [to; 6], parts }
  angle = plan.cut(each(1, parts / 2, parts - 1)).angles[0]
  expect min(from, to) <= angle <= max(from, to)
}

type StepHundredths = Int where 1 <= it <= 1000

fn to_degrees(hundredths: [Hundredths; 6]) -> Angles {
  var angles: Angles = [0.0; 6]
  for i, angle in hundredths { angles[i] = F64(angle) / 100.0 }
  angles
}

test "a move is cut as exact arithmetic would cut it" (
  from: [Hundredths; 6],
  to: [Hundredths; 6],
  step: StepHundredths,
) {
  var parts = 1
  for i in 0..6 { parts = max(parts, (to[i] - from[i]).abs().ceil_div(step)) }

  plan = plan_as_written(move_between(to_degrees(from), to_degrees(to)), F64(step) / 100.0)
  expect plan.parts == parts
  for done in 1..parts {
    for i, angle in plan.cut(done).angles {
      exact = F64(from[i] * (parts - done) + to[i] * done) / F64(100 * parts)
      expect angle.is_near(exact, 1e-12)
    }
  }
}

test "each joint goes its own short way" {
  from = [170.0, 0.1, -170.0, 0.0, 5.25, 176.0]
  expect plan_short_way(move_between(from, [-170.0, 0.3, 170.0, 180.0, -4.75, -174.0]), unlimited)
    == plan_as_written(move_between(from, [190.0, 0.3, -190.0, 180.0, -4.75, 186.0]), 1.0)
}

test "a difference that overflows is still too long" {
  expect plan_short_way(turn(-1.7e308, 1.7e308), unlimited) fails :too_long
}

test "a short way may end a billionth of a degree past a limit, and is then snapped to it" {
  sign = each(1.0, -1.0)
  geometry = limited_to(-180.0, 180.0)
  plan = plan_short_way(turn(sign * 175.0, sign * each(-180.0, -179.9999999991)), geometry)
  expect plan == plan_as_written(turn(sign * 175.0, sign * 180.0), 1.0)
  expect plan.start == [sign * 175.0; 6] and plan.end == [sign * 180.0; 6] and plan.parts == 5
  expect plan_short_way(turn(sign * 175.0, sign * -179.9999999989), geometry) fails :passes_limit(1)
}

test "a short way a whole turn away may start a billionth of a degree past a limit" {
  geometry = limited_to(-180.0, 180.0)
  expect plan_short_way(turn(179.9999999991, -175.0), geometry).start == [-180.0; 6]
  expect plan_short_way(turn(179.9999999989, -175.0), geometry) fails :passes_limit(1)
}

test "the first joint that passes a limit is named" {
  joint = each(0..6)
  var to: Angles = [-165.0; 6]
  for i in 0..joint { to[i] = 160.0 }
  expect plan_short_way(
    move_between([165.0; 6], to),
    limited_to(-170.0, 170.0),
  ) fails :passes_limit(named) and named == joint + 1
}

test "a move that passes a limit keeps any other reason for not being judged" {
  geometry = limited_to(-170.0, 170.0)
  backward = turn(165.0, -165.0, start: 2.0, end: 1.0)
  expect plan_short_way(backward, geometry) fails :time_goes_back
  expect plan_short_way(backward, geometry, step: 30.0) fails :passes_limit(1)
  expect plan_as_written(turn(0.0, 1001.0), 0.01, geometry) fails :too_long
}
