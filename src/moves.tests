import ./times { Time }

fn move_between(from: Angles, to: Angles, start: F64 = 0.0, end: F64 = 1.0) -> Move {
  Move {
    from: JointState { line: 3, time: Time { written: "{start}", seconds: start }, angles: from },
    to: JointState { line: 7, time: Time { written: "{end}", seconds: end }, angles: to },
  }
}

// A move in which every joint makes the same turn.
fn turn(from: F64, to: F64, start: F64 = 0.0, end: F64 = 1.0) -> Move {
  move_between([from; 6], [to; 6], start, end)
}

test "the joint that turns the most decides the parts" {
  var to: Angles = [1.0, -2.0, 0.0, 2.5, -1.0, 0.5]
  to[each(0..6)] = each(6.5, -6.5, 7.0)
  expect move_between([0.0; 6], to).count_parts(1.0) == 7
}

test "each part may be a billionth of a degree more than the step" {
  expect turn(30.8, 31.1).count_parts(0.1) == 3
  expect turn(0.0, 1.0000000009).count_parts(1.0) == 1
  expect turn(0.0, 1.0000000011).count_parts(1.0) == 2
  expect turn(0.0, 10.000000009).count_parts(1.0) == 10
  expect turn(0.0, 10.000000011).count_parts(1.0) == 11
}

test "a move may have 100,000 parts, and no more" {
  expect turn(0.0, 1000.0).count_parts(0.01) == 100_000
  expect turn(0.0, each(1000.001, -1000.001, 1e300)).count_parts(0.01) fails :too_long
  expect turn(-1.7e308, 1.7e308).count_parts(1.0) fails :too_long
}

test "a time that goes back only matters to a move that needs a cut, however long" {
  expect turn(0.0, each(1.5, 1e9), start: 2.0, end: 1.0).count_parts(1.0) fails :time_goes_back
  expect turn(0.0, each(0.0, 1.0), start: 2.0, end: 1.0).count_parts(1.0) == 1
  expect turn(0.0, 1.5, start: 2.0, end: 2.0).count_parts(1.0) == 2
}

test "the angles and the time change steadily, and aren't wrapped" {
  move = move_between([170.0, 0.0, 1.0, 180.0, -8.0, 4.0], [-170.0, 4.0, 1.0, 180.0, 0.0, -4.0])
  plan = move.plan(85.0, unlimited)
  expect plan.cut(1) == Cut {
    place: Place { line: 7, time: "0.250", earlier_line: 3 },
    angles: [85.0, 1.0, 1.0, 180.0, -6.0, 2.0],
  }

  expect plan.cut(2).angles == [0.0, 2.0, 1.0, 180.0, -4.0, 0.0]
}

type Finite = F64 where it.is_finite()

test "a cut is never past either end" (from: Finite, to: Finite, parts: Parts) {
  if parts == 1 { return }
  plan = Plan { ..turn(0.0, 0.0).plan(1.0, unlimited), start: [from; 6], end: [to; 6], parts }
  angle = plan.cut(each(1, parts / 2, parts - 1)).angles[0]
  expect min(from, to) <= angle <= max(from, to)
}

type Hundredths = Int where -36_000 <= it <= 36_000
type StepHundredths = Int where 1 <= it <= 1000

fn to_degrees(hundredths: [Hundredths; 6]) -> Angles {
  var angles: Angles = [0.0; 6]
  for i, angle in hundredths { angles[i] = F64(angle) / 100.0 }
  angles
}

test "a move is cut as exact arithmetic would cut it" (
  from: [Hundredths; 6],
  to: [Hundredths; 6],
  step: StepHundredths,
) {
  var parts = 1
  for i in 0..6 { parts = max(parts, (to[i] - from[i]).abs().ceil_div(step)) }

  plan = move_between(to_degrees(from), to_degrees(to)).plan(F64(step) / 100.0, unlimited)
  expect plan.parts == parts
  for done in 1..parts {
    for i, angle in plan.cut(done).angles {
      exact = F64(from[i] * (parts - done) + to[i] * done) / F64(100 * parts)
      expect angle.is_near(exact, 1e-12)
    }
  }
}

fn limited_to(low: F64, high: F64) -> Geometry {
  Geometry { reach: 1.0, joints: [Joint { a: 0.0, alpha: 0.0, d: 0.0, offset: 0.0, low, high }; 6] }
}

const unlimited = limited_to(F64.min_value(), F64.max_value())

// Where each joint starts and ends, in the short way of a move in which they all make the same
// turn.
fn short_way_ends(from: F64, to: F64, geometry: Geometry = unlimited) -> (F64, F64) {
  move = turn(from, to).short_way(geometry)
  expect move == turn(move.from.angles[0], move.to.angles[0])
  (move.from.angles[0], move.to.angles[0])
}

test "the short way takes away whole turns, in either direction" {
  expect short_way_ends(175.0, -175.0) == (175.0, 185.0)
  expect short_way_ends(-178.5, 178.5) == (-178.5, -181.5)
  expect short_way_ends(355.0, 5.0) == (355.0, 365.0)
  expect short_way_ends(180.0, -180.0) == (180.0, 180.0)
  expect short_way_ends(5.25, 727.25) == (5.25, 7.25)
  expect short_way_ends(0.0, 1e20) == (0.0, -80.0)
}

test "a half turn keeps its direction, with a billionth of a degree for rounding" {
  sign = each(1.0, -1.0)
  expect short_way_ends(sign * 45.0, sign * -135.0) == (sign * 45.0, sign * -135.0)
  expect short_way_ends(0.0, sign * each(540.0, 900.0)) == (0.0, sign * 180.0)
  expect short_way_ends(0.0, sign * each(180.0000000009, 540.0000000009)).1 * sign > 180.0
  expect short_way_ends(0.0, sign * each(180.0000000011, 540.0000000011)).1 * sign < -179.0
}

test "each joint goes its own short way" {
  from = [170.0, 0.1, -170.0, 0.0, 5.25, 176.0]
  expect move_between(from, [-170.0, 0.3, 170.0, 180.0, -4.75, -174.0]).short_way(unlimited)
    == move_between(from, [190.0, 0.3, -190.0, 180.0, -4.75, 186.0])
}

test "a difference that overflows is still too long" {
  expect turn(-1.7e308, 1.7e308).short_way(unlimited).count_parts(1.0) fails :too_long
}

// Eighths of a right angle, so that half turns and whole ones are often drawn.
type Eighths = Int where -100 <= it <= 100

test "the short way is the one that exact arithmetic finds" (
  from: Hundredths,
  apart: Eighths,
  is_round: Bool,
  rest: Hundredths,
) {
  to = from + 1125 * apart + if is_round { 0 } else { rest }
  var exact = to - from
  while exact.abs() > 18_000 { exact -= 36_000 * exact.sign() }

  (start, end) = short_way_ends(F64(from) / 100.0, F64(to) / 100.0)
  expect start == F64(from) / 100.0 and end.is_near(F64(from + exact) / 100.0, 1e-12)
}

test "the short way is taken a whole turn away if it only fits the limits there" {
  ur5 = limited_to(-360.0, 360.0)
  expect short_way_ends(355.0, 5.0, ur5) == (-5.0, 5.0)
  expect short_way_ends(-355.0, -5.0, ur5) == (5.0, -5.0)
  expect short_way_ends(-355.0, 355.0, ur5) == (5.0, -5.0)
  expect short_way_ends(355.0, 0.0, ur5) == (355.0, 360.0)
  expect short_way_ends(175.0, -175.0, ur5) == (175.0, 185.0)
}

test "a short way that fits nowhere runs on from the earlier state" {
  expect short_way_ends(165.0, -165.0, limited_to(-170.0, 170.0)) == (165.0, 195.0)
  expect short_way_ends(-175.0, 175.0, limited_to(-180.0, 180.0)) == (-175.0, -185.0)
}

test "the short way only leaves the limits if it would on every turn" (angles: [Eighths; 4]) {
  [low, first, second, high] = angles.sorted().map(angle => 11.25 * F64(angle)) else return
  (from, to) = each((first, second), (second, first))
  (start, end) = short_way_ends(from, to, limited_to(low, high))
  expect (start - from) % 360.0 == 0.0 and (end - to) % 360.0 == 0.0

  for turns in -7..=7 {
    shift = 360.0 * F64(turns)
    if low <= min(start, end) + shift and max(start, end) + shift <= high {
      expect low <= start <= high and low <= end <= high
    }
  }
}

fn plan_short_way(move: Move, geometry: Geometry, step: Step = 1.0) -> Plan {
  move.short_way(geometry).plan(step, geometry)
}

test "a short way may end a billionth of a degree past a limit, and is then held to it" {
  sign = each(1.0, -1.0)
  geometry = limited_to(-180.0, 180.0)
  plan = plan_short_way(turn(sign * 175.0, sign * each(-180.0, -179.9999999991)), geometry)
  expect plan == turn(sign * 175.0, sign * 180.0).plan(1.0, geometry)
  expect plan.start == [sign * 175.0; 6] and plan.end == [sign * 180.0; 6] and plan.parts == 5
  expect plan_short_way(turn(sign * 175.0, sign * -179.9999999989), geometry) fails :passes_limit(1)
}

test "a short way a whole turn away may start a billionth of a degree past a limit" {
  geometry = limited_to(-180.0, 180.0)
  expect plan_short_way(turn(179.9999999991, -175.0), geometry).start == [-180.0; 6]
  expect plan_short_way(turn(179.9999999989, -175.0), geometry) fails :passes_limit(1)
}

test "the first joint that passes a limit is named" {
  joint = each(0..6)
  var to: Angles = [-165.0; 6]
  for i in 0..joint { to[i] = 160.0 }
  expect plan_short_way(
    move_between([165.0; 6], to),
    limited_to(-170.0, 170.0),
  ) fails :passes_limit(named) and named == joint + 1
}

test "a move that passes a limit keeps any other reason for not being judged" {
  geometry = limited_to(-170.0, 170.0)
  backward = turn(165.0, -165.0, start: 2.0, end: 1.0)
  expect plan_short_way(backward, geometry) fails :time_goes_back
  expect plan_short_way(backward, geometry, step: 30.0) fails :passes_limit(1)
  expect turn(0.0, 1001.0).plan(0.01, geometry) fails :too_long
}
