pub fn limited_to(low: F64, high: F64) -> Joint {
  Joint { a: 0.0, alpha: 0.0, d: 0.0, offset: 0.0, low, high }
}

const unlimited = limited_to(F64.min_value(), F64.max_value())

fn short_way(from: F64, to: F64, joint: Joint) -> Way { choose(joint, from, to, wraps: true) }

// Where a short way that fits the limits starts and ends.
fn short_ends(from: F64, to: F64, joint: Joint = unlimited) -> (F64, F64) {
  ends = short_way(from, to, joint).ends else panic("the way fits the limits")
  (ends.start, ends.end)
}

test "the short way takes away whole turns, in either direction" {
  expect short_ends(175.0, -175.0) == (175.0, 185.0)
  expect short_ends(-178.5, 178.5) == (-178.5, -181.5)
  expect short_ends(355.0, 5.0) == (355.0, 365.0)
  expect short_ends(180.0, -180.0) == (180.0, 180.0)
  expect short_ends(5.25, 727.25) == (5.25, 7.25)
  expect short_ends(0.0, 1e20) == (0.0, -80.0)
}

test "a half turn keeps its direction, with a billionth of a degree for rounding" {
  sign = each(1.0, -1.0)
  expect short_ends(sign * 45.0, sign * -135.0) == (sign * 45.0, sign * -135.0)
  expect short_ends(0.0, sign * each(540.0, 900.0)) == (0.0, sign * 180.0)
  expect short_ends(0.0, sign * each(180.0000000009, 540.0000000009)).1 * sign > 180.0
  expect short_ends(0.0, sign * each(180.0000000011, 540.0000000011)).1 * sign < -179.0
}

pub type Hundredths = Int where -36_000 <= it <= 36_000

// Eighths of a right angle, so that half turns and whole ones are often drawn.
type Eighths = Int where -100 <= it <= 100

test "the short way is the one that exact arithmetic finds" (
  from: Hundredths,
  apart: Eighths,
  is_round: Bool,
  rest: Hundredths,
) {
  to = from + 1125 * apart + if is_round { 0 } else { rest }
  var exact = to - from
  while exact.abs() > 18_000 { exact -= 36_000 * exact.sign() }

  (start, end) = short_ends(F64(from) / 100.0, F64(to) / 100.0)
  expect start == F64(from) / 100.0 and end.is_near(F64(from + exact) / 100.0, 1e-12)
}

test "the short way is taken a whole turn away if it only fits the limits there" {
  ur5 = limited_to(-360.0, 360.0)
  expect short_ends(355.0, 5.0, ur5) == (-5.0, 5.0)
  expect short_ends(-355.0, -5.0, ur5) == (5.0, -5.0)
  expect short_ends(-355.0, 355.0, ur5) == (5.0, -5.0)
  expect short_ends(355.0, 0.0, ur5) == (355.0, 360.0)
  expect short_ends(175.0, -175.0, ur5) == (175.0, 185.0)
}

test "a short way that fits nowhere has its turn, but no ends" {
  expect short_way(165.0, -165.0, limited_to(-170.0, 170.0)) == Way { turn: 30.0, ends: none }
  expect short_way(-175.0, 175.0, limited_to(-180.0, 180.0)) == Way { turn: -10.0, ends: none }
}

test "the short way only passes a limit if it would on every turn" (angles: [Eighths; 4]) {
  [low, first, second, high] = angles.sorted().map(angle => 11.25 * F64(angle)) else return
  (from, to) = each((first, second), (second, first))
  way = short_way(from, to, limited_to(low, high))
  expect (from + way.turn - to) % 360.0 == 0.0
  if way.ends is some(ends) {
    expect (ends.start - from) % 360.0 == 0.0 and ends.end == ends.start + way.turn
    expect low <= ends.start <= high and low <= ends.end <= high
  }

  for turns in -7..=7 {
    start = from + 360.0 * F64(turns)
    if low <= start <= high and low <= start + way.turn <= high { expect way.ends is not none }
  }
}
