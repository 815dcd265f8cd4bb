import sim

const bent: Angles = [0.0, -60.0, 90.0, -30.0, 90.0, 0.0]

test "values that are negative, out of order or not finite are never judged" {
  sim.allow_panics(1)
  var arm = Arm.load(grants.readable("testdata/ur5.geom"))
  Manipulability.singular_values.answer_next(
    each(
      [6.0, 5.0, 4.0, 3.0, 2.0, -1.0],
      [6.0, 5.0, 4.0, 3.0, 0.0, 1.0],
      [5.0, 6.0, 4.0, 3.0, 2.0, 1.0],
      [6.0, 5.0, 4.0, 3.0, 2.0, F64.nan()],
      [F64.infinity(); 6],
    )
  )
  expect arm.assess(bent, 0.02) == :unjudged(:invalid_values)
  expect Manipulability.singular_values.calls.size == 1
  expect arm.assess(bent, 0.02) == :clear
}

test "equal values and zeros are valid" {
  var arm = Arm.load(grants.readable("testdata/ur5.geom"))
  Manipulability.singular_values.answer_next([1.0, 1.0, 1.0, 1.0, 0.0, 0.0])
  expect arm.assess(bent, 0.02) == :flagged(0.0)
}

// These are inside every joint's limits, and short of the half turn that crashes the library.
type Degrees = Int where -170 <= it <= 170

test "a pose is judged by the real library's answer about it" (degrees: [Degrees; 6]) {
  var angles: Angles = [0.0; 6]
  for i, angle in degrees { angles[i] = F64(angle) }

  var arm = Arm.load(grants.readable("testdata/ur5.geom"))
  verdict = arm.assess(angles, 0.05)
  [call] = Manipulability.singular_values.calls else panic("the library is asked once")
  values = call.result else panic("the library answers")
  scaled = values[5] / 0.85
  expect call.args.angles == angles
  expect verdict == if scaled < 0.05 { :flagged(scaled) } else { :clear }
}
