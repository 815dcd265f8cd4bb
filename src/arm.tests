import sim

const bent: Angles = [0.0, -60.0, 90.0, -30.0, 90.0, 0.0]

test "values that are negative, out of order or not finite are never judged" {
  sim.allow_panics(1)
  arm = Arm.load(grants.readable("testdata/ur5.geom"))
  Manipulability.singular_values.answer_next(
    each(
      [6.0, 5.0, 4.0, 3.0, 2.0, -1.0],
      [6.0, 5.0, 4.0, 3.0, 0.0, 1.0],
      [5.0, 6.0, 4.0, 3.0, 2.0, 1.0],
      [6.0, 5.0, 4.0, 3.0, 2.0, F64.nan()],
      [F64.infinity(); 6],
    )
  )
  expect arm.assess(bent, 0.02) == :unjudged(:invalid_values)
  expect arm.assess(bent, 0.02) == :clear
}

test "equal values and zeros are valid" {
  arm = Arm.load(grants.readable("testdata/ur5.geom"))
  Manipulability.singular_values.answer_next([1.0, 1.0, 1.0, 1.0, 0.0, 0.0])
  expect arm.assess(bent, 0.02) == :flagged(0.0)
}
