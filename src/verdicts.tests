import ./manipulability { Joint }

test "the smallest value is divided by the reach, and a tie is clear" {
  values = [9.0, 8.0, 7.0, 6.0, 5.0, 1.0]
  expect judge(values, 4.0, 0.26) == :flagged(0.25)
  expect judge(values, 4.0, 0.25.nextafter(1.0)) == :flagged(0.25)
  expect judge(values, 4.0, 0.25) == :clear
  expect judge(values, 2.0, 0.26) == :clear
}

test "only a threshold of 0 lets a singular pose pass" {
  expect judge([0.0; 6], 1.0, 1e-300) == :flagged(0.0)
  expect judge([0.0; 6], 1.0, 0.0) == :clear
}

test "moved angles don't settle a pose within a millionth of the threshold" {
  for scaled in [0.2499991, 0.25, 0.2500009] {
    expect judge_moved([4.0 * scaled; 6], 4.0, 0.25) == :unjudged(:library_crashed)
  }

  expect judge_moved([4.0 * 0.2499989; 6], 4.0, 0.25) == :flagged(0.2499989)
  expect judge_moved([4.0 * 0.2500011; 6], 4.0, 0.25) == :clear
  expect judge_moved([0.000001; 6], 1.0, 0.0) == :unjudged(:library_crashed)
  expect judge_moved([0.0; 6], 1.0, 0.000001) == :unjudged(:library_crashed)
}

test "each joint is held to its own limits, which are inclusive" {
  joint = Joint { a: 1.0, alpha: 0.0, d: 0.0, offset: 45.0, low: -90.0, high: 120.0 }
  var geometry = Geometry { reach: 6.0, joints: [joint; 6] }
  geometry.joints[5].high = 400.0

  expect breaches(geometry, [-90.0, 120.0, 0.0, 0.0, 0.0, 400.0]) == []
  expect breaches(geometry, [-90.001, 0.0, 120.001, 0.0, 0.0, 401.0]) == [
    Breach { joint: 1, angle: -90.001, low: -90.0, high: 120.0 },
    Breach { joint: 3, angle: 120.001, low: -90.0, high: 120.0 },
    Breach { joint: 6, angle: 401.0, low: -90.0, high: 400.0 },
  ]
  expect breaches(geometry, [0.0, 360.0, 0.0, F64.nan(), 0.0, 360.0]).map(b => b.joint) == [2, 4]
}
