// These tests call the real library, in its sandbox.

test "a geometry file gives the reach and each joint" {
  geometry = Manipulability.read_geometry(grants.readable("testdata/ur5.geom"))
  expect geometry.reach == 0.85
  expect geometry.joints[2]
    == Joint { a: -0.39225, alpha: 0.0, d: 0.0, offset: 0.0, low: -170.0, high: 170.0 }
  expect geometry.joints[4]
    == Joint { a: 0.0, alpha: -90.0, d: 0.09465, offset: 0.0, low: -360.0, high: 360.0 }
}

test "an incomplete geometry file is refused" {
  expect Manipulability.read_geometry(
    grants.readable("testdata/five_joints.geom")
  ) fails glue.LibraryError { message: "expected six joints, but found 5" }
}

fn build(file: grants.Readable) -> Model { Model.build(file, Manipulability.read_geometry(file)) }

test "a model isn't built from a file that says something else" {
  file = grants.readable("testdata/ur5.geom")
  var expected = Manipulability.read_geometry(file)
  joint = each(0, 5)
  match each("reach", "a", "alpha", "d", "offset", "low", "high") {
    "reach" => expected.reach = 0.86
    "a" => expected.joints[joint].a += 0.001
    "alpha" => expected.joints[joint].alpha += 0.001
    "d" => expected.joints[joint].d = 0.09
    "offset" => expected.joints[joint].offset += 0.001
    "low" => expected.joints[joint].low += 0.001
    else => expected.joints[joint].high += 0.001
  }

  expect Model.build(file, expected) fails glue.LibraryError {
    message: "the geometry has changed since it was first read",
  }
}

test "a half turn counts the joint's offset and any whole turns" {
  offset = each(0.0, 180.0, -90.0, 0.1, 720.5)
  joint = Joint { a: 0.0, alpha: 0.0, d: 0.0, offset, low: -2000.0, high: 2000.0 }
  angle = each(180.0, -180.0, 540.0, -900.0) - offset
  expect joint.is_at_half_turn(angle + each(0.0, 1e-10, -1e-10))
  expect not joint.is_at_half_turn(angle + each(1.15e-10, -1.15e-10, 0.000001, 180.0))
}

// A real crash would end the test, so this leaves out the half turn.
type Degrees = Int where -179 <= it <= 179

fn to_angles(degrees: [Degrees; 6]) -> Angles {
  var angles: Angles = [0.0; 6]
  for i, angle in degrees { angles[i] = F64(angle) }
  angles
}

test "the values multiply to the UR5's known determinant" (degrees: [Degrees; 6]) {
  angles = to_angles(degrees)
  (shoulder, elbow) = (angles[1].to_radians(), angles[2].to_radians())
  (wrist_1, wrist_2) = (angles[3].to_radians(), angles[4].to_radians())
  from_base_axis = -0.425 * shoulder.cos()
    - 0.39225 * (shoulder + elbow).cos()
    + 0.09465 * (shoulder + elbow + wrist_1).sin()
  determinant = 0.425 * 0.39225 * elbow.sin() * wrist_2.sin() * from_base_axis

  var product = 1.0
  for value in build(grants.readable("testdata/ur5.geom")).singular_values(angles) {
    product *= value
  }

  expect (product - determinant.abs() * 0.85 * 0.85 * 0.85).abs() < 1e-13
}

test "every value is a length" (degrees: [Degrees; 6]) {
  meters = build(grants.readable("testdata/ur5.geom")).singular_values(to_angles(degrees))
  millimeters = build(grants.readable("testdata/ur5_mm.geom")).singular_values(to_angles(degrees))
  for i in 0..6 { expect (meters[i] - millimeters[i] / 1000.0).abs() < 1e-13 }
}
