// These tests call the real library, in its sandbox.

test "a geometry file gives the reach and each joint" {
  geometry = Manipulability.read_geometry(grants.readable("testdata/ur5.geom"))
  expect geometry.reach == 0.85
  expect geometry.joints[2]
    == Joint { a: -0.39225, alpha: 0.0, d: 0.0, offset: 0.0, low: -170.0, high: 170.0 }
  expect geometry.joints[4]
    == Joint { a: 0.0, alpha: -90.0, d: 0.09465, offset: 0.0, low: -360.0, high: 360.0 }
}

test "an incomplete geometry file is refused" {
  expect Manipulability.read_geometry(
    grants.readable("testdata/five_joints.geom")
  ) fails glue.LibraryError { message: "expected six joints, but found 5" }
}
