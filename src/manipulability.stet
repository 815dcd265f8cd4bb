// The older C library in legacy/, which holds the arm's model. manipulability.c answers the port.

import glue
import grants

pub const joint_count = 6

pub type Reach = F64 where it > 0.0 and it.is_finite()

// A joint's Denavit-Hartenberg parameters and its limits. Angles are in degrees.
pub data Joint { a: F64, alpha: F64, d: F64, offset: F64, low: F64, high: F64 } where low <= high

// All that a geometry file says.
pub data Geometry { reach: Reach, joints: [Joint; joint_count] }

// Each joint's angle, from the base outward.
pub type Angles = [F64; joint_count]

// Whether the library is sure to crash with this joint at this angle. It does within 1.146e-10
// degrees of a half turn (MAX_TANGENT in legacy/jacobian.c), and this leaves room for rounding.
pub fn Joint.is_at_half_turn(self, angle: F64) -> Bool {
  ((angle % 360.0 + @offset % 360.0) % 360.0).abs().is_near(180.0, 1.14e-10)
}

pub type SingularValues = [F64; joint_count]

pub foreign type Model

pub port Manipulability {
  read_geometry(file: grants.Readable) readonly -> Geometry fails glue.LibraryError

  // Fails unless the file still says what's `expected`, so that every model is of the same arm.
  Model.build(file: grants.Readable, expected: Geometry) -> Model fails glue.LibraryError

  // Does nothing with the model. After a crash, using it at all is what has it rebuilt.
  Model.touch(self) readonly

  // The library crashes on some poses.
  Model.singular_values(self, angles: Angles) readonly -> SingularValues
    guarded claim every value in result { value >= 0.0 and value.is_finite() }
    guarded claim every i in 1..joint_count { result[i - 1] >= result[i] }
}
