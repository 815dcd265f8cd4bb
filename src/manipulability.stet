// The older C library in legacy/, which holds the arm's model. manipulability.c answers the port.

import glue
import grants

pub const joint_count = 6

pub type Reach = F64 where it > 0.0 and it.is_finite()

// A joint's Denavit-Hartenberg parameters and its limits. Angles are in degrees.
pub data Joint { a: F64, alpha: F64, d: F64, offset: F64, low: F64, high: F64 }

// All that a geometry file says.
pub data Geometry { reach: Reach, joints: [Joint; joint_count] }

pub port Manipulability {
  read_geometry(file: grants.Readable) readonly -> Geometry fails glue.LibraryError
}
