// The arm that's being monitored. It's the only way from a joint state to the library.

import grants
import ./manipulability { Angles, Geometry, Manipulability, Model, joint_count }
import ./verdicts { Threshold, Verdict }

pub type Arm { pub readonly geometry: Geometry, model: Model }

pub fn Arm.load(file: grants.Readable) -> Arm {
  geometry = Manipulability.read_geometry(file)
  Arm { geometry, model: Model.build(file, geometry) }
}

spec fn is_within_limits(geometry: Geometry, angles: Angles) -> Bool {
  every i in 0..joint_count {
    geometry.joints[i].low <= angles[i] <= geometry.joints[i].high
  }
}

pub fn Arm.assess(self, angles: Angles, threshold: Threshold) -> Verdict {
  // A state outside its limits is reported as such, and never reaches the library.
  claim if succeeds {
    (result is :unjudged(:outside_limits(_))) == not is_within_limits(@geometry, angles)
  }

  claim before Manipulability.singular_values(_, asked) { is_within_limits(@geometry, asked) }

  breaches = verdicts.breaches(@geometry, angles)
  if not breaches.is_empty() { return :unjudged(:outside_limits(breaches)) }

  verdicts.judge(@model.singular_values(angles), @geometry.reach, threshold)
}
