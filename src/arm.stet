// The arm that's being monitored. It's the only way from a joint state to the library.

import grants
import reopen
import runtime
import tasks
import ./manipulability { Angles, Geometry, Manipulability, Model, SingularValues, joint_count }
import ./verdicts { Reason, Threshold, Verdict }

pub type Arm { pub readonly geometry: Geometry, model: Model }

pub data RebuildFailed {}

pub fn Arm.load(file: grants.Readable) -> Arm {
  // The model is built from the same file as the limits and the reach, and is held to them.
  claim before Manipulability.build(from, expected) {
    identical(from, file)
      and any Manipulability.read_geometry returned found { identical(found, expected) }
  }

  claim if succeeds {
    every Manipulability.read_geometry returned found { identical(found, result.geometry) }
  }

  geometry = Manipulability.read_geometry(file)
  Arm { geometry, model: reopen.after_crash(() => Model.build(file, geometry)) }
}

spec fn is_within_limits(geometry: Geometry, angles: Angles) -> Bool {
  every i in 0..joint_count {
    geometry.joints[i].low <= angles[i] <= geometry.joints[i].high
  }
}

pub fn Arm.assess(self, angles: Angles, threshold: Threshold) -> Verdict {
  // A state outside its limits is reported as such, and never reaches the library.
  claim if succeeds {
    (result is :unjudged(:outside_limits(_))) == not is_within_limits(@geometry, angles)
  }

  claim before Manipulability.singular_values(_, asked) { is_within_limits(@geometry, asked) }

  // A verdict comes from the library's answer about these angles, and this arm's reach.
  claim if succeeds and result is not :unjudged(_) {
    any Manipulability.singular_values(_, asked) returned values {
      identical(asked, angles) and verdicts.is_right(result, values, @geometry.reach, threshold)
    }
  }

  // A pose inside its limits is always put to the library, and only goes unjudged if that fails.
  claim if is_within_limits(@geometry, angles) { Arm.ask_library(angles: angles) called }
  claim if succeeds {
    (result is :unjudged(:library_crashed | :invalid_values)) == (Arm.ask_library failed _)
  }

  claim if succeeds { result is not :unjudged(:unreadable(_)) }

  // A pose that crashed the library isn't tried again.
  claim Arm.ask_library.calls.size <= 1
  claim never uses Manipulability.singular_values except [Arm.ask_library]

  // A panic in the library never ends the stream, though a cancel does.
  claim if fails {
    any Arm.ask_library failed stop { stop.reason is not :panic }
  }

  breaches = verdicts.breaches(@geometry, angles)
  if not breaches.is_empty() { return :unjudged(:outside_limits(breaches)) }

  values = @ask_library(angles) catch stop { return :unjudged(reason_for(stop)) }
  verdicts.judge(values, @geometry.reach, threshold)
}

// Keep this to the one call. A proof takes an isolated call to be able to stop at any point, so it
// couldn't tell a real crash from a failure that was made up here.
fn Arm.ask_library(self, angles: Angles) -> SingularValues {
  tasks.isolated(() => @model.singular_values(angles))
}

// A crash and an answer that breaks a guarded claim both arrive as panics.
fn reason_for(stop: tasks.StopReport) -> Reason {
  claim if succeeds { result is :library_crashed | :invalid_values }

  if stop.reason is not :panic { fail stop }
  details = runtime.last_stop() else panic("a stopped call has details")
  if details.kind == "Ensures" { :invalid_values } else { :library_crashed }
}

// Rebuilds the model after a crash. Left to the next pose, a rebuild that failed would look like
// one more crash.
pub fn Arm.rebuild(self) {
  claim if succeeds { Manipulability.touch returned _ }

  tasks.isolated(() => @model.touch()) catch stop {
    if stop.reason is :panic { fail RebuildFailed {} }
    fail stop
  }
}
