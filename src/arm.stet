// The arm that's being monitored. It's the only way from a joint state to the library.

import grants
import reopen
import runtime
import tasks
import ./manipulability { Angles, Geometry, Manipulability, Model, SingularValues, joint_count }
import ./reviews { Stop }
import ./verdicts { Threshold, Verdict }

pub type Arm {
  pub readonly geometry: Geometry,
  model: Model,
  // Whether each joint has been at a half turn in a pose that crashed the library.
  has_crashed: [Bool; joint_count] = [false; joint_count],
}

pub fn Arm.load(file: grants.Readable) -> Arm {
  // The model is built from the same file as the limits and the reach, and is held to them.
  claim before Manipulability.build(from, expected) {
    identical(from, file)
      and any Manipulability.read_geometry returned found { identical(found, expected) }
  }

  claim if succeeds {
    every Manipulability.read_geometry returned found { identical(found, result.geometry) }
  }

  geometry = Manipulability.read_geometry(file)
  Arm { geometry, model: reopen.after_crash(() => Model.build(file, geometry)) }
}

pub spec fn is_within_limits(geometry: Geometry, angles: Angles) -> Bool {
  every i in 0..joint_count {
    geometry.joints[i].low <= angles[i] <= geometry.joints[i].high
  }
}

pub fn Arm.allows(self, angles: Angles) -> Bool {
  claim result == is_within_limits(@geometry, angles)

  verdicts.breaches(@geometry, angles).is_empty()
}

spec fn is_moved(asked: Angles, own: Angles) -> Bool {
  every i in 0..joint_count { identical(asked[i], own[i] + 0.000001) }
}

// Fails with :rebuild_failed if the pose crashed the library, and the model couldn't be rebuilt.
pub fn Arm.assess(edit self, angles: Angles, threshold: Threshold) -> Verdict {
  // A state outside its limits is reported as such, and never reaches the library.
  claim if succeeds {
    (result is :unjudged(:outside_limits(_))) == not is_within_limits(@geometry, angles)
  }

  claim before Manipulability.singular_values(_, _) { is_within_limits(old @geometry, angles) }

  // A verdict comes from the library's answer about this pose, and this arm's reach. Moved angles
  // only settle a pose that crashes the library, and never a borderline one.
  claim if succeeds and result is not :unjudged(_) {
    any Manipulability.singular_values(_, asked) returned values {
      verdicts.is_right(result, values, @geometry.reach, threshold)
        and (identical(asked, angles)
          or (is_moved(asked, angles)
            and Arm.try_angles(angles: angles) returned :crashed
            and not verdicts.is_borderline(values, @geometry.reach, threshold)))
    }
  }

  // A pose is tried at its own angles first. Only a crash earns it a second try, and no more.
  claim before Arm.try_angles(_, tried) {
    if Arm.try_angles never called {
      identical(tried, angles)
    } else {
      Arm.try_angles.calls.size == 1
        and Arm.try_angles returned :crashed
        and is_moved(tried, angles)
    }
  }

  // A pose inside its limits is always tried, and its last try decides whether it's judged.
  claim if is_within_limits(@geometry, angles) { Arm.try_angles called }
  claim if succeeds and is_within_limits(@geometry, angles) {
    last Arm.try_angles returned answer and match (Arm.try_angles.calls.size, answer) {
      (1, :valid(_)) => result is not :unjudged(_)
      (1, :invalid) => result is :unjudged(:invalid_values)
      (1, :crashed) => false
      (_, :valid(values)) if not verdicts.is_borderline(values, @geometry.reach, threshold) =>
        result is not :unjudged(_)
      else => result is :unjudged(:library_crashed)
    }
  }

  claim identical(@geometry, old @geometry)
  claim if succeeds { result is not :unjudged(:unreadable(_)) }
  claim fails == (Arm.try_angles failed _)
  claim never uses Arm.ask_library except [Arm.try_angles]
  claim never uses Manipulability.singular_values except [Arm.ask_library]

  breaches = verdicts.breaches(@geometry, angles)
  if not breaches.is_empty() { return :unjudged(:outside_limits(breaches)) }

  match @try_angles(angles) {
    :valid(values) => verdicts.judge(values, @geometry.reach, threshold)
    :invalid => :unjudged(:invalid_values)
    :crashed => match @try_angles(moved(angles)) {
      :valid(values) => verdicts.judge_moved(values, @geometry.reach, threshold)
      :invalid | :crashed => :unjudged(:library_crashed)
    }
  }
}

// Enough to take a joint off the half turn that crashes the library.
const degrees_moved = 0.000001

fn moved(take angles: Angles) -> Angles {
  for edit angle in angles { angle += degrees_moved }
  angles
}

type Answer = valid(SingularValues) | invalid | crashed

// Leaves the model ready for the next try, or else fails.
fn Arm.try_angles(edit self, angles: Angles) -> Answer {
  spec is_known = any i in 0..joint_count {
    old @has_crashed[i] and (old @geometry).joints[i].is_at_half_turn(angles[i])
  }

  claim identical(@geometry, old @geometry)

  // The library is asked once, unless a joint that has crashed it is at a half turn again.
  claim Arm.ask_library.calls.size == if is_known { 0 } else { 1 }
  claim before Arm.ask_library(_, asked) { identical(asked, angles) }

  // The values are the library's, and there are only none if the call fails or is left out.
  claim if succeeds and result is :valid(values) {
    any Manipulability.singular_values returned found { identical(found, values) }
  }

  claim if succeeds {
    (result is not :valid(_)) == (is_known or Arm.ask_library failed _)
  }

  claim if succeeds { (result is :crashed) == (is_known or is_crash returned true) }

  // A joint is remembered from its first crash at a half turn on, and never before it.
  claim every i in 0..joint_count {
    @has_crashed[i]
      == (old @has_crashed[i]
        or (is_crash returned true and @geometry.joints[i].is_at_half_turn(angles[i])))
  }

  // After a crash, the model is rebuilt.
  claim if succeeds {
    after is_crash returned true { Arm.rebuild returned _ }
  }

  // A panic in the library never ends the stream, though a cancel or a failed rebuild does.
  claim if fails {
    Arm.rebuild failed _ or any Arm.ask_library failed stop { stop.reason is not :panic }
  }

  // A crash takes some 12 ms, which is too long to spend on each pose while a joint rests.
  for i, joint in @geometry.joints {
    if @has_crashed[i] and joint.is_at_half_turn(angles[i]) { return :crashed }
  }

  values = @ask_library(angles) catch stop {
    if not is_crash(stop) { return :invalid }

    for i, joint in @geometry.joints {
      if joint.is_at_half_turn(angles[i]) { @has_crashed[i] = true }
    }

    @rebuild()
    return :crashed
  }

  :valid(values)
}

// Keep this to the one call. A proof takes an isolated call to be able to stop at any point, so it
// couldn't tell a real crash from a failure that was made up here.
fn Arm.ask_library(self, angles: Angles) -> SingularValues {
  tasks.isolated(() => @model.singular_values(angles))
}

// A crash and an answer that breaks a guarded claim both arrive as panics.
fn is_crash(stop: tasks.StopReport) -> Bool {
  if stop.reason is not :panic { fail Stop.task_stopped(stop) }
  details = runtime.last_stop() else panic("a stopped call has details")
  details.kind != "Ensures"
}

// Rebuilds the model after a crash. Left to the next try, a rebuild that failed would look like
// one more crash.
fn Arm.rebuild(self) {
  claim if succeeds { Manipulability.touch returned _ }

  tasks.isolated(() => @model.touch()) catch stop {
    if stop.reason is :panic { fail Stop.rebuild_failed }
    fail Stop.task_stopped(stop)
  }
}
