// The proof that a move's cuts leave no gap wider than the step, and then its lemmas.

part of moves

// From one pose of a move to the next, both states included, no joint turns more than the step, but
// for rounding. Rounding grows with the angles, so this is for those up to a million degrees.
pub proof fn leaves_no_gap(
  move: Move,
  stepping: Stepping,
  geometry: Geometry,
  plan: Plan,
  done: Int,
  joint: Int,
) {
  spec parts = plan.parts
  spec step = stepping.step

  require move.plan(stepping, geometry) returns made and identical(made, plan)
  require 0 <= done < parts, 0 <= joint < 6
  require plan.start[joint].abs() <= 1e6, plan.end[joint].abs() <= 1e6

  spec here = if done == 0 { plan.start } else { plan.cut(done).angles }
  spec next = if done + 1 == parts { plan.end } else { plan.cut(done + 1).angles }
  claim next[joint].is_near(here[joint], step + 1e-7)

  from = plan.start[joint]
  to = plan.end[joint]
  chosen = move.choose_ways(stepping.wraps, geometry)
  prove keeps_to_step(chosen, parts, step)
  if step <= 1e7 {
    stride_keeps_to_step(chosen[joint].turn, from, to, parts, step)
  }

  ends_are_steady(from, to, parts)
  steady_values_are_near(here[joint], next[joint], from, to, done, parts, step)
}

proof fn ends_are_steady(from: F64, to: F64, parts: Parts) {
  require from.abs() <= 1e6, to.abs() <= 1e6
  claim is_steady(from, from, to, 0, parts) and is_steady(to, from, to, parts, parts)
}

// The parts are counted from the turn, which is taken before the ends are snapped to the limits.
proof fn stride_keeps_to_step(turn: F64, from: F64, to: F64, parts: Parts, step: Step) {
  require from.abs() <= 1e6, to.abs() <= 1e6, step <= 1e7
  require (to - from).is_near(turn, 3e-9)
  require turn.abs() / (step + 0.000000001) <= F64(parts)
  claim ((to - from) / F64(parts)).abs() <= step + 2e-8

  prove turn.abs() <= 4e6
  prove (turn / F64(parts)).abs() <= step + 1.2e-8
  prove ((to - from) / F64(parts)).is_near(turn / F64(parts), 4e-9)
}

proof fn steady_values_are_near(
  here: F64,
  next: F64,
  from: F64,
  to: F64,
  done: Int,
  parts: Parts,
  step: Step,
) {
  require from.abs() <= 1e6, to.abs() <= 1e6, 0 <= done < parts
  require step > 1e7 or ((to - from) / F64(parts)).abs() <= step + 2e-8
  require is_steady(here, from, to, done, parts), is_steady(next, from, to, done + 1, parts)
  claim next.is_near(here, step + 1e-7)

  prove (next - here).is_near((to - from) / F64(parts), 5e-8)

  if step > 1e7 { prove (next - here).abs() <= 3e6 }
}
