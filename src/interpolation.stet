// A number that changes steadily over the equal parts of a move, as its angles and its time do.

pub const max_parts = 100_000

pub type Parts = Int where 1 <= it <= max_parts

pub spec fn is_between(value: F64, from: F64, to: F64) -> Bool {
  from.is_nan() or to.is_nan() or from <= value <= to or to <= value <= from
}

// Whether the value is where a steady change would have it, but for rounding.
pub spec fn is_steady(value: F64, from: F64, to: F64, done: Int, parts: Parts) -> Bool {
  value.abs() <= 1e6
    and 0 <= done <= parts
    and value.is_near(from + (to - from) / F64(parts) * F64(done), 1e-8)
}

// The value that's reached once `done` of the parts are done.
pub fn interpolate(from: F64, to: F64, done: Int, parts: Parts) -> F64 {
  require 0 < done < parts

  spec is_modest = from.abs() <= 1e6 and to.abs() <= 1e6
  claim is_between(result, from, to)
  claim if is_modest { is_steady(result, from, to, done, parts) }

  // Multiplying first keeps round numbers exact. The other way is for numbers that it overflows.
  gone = (to - from) * F64(done) / F64(parts)
  value = if gone.is_finite() {
    from + gone
  } else {
    from / F64(parts) * F64(parts - done) + to / F64(parts) * F64(done)
  }

  prove if is_modest { gone.abs() <= 3e11 }
  prove if is_modest { (gone - (to - from) / F64(parts) * F64(done)).abs() <= 2e-9 }
  prove if is_modest { value >= min(from, to) - 2e-9 }
  prove if is_modest { value <= max(from, to) + 2e-9 }

  // Either end may be at a joint's limit, so rounding mustn't go past it.
  value.max_ignoring_nan(min(from, to)).min_ignoring_nan(max(from, to))
}
