fn time(written: Str) -> Time {
  Time { written, seconds: written.to_float() else panic("that's a number") }
}

fn halfway(from: Str, to: Str) -> Text { Span(time(from), time(to)).text_at(1, 2) }

test "a cut's time has three decimals, however odd the states' times are" {
  expect halfway("1799280000.25", "1799280000.35") == "1799280000.300"
  expect halfway("0", "0.125") == "0.063"
  expect halfway("-0.002", "0") == "-0.001"
  expect halfway("-0.0002", "0") == "0.000"
  expect halfway("-1.7e308", "1.7e308") == "0.000"
}

test "a time may be written in any way, and one with too many digits still names its cuts" {
  expect halfway("1.", each("1.001", "+1001e-3", ".1001E1", "001.001000000000000")) == "1.001"
  expect halfway("0.1", "0.30000000000000004") == "0.200"
  expect halfway("-0.0000000001", "0") == "0.000"
  expect halfway("1767225600002", "1767225600003") == "1767225600002.500"
}

type Nanoseconds = Decimal(9)
type Ticks = Int where 0 <= it <= 3000
type FewParts = Int where 2 <= it <= 40

fn time_at(nanoseconds: Int) -> Time {
  time(Nanoseconds.units(nanoseconds).text().without_trailing_zeros())
}

test "a cut is named by the nearest millisecond, and a tie by the one that's further from zero" (
  offset: Ticks,
  span: Ticks,
  parts: FewParts,
) {
  // All of these are in nanoseconds.
  tick = each(1_000_000, 100_000, 1)
  from = each(0, 1_000_500_000, 1_767_225_600_000_500_000, -9_000_000_000_000_500_000)
    + (offset - 1500) * tick
  to = from + span * tick
  for done in 1..parts {
    name = Span(time_at(from), time_at(to)).text_at(done, parts)
    named = Nanoseconds.read(name) else panic("a time is a number")
    expect name.cut('.').1?.size == 3 and name != "-0.000"

    // These are multiplied by the parts, so that they're whole.
    exact = i128(from) * parts + i128(to - from) * done
    error = i128(named.units) * parts - exact
    half = 500_000 * parts
    expect error.abs() < half or error == half * exact.sign()
  }
}
