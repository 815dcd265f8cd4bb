#!/bin/sh
# Over an hour of motion at 250 states a second. The wrist passes through 0 once in each 1,000
# states. In every tenth pass the last joint is at a half turn there, and in every other one of those
# the second try puts the first joint at one.
set -eu
. "$(dirname "$0")/helpers.sh"

code=0
awk 'BEGIN {
  for (i = 0; i < 1000000; i++) {
    first = i % 20000 == 500 ? "179.999999" : "0"
    last = i % 10000 == 500 ? 180 : 0
    printf "%.3f,%s,-60,90,-30,%.1f,%d\n", i / 250, first, (i % 1000 - 500) / 10, last
  }
}' | "$PROGRAM" "$ur5" > out 2> err || code=$?

test "$code" = 1
test "$(tail -n 1 err)" = 'poses: 1000000, not judged: 50, flagged stretches: 1000'
test "$(grep -c '^near singular' out)" = 1000
test "$(grep -c 'with 1 pose not judged$' out)" = 50
test "$(grep -c 'worst 0.000000' out)" = 950
