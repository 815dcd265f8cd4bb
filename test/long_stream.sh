#!/bin/sh
# Over an hour of motion at 250 states a second. The wrist passes through 0 once in each 1,000
# states, and in every tenth pass the library crashes there.
set -eu

code=0
awk 'BEGIN {
  for (i = 0; i < 1000000; i++) {
    printf "%.3f,0,-60,90,-30,%.1f,%d\n", i / 250, (i % 1000 - 500) / 10, i % 10000 == 500 ? 180 : 0
  }
}' | "$PROGRAM" "$(dirname "$0")/../testdata/ur5.geom" > out 2> err || code=$?

test "$code" = 1
test "$(tail -n 1 err)" = 'poses: 1000000, not judged: 100, flagged stretches: 1000'
test "$(grep -c '^near singular' out)" = 1000
test "$(grep -c 'with 1 pose not judged$' out)" = 100
