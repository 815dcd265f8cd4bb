#!/bin/sh
# Crashes the real library, by putting the last joint at 180 degrees.
set -eu

geometry="$(dirname "$0")/../testdata/ur5.geom"

# Prints a state, given its time and the angles of the last two joints.
state() { echo "$1,$first_joint,-60,90,-30,$2,$3"; }

expect_code() {
  test "$code" = "$1" || { echo "expected exit code $1, but got $code: $(cat out err)"; exit 1; }
}

# Crashes come first, just before a stretch, twice inside it, just after it, and last. The first joint
# is a millionth of a degree short of a half turn, so each second try crashes too.
first_joint=179.999999
{
  state 1 90 180; state 2 90 0; state 3 1 180; state 4 1 0; state 5 1 180; state 6 1 -180
  state 7 0 0; state 8 1 180; state 9 90 0; state 10 1 0; state 11 1 180
} > states.csv
code=0
"$PROGRAM" "$geometry" states.csv > out 2> err || code=$?
expect_code 1
diff - out <<'END'
not judged: 1 s (line 1), the library crashed
not judged: 3 s (line 3), the library crashed
not judged: 5 s (line 5), the library crashed
not judged: 6 s (line 6), the library crashed
not judged: 8 s (line 8), the library crashed
near singular: from 4 s (line 4) to 7 s (line 7), worst 0.000000 at 7 s (line 7), with 2 poses not judged
not judged: 11 s (line 11), the library crashed
near singular: from 10 s (line 10) to 10 s (line 10), worst 0.011266 at 10 s (line 10)
END
test "$(tail -n 1 err)" = 'poses: 11, not judged: 6, flagged stretches: 2'

wait_for_output() {
  for _ in $(seq 300); do
    if [ -s out ]; then return; fi
    sleep 0.1
  done
  exit 1
}

# Runs a command once the monitor is under way, and then crashes the library inside a stretch.
expect_no_rebuild_after() {
  cp "$geometry" arm.geom
  : > out
  code=0
  {
    echo hello; wait_for_output; "$@"
    state 2 0 0; state 3 0 180; state 4 90 0
  } | "$PROGRAM" arm.geom > out 2> err || code=$?
  expect_code 2
  diff - out <<'END'
unreadable: line 1, expected 7 fields, but found 1
not judged: 3 s (line 3), the library crashed
near singular: from 2 s (line 2) to 2 s (line 2), worst 0.000000 at 2 s (line 2)
END
  test "$(tail -n 1 err)" = \
    "singularity-monitor: stopped early: the same model couldn't be rebuilt from arm.geom"
}

change_a_link() { sed s/0.425/0.525/ "$geometry" > arm.geom; }

first_joint=0
expect_no_rebuild_after change_a_link
expect_no_rebuild_after rm arm.geom

# The model is rebuilt after a second try's crash too. The last joint has had its crash by then.
cp "$geometry" arm.geom
: > out
code=0
{
  state 1 0 180; echo hello; wait_for_output; change_a_link
  first_joint=179.999999; state 3 0 180; state 4 90 0
} | "$PROGRAM" arm.geom > out 2> err || code=$?
expect_code 2
diff - out <<'END'
unreadable: line 2, expected 7 fields, but found 1
not judged: 3 s (line 3), the library crashed
near singular: from 1 s (line 1) to 1 s (line 1), worst 0.000000 at 1 s (line 1)
END
