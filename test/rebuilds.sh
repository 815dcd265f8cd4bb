#!/bin/sh
# Spoils the geometry file during a run, and then crashes the real library. The model can't be
# rebuilt, so the run has to stop, and still report its open stretch.
set -eu
. "$(dirname "$0")/helpers.sh"

# Prints states, given each one's time and the angles of its first joint and its last two.
states() { printf '%s,%s,-60,90,-30,%s,%s\n' "$@"; }

wait_for_output() {
  for _ in $(seq 300); do
    if [ -s out ]; then return; fi
    sleep 0.1
  done
  exit 1
}

change_a_link() { sed s/0.425/0.525/ "$ur5" > arm.geom; }
remove_the_file() { rm arm.geom; }

# Sends before.csv and an unreadable line, whose answer shows that the monitor is under way. Then it
# runs the command $1, and sends after.csv. The other arguments are the program's options, and the
# report to expect is on standard input.
expect_no_rebuild_after() {
  spoil=$1
  shift
  cp "$ur5" arm.geom
  : > out
  code=0
  {
    cat before.csv; echo hello; wait_for_output; "$spoil"; cat after.csv
  } | "$PROGRAM" arm.geom "$@" > out 2> err || code=$?
  expect_ending 2 "singularity-monitor: stopped early: the same model couldn't be rebuilt from arm.geom"
}

# A state crashes the library inside a stretch.
: > before.csv
states 2 0 0 0  3 0 0 180  4 0 90 0 > after.csv
for command in change_a_link remove_the_file; do
  expect_no_rebuild_after "$command" <<'END'
unreadable: line 1, expected 7 fields, but found 1
not judged: 3 s (line 3), the library crashed
near singular: from 2 s (line 2) to 2 s (line 2), worst 0.000000 at 2 s (line 2)
END
done

# The model is rebuilt after a second try's crash too. The last joint has had its crash by then.
states 1 0 0 180 > before.csv
states 3 179.999999 0 180  4 179.999999 90 0 > after.csv
expect_no_rebuild_after change_a_link <<'END'
unreadable: line 2, expected 7 fields, but found 1
not judged: 3 s (line 3), the library crashed
near singular: from 1 s (line 1) to 1 s (line 1), worst 0.000000 at 1 s (line 1)
END

# A cut crashes the library in the middle of a move.
: > before.csv
states 2 0 0 178  3 0 1 182 > after.csv
expect_no_rebuild_after remove_the_file --step 1 <<'END'
unreadable: line 1, expected 7 fields, but found 1
not judged: 2.500 s (between lines 2 and 3), the library crashed
near singular: from 2 s (line 2) to 2.250 s (between lines 2 and 3), worst 0.000000 at 2 s (line 2)
END
