#!/bin/sh
# Crashes the real library, by putting the last joint at 180 degrees.
set -eu
. "$(dirname "$0")/helpers.sh"

# Prints a state, given its time and the angles of the last two joints. The first joint is a
# millionth of a degree short of a half turn, so each second try crashes too.
state() { echo "$1,179.999999,-60,90,-30,$2,$3"; }

# Crashes come first, just before a stretch, twice inside it, just after it, and last.
{
  state 1 90 180; state 2 90 0; state 3 1 180; state 4 1 0; state 5 1 180; state 6 1 -180
  state 7 0 0; state 8 1 180; state 9 90 0; state 10 1 0; state 11 1 180
} > states.csv
review 1 'poses: 11, not judged: 6, flagged stretches: 2' "$ur5" <<'END'
not judged: 1 s (line 1), the library crashed
not judged: 3 s (line 3), the library crashed
not judged: 5 s (line 5), the library crashed
not judged: 6 s (line 6), the library crashed
not judged: 8 s (line 8), the library crashed
near singular: from 4 s (line 4) to 7 s (line 7), worst 0.000000 at 7 s (line 7), with 2 poses not judged
not judged: 11 s (line 11), the library crashed
near singular: from 10 s (line 10) to 10 s (line 10), worst 0.011266 at 10 s (line 10)
END
