#!/bin/sh
# Reviews poses that have a joint at a half turn, with the real library.
set -eu
. "$(dirname "$0")/helpers.sh"

# As `review`, for states that have to crash the library.
review_crash() {
  review "$@"
  test "$(crash_count)" -gt 0 || { echo "the library never crashed"; exit 1; }
}

# An IRB 120 passes through its wrist singularity with its last joint left at 0.
{
  echo time,j1,j2,j3,j4,j5,j6
  printf '%s,10,20,10,0,%s,0\n' 0.0 20 0.1 10 0.2 1 0.3 0.25 0.4 -1.5 0.5 -10 0.6 -20
} > states.csv
review_crash 1 'poses: 7, not judged: 0, flagged stretches: 1' "$irb120" <<'END'
near singular: from 0.2 s (line 4) to 0.4 s (line 6), worst 0.001778 at 0.3 s (line 5)
END

# Clear poses pass, even with two joints at a half turn.
printf '%s,%s,-60,90,-30,90,%s\n' 0 0 178 1 0 180 2 180 -180 3 0 182 > states.csv
review_crash 0 'poses: 4, not judged: 0, flagged stretches: 0' "$ur5" < /dev/null

# Such a pose can start a stretch, be its last pose or end it.
printf '%s,0,-60,90,-30,%s,%s\n' 1 1 180 2 1.5 0 3 90 180 4 179 0 5 180 0 6 170 0 > states.csv
review_crash 1 'poses: 6, not judged: 0, flagged stretches: 2' "$ur5" <<'END'
near singular: from 1 s (line 1) to 2 s (line 2), worst 0.011266 at 1 s (line 1)
near singular: from 4 s (line 4) to 5 s (line 5), worst 0.000000 at 5 s (line 5)
END

# Moving the second pose puts another joint at a half turn.
printf '%s,%s,-60,90,-30,%s,%s\n' 1 0 1.5 0 2 179.999999 1 180 3 0 0.5 180 4 0 90 0 > states.csv
review_crash 1 'poses: 4, not judged: 1, flagged stretches: 1' "$ur5" <<'END'
not judged: 2 s (line 2), the library crashed
near singular: from 1 s (line 1) to 3 s (line 3), worst 0.005638 at 3 s (line 3), with 1 pose not judged
END

# Only a pose's own angles can settle it within a millionth of the threshold.
printf '%s,0,-60,90,-30,%s,%s\n' 1 1 180 2 90 0 3 1 0 4 90 180 > states.csv
review_crash 1 'poses: 4, not judged: 1, flagged stretches: 1' "$ur5" --threshold 0.011266 <<'END'
not judged: 1 s (line 1), the library crashed
near singular: from 3 s (line 3) to 3 s (line 3), worst 0.011266 at 3 s (line 3)
END

# Limits apply to the stream's own angles alone.
sed '$s/-360  360/-180  180/' "$ur5" > limited.geom
printf '%s,0,-60,%s,-30,%s,%s\n' 1 90 1 180 2 172 1 180 3 90 1 180.5 4 90 90 -180 > states.csv
review_crash 1 'poses: 4, not judged: 2, flagged stretches: 1' limited.geom <<'END'
outside limits: 2 s (line 2), joint 3 is at 172 (limits -170 to 170)
outside limits: 3 s (line 3), joint 6 is at 180.5 (limits -180 to 180)
near singular: from 1 s (line 1) to 1 s (line 1), worst 0.011266 at 1 s (line 1)
END
