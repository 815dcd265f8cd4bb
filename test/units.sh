#!/bin/sh
# The unit of length mustn't change the report, however large or small it makes the numbers.
set -eu
. "$(dirname "$0")/helpers.sh"

# Reviews a nearly singular pose, a clear one and a singular one, on a UR5 whose lengths are
# multiplied by $1 and by 10 to the power of $2.
review_scaled() {
  awk -v times="$1" -v power="$2" '
    function scaled(size) { return sprintf("%.9fe%d", size * times, power) }
    $1 == "reach" { print $1, scaled($2) }
    $1 == "joint" { print $1, scaled($2), $3, scaled($4), $5, $6, $7 }
  ' "$ur5" > arm.geom

  code=0
  printf '%s,0,-60,90,-30,%s,0\n' 1 1 2 90 3 0 | "$PROGRAM" arm.geom > out 2> err || code=$?
  test "$code" = 1 || { echo "$1e$2: expected exit code 1, but got $code"; exit 1; }
}

# Near 1e154 and 1e-162, the squares of the lengths leave a double's range.
for power in 0 3 153 154 300 -161 -162 -300; do
  review_scaled 7 "$power"
  diff - out <<'END'
near singular: from 1 s (line 1) to 1 s (line 1), worst 0.011266 at 1 s (line 1)
near singular: from 3 s (line 3) to 3 s (line 3), worst 0.000000 at 3 s (line 3)
END
done

# Here the largest value itself is out of range, so the real library's answer isn't valid.
review_scaled 2 308
diff - out <<'END'
not judged: 1 s (line 1), the library's values aren't valid
not judged: 2 s (line 2), the library's values aren't valid
not judged: 3 s (line 3), the library's values aren't valid
END
test "$(tail -n 1 err)" = 'poses: 3, not judged: 3, flagged stretches: 0'

# A pose whose second try gets such an answer is still reported as a crash.
code=0
echo 1,0,-60,90,-30,90,180 | "$PROGRAM" arm.geom > out 2> err || code=$?
test "$code: $(cat out)" = '1: not judged: 1 s (line 1), the library crashed'

# Reviews a pose with a nearly straight elbow, on a UR5 whose links are in millimeters and whose
# reach is $1.
review_elbow() {
  sed "s/^reach.*/reach $1/" "$(dirname "$0")/../testdata/ur5_mm.geom" > arm.geom
  code=0
  echo 1,0,-60,0.5,-30,90,0 | "$PROGRAM" arm.geom > out 2> err || code=$?
}

# A data sheet often gives the reach in meters and the links in millimeters.
review_elbow 0.85
test "$code" = 2 || { echo "a reach in meters: expected exit code 2, but got $code"; exit 1; }

# A reach in a smaller unit than the links only adds warnings. One in a larger unit could hide some,
# so it has to be refused.
for ratio in 2.54 10 25.4 39.37 100 1000 1e20 1e154; do
  review_elbow "$(awk "BEGIN { print 850 * $ratio }")"
  grep -q '^near singular' out || { echo "a reach $ratio times too long lost the warning"; exit 1; }

  review_elbow "$(awk "BEGIN { print 850 / $ratio }")"
  test "$code" = 2 || { echo "a reach $ratio times too short: exit code $code"; exit 1; }
done
