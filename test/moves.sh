#!/bin/sh
# Reviews moves that crash the real library, or that are as long as a move can be.
set -eu

ur5="$(dirname "$0")/../testdata/ur5.geom"
irb120="$(dirname "$0")/../testdata/irb120.geom"

# Reviews states.csv. It takes the exit code and the totals to expect, and then the program's
# arguments. The report to expect is on standard input.
review() {
  expected="$1, $2"
  shift 2
  code=0
  "$PROGRAM" "$@" states.csv > out 2> err || code=$?
  diff - out
  found="$code, $(tail -n 1 err)"
  test "$found" = "$expected" || { echo "expected $expected, but got $found"; exit 1; }
}

# A pose between two states gets its second try, and a stretch runs on across a heading.
cat > states.csv <<'END'
0,0,-60,90,-30,1.5,178
1,0,-60,90,-30,0.5,182
time,a,b,c,d,e,f
2,179.999999,-60,90,-30,1,180
3,179.999999,-60,90,-30,1.2,182
4,179.999999,-60,90,-30,1.2,178
5,179.999999,-60,90,-30,2.5,178
END
review 1 'poses: 8, not judged: 2, flagged stretches: 1' "$ur5" --step 2 <<'END'
not judged: 2 s (line 4), the library crashed
not judged: 3.500 s (between lines 5 and 6), the library crashed
near singular: from 0 s (line 1) to 4 s (line 6), worst 0.005638 at 1 s (line 2), with 2 poses not judged
END

# Clear moves pass, with one joint at its limit, another at a half turn, and a turn of three steps
# that rounding makes a little more.
printf '%s,10,20,70,0,%s,0\n' 0 30.8 1 31.1 2 31.45 > states.csv
review 0 'poses: 8, not judged: 0, flagged stretches: 0' "$irb120" --step 0.1 < /dev/null

# A move that isn't judged counts as one pose inside its stretch.
sed '$s/-360  360/-100000  100000/' "$ur5" > wide.geom
printf '%s,0,-60,90,-30,%s,%s\n' 1 1 0 2 1.5 1001 1.5 1.5 3000 3 1.5 3000 > states.csv
review 1 'poses: 6, not judged: 2, flagged stretches: 1' wide.geom --step 0.01 <<'END'
move not judged: from 1 s (line 1) to 2 s (line 2), it's too long
move not judged: from 2 s (line 2) to 1.5 s (line 3), the time goes back
near singular: from 1 s (line 1) to 3 s (line 4), worst 0.011266 at 1 s (line 1), with 2 poses not judged
END

# The longest move is judged in full. The first joint rests at a half turn, and the last passes
# three, which costs each of them one crash at most.
printf '%s,180,-60,90,-30,90,%s\n' 0 0 1 1000 > states.csv
review 0 'poses: 100001, not judged: 0, flagged stretches: 0' wide.geom --step 0.01 < /dev/null
test "$(grep -c 'manip: overflow' err)" -le 2

# With --wrap, any number of whole turns is taken away.
sed '/0.09465/s/-360  360/-1000  1000/' "$ur5" > wide_wrist.geom
printf '%s,0,-60,90,-30,%s,0\n' 0 355.25 0.1 5.25 0.2 727.25 > states.csv
review 1 'poses: 13, not judged: 0, flagged stretches: 1' wide_wrist.geom --step 1 --wrap <<'END'
near singular: from 0.030 s (between lines 1 and 2) to 0.060 s (between lines 1 and 2), worst 0.002820 at 0.050 s (between lines 1 and 2)
END

# One joint may wrap while another passes a singular pose.
cat > states.csv <<'END'
0,0,-60,90,-30,5.25,176
# joint 6 wraps while the wrist passes 0
0.1,0,-60,90,-30,-4.75,-174
END
review 1 'poses: 11, not judged: 0, flagged stretches: 1' "$ur5" --step 1 --wrap <<'END'
near singular: from 0.040 s (between lines 1 and 3) to 0.070 s (between lines 1 and 3), worst 0.002820 at 0.050 s (between lines 1 and 3)
END

# The short turns decide whether a time that goes back is reported.
printf '%s,0,-60,90,-30,90,%s\n' 2 180 1 -180 0.5 177 > states.csv
review 1 'poses: 4, not judged: 1, flagged stretches: 0' "$ur5" --step 1 --wrap <<'END'
move not judged: from 1 s (line 2) to 0.5 s (line 3), the time goes back
END

# A short way has its cuts at a half turn judged by their second try, for one crash.
printf '%s,0,-60,90,-30,90,%s\n' 0 175 1 -175 2 175 3 180 4 -180 > states.csv
review 0 'poses: 27, not judged: 0, flagged stretches: 0' "$ur5" --step 1 --wrap < /dev/null
test "$(grep -c 'manip: overflow' err)" = 1

# A short way that passes a limit gets one line, and the next move is judged as usual.
printf '%s,0,20,10,0,%s,0\n' 0 100 1 -100 2 -97 > states.csv
review 1 'poses: 6, not judged: 1, flagged stretches: 0' "$irb120" --step 1 --wrap <<'END'
move not judged: from 0 s (line 1) to 1 s (line 2), joint 5's short way passes its limit
END

# The first such joint is named, and a time that goes back is still the reason that's given.
sed 's/-360  360/-180  180/' "$ur5" > narrow.geom
cat > states.csv <<'END'
0,0,-60,90,-30,1,179.8
1,0,-60,90,-30,0.5,-179.8
0.5,0,-60,90,-30,0.75,170
time,1,2,3,4,5,6
0,0,-60,90,175,90,175
1,0,-60,90,-175,90,-175
END
review 1 'poses: 8, not judged: 3, flagged stretches: 1' narrow.geom --step 1 --wrap <<'END'
move not judged: from 0 s (line 1) to 1 s (line 2), joint 6's short way passes its limit
move not judged: from 1 s (line 2) to 0.5 s (line 3), the time goes back
near singular: from 0 s (line 1) to 0.5 s (line 3), worst 0.005638 at 1 s (line 2), with 2 poses not judged
move not judged: from 0 s (line 5) to 1 s (line 6), joint 4's short way passes its limit
END

# A short way may end just at a limit, or fit a whole turn away.
sed '$s/-360  360/-180  190.3/' "$ur5" > uneven.geom
cat > states.csv <<'END'
0,0,-60,90,-30,90,175.1
1,0,-60,90,-30,90,-169.7
time,1,2,3,4,5,6
2,0,-60,90,-30,90,175.1
3,0,-60,90,-30,90,-169.6
time,1,2,3,4,5,6
4,355,-60,90,-30,90,0
5,5,-60,90,-30,90,0
END
review 1 'poses: 18, not judged: 1, flagged stretches: 0' uneven.geom --step 2 --wrap <<'END'
move not judged: from 2 s (line 4) to 3 s (line 5), joint 6's short way passes its limit
END

# Either end of a short way may be a billionth of a degree past a limit, and no more.
sed '$s/-360  360/-180  180/' "$ur5" > last_180.geom
cat > states.csv <<'END'
0,0,-60,90,-30,90,175
1,0,-60,90,-30,90,-179.9999999995
time,1,2,3,4,5,6
2,0,-60,90,-30,90,175
3,0,-60,90,-30,90,-179.999999998
time,1,2,3,4,5,6
4,0,-60,90,-30,90,179.9999999995
5,0,-60,90,-30,90,-175
time,1,2,3,4,5,6
6,0,-60,90,-30,90,179.999999998
7,0,-60,90,-30,90,-175
END
review 1 'poses: 14, not judged: 2, flagged stretches: 0' last_180.geom --step 2 --wrap <<'END'
move not judged: from 2 s (line 4) to 3 s (line 5), joint 6's short way passes its limit
move not judged: from 6 s (line 10) to 7 s (line 11), joint 6's short way passes its limit
END

# Each move is fitted to the limits alone, and each state is held to them as it's written.
sed '$s/-360  360/-190  190/' "$ur5" > last_190.geom
printf '%s,0,-60,90,-30,90,%s\n' 0 170 1 -175 2 -160 3 200 > states.csv
review 1 'poses: 10, not judged: 1, flagged stretches: 0' last_190.geom --step 4 --wrap <<'END'
outside limits: 3 s (line 4), joint 6 is at 200 (limits -190 to 190)
END

# A rebuild that fails in the middle of a move stops the run, and the open stretch is reported.
cp "$ur5" arm.geom
: > out
code=0
{
  echo hello
  for _ in $(seq 300); do [ -s out ] || sleep 0.1; done
  rm arm.geom
  printf '%s,0,-60,90,-30,%s,%s\n' 2 0 178 3 1 182
} | "$PROGRAM" arm.geom --step 1 > out 2> err || code=$?
test "$code" = 2
diff - out <<'END'
unreadable: line 1, expected 7 fields, but found 1
not judged: 2.500 s (between lines 2 and 3), the library crashed
near singular: from 2 s (line 2) to 2.250 s (between lines 2 and 3), worst 0.000000 at 2 s (line 2)
END
