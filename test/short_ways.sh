#!/bin/sh
# Reviews moves with --wrap, on arms whose limits do and don't leave room for the short way.
set -eu
. "$(dirname "$0")/helpers.sh"

# Any number of whole turns is taken away.
sed '/0.09465/s/-360  360/-1000  1000/' "$ur5" > wide_wrist.geom
printf '%s,0,-60,90,-30,%s,0\n' 0 355.25 0.1 5.25 0.2 727.25 > states.csv
review 1 'poses: 13, not judged: 0, flagged stretches: 1' wide_wrist.geom --step 1 --wrap <<'END'
near singular: from 0.030 s (between lines 1 and 2) to 0.060 s (between lines 1 and 2), worst 0.002820 at 0.050 s (between lines 1 and 2)
END

# One joint may wrap while another passes a singular pose.
cat > states.csv <<'END'
0,0,-60,90,-30,5.25,176
# joint 6 wraps while the wrist passes 0
0.1,0,-60,90,-30,-4.75,-174
END
review 1 'poses: 11, not judged: 0, flagged stretches: 1' "$ur5" --step 1 --wrap <<'END'
near singular: from 0.040 s (between lines 1 and 3) to 0.070 s (between lines 1 and 3), worst 0.002820 at 0.050 s (between lines 1 and 3)
END

# The short turns decide whether a time that goes back is reported.
printf '%s,0,-60,90,-30,90,%s\n' 2 180 1 -180 0.5 177 > states.csv
review 1 'poses: 4, not judged: 1, flagged stretches: 0' "$ur5" --step 1 --wrap <<'END'
move not judged: from 1 s (line 2) to 0.5 s (line 3), the time goes back
END

# A short way has its cuts at a half turn judged by their second try, for one crash.
printf '%s,0,-60,90,-30,90,%s\n' 0 175 1 -175 2 175 3 180 4 -180 > states.csv
review 0 'poses: 27, not judged: 0, flagged stretches: 0' "$ur5" --step 1 --wrap < /dev/null
test "$(crash_count)" = 1

# A short way that passes a limit gets one line, and the next move is judged as usual.
printf '%s,0,20,10,0,%s,0\n' 0 100 1 -100 2 -97 > states.csv
review 1 'poses: 6, not judged: 1, flagged stretches: 0' "$irb120" --step 1 --wrap <<'END'
move not judged: from 0 s (line 1) to 1 s (line 2), joint 5's short way passes its limit
END

# The first such joint is named, and a time that goes back is still the reason that's given.
sed 's/-360  360/-180  180/' "$ur5" > narrow.geom
cat > states.csv <<'END'
0,0,-60,90,-30,1,179.8
1,0,-60,90,-30,0.5,-179.8
0.5,0,-60,90,-30,0.75,170
time,1,2,3,4,5,6
0,0,-60,90,175,90,175
1,0,-60,90,-175,90,-175
END
review 1 'poses: 8, not judged: 3, flagged stretches: 1' narrow.geom --step 1 --wrap <<'END'
move not judged: from 0 s (line 1) to 1 s (line 2), joint 6's short way passes its limit
move not judged: from 1 s (line 2) to 0.5 s (line 3), the time goes back
near singular: from 0 s (line 1) to 0.5 s (line 3), worst 0.005638 at 1 s (line 2), with 2 poses not judged
move not judged: from 0 s (line 5) to 1 s (line 6), joint 4's short way passes its limit
END

# A short way may end just at a limit, or fit a whole turn away.
sed '$s/-360  360/-180  190.3/' "$ur5" > uneven.geom
cat > states.csv <<'END'
0,0,-60,90,-30,90,175.1
1,0,-60,90,-30,90,-169.7
time,1,2,3,4,5,6
2,0,-60,90,-30,90,175.1
3,0,-60,90,-30,90,-169.6
time,1,2,3,4,5,6
4,355,-60,90,-30,90,0
5,5,-60,90,-30,90,0
END
review 1 'poses: 18, not judged: 1, flagged stretches: 0' uneven.geom --step 2 --wrap <<'END'
move not judged: from 2 s (line 4) to 3 s (line 5), joint 6's short way passes its limit
END

# Either end of a short way may be a billionth of a degree past a limit, and no more.
sed '$s/-360  360/-180  180/' "$ur5" > last_180.geom
cat > states.csv <<'END'
0,0,-60,90,-30,90,175
1,0,-60,90,-30,90,-179.9999999995
time,1,2,3,4,5,6
2,0,-60,90,-30,90,175
3,0,-60,90,-30,90,-179.999999998
time,1,2,3,4,5,6
4,0,-60,90,-30,90,179.9999999995
5,0,-60,90,-30,90,-175
time,1,2,3,4,5,6
6,0,-60,90,-30,90,179.999999998
7,0,-60,90,-30,90,-175
END
review 1 'poses: 14, not judged: 2, flagged stretches: 0' last_180.geom --step 2 --wrap <<'END'
move not judged: from 2 s (line 4) to 3 s (line 5), joint 6's short way passes its limit
move not judged: from 6 s (line 10) to 7 s (line 11), joint 6's short way passes its limit
END

# Each move is fitted to the limits alone, and each state is held to them as it's written.
sed '$s/-360  360/-190  190/' "$ur5" > last_190.geom
printf '%s,0,-60,90,-30,90,%s\n' 0 170 1 -175 2 -160 3 200 > states.csv
review 1 'poses: 10, not judged: 1, flagged stretches: 0' last_190.geom --step 4 --wrap <<'END'
outside limits: 3 s (line 4), joint 6 is at 200 (limits -190 to 190)
END
