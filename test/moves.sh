#!/bin/sh
# Reviews moves with --step, where they crash the real library, need another arm's limits, or are as
# long as a move can be.
set -eu
. "$(dirname "$0")/helpers.sh"

# A pose between two states gets its second try, and a stretch runs on across a heading.
cat > states.csv <<'END'
0,0,-60,90,-30,1.5,178
1,0,-60,90,-30,0.5,182
time,a,b,c,d,e,f
2,179.999999,-60,90,-30,1,180
3,179.999999,-60,90,-30,1.2,182
4,179.999999,-60,90,-30,1.2,178
5,179.999999,-60,90,-30,2.5,178
END
review 1 'poses: 8, not judged: 2, flagged stretches: 1' "$ur5" --step 2 <<'END'
not judged: 2 s (line 4), the library crashed
not judged: 3.500 s (between lines 5 and 6), the library crashed
near singular: from 0 s (line 1) to 4 s (line 6), worst 0.005638 at 1 s (line 2), with 2 poses not judged
END

# Clear moves pass, with one joint at its limit, another at a half turn, and a turn of three steps
# that rounding makes a little more.
printf '%s,10,20,70,0,%s,0\n' 0 30.8 1 31.1 2 31.45 > states.csv
review 0 'poses: 8, not judged: 0, flagged stretches: 0' "$irb120" --step 0.1 < /dev/null

# A move that isn't judged counts as one pose inside its stretch.
sed '$s/-360  360/-100000  100000/' "$ur5" > wide.geom
printf '%s,0,-60,90,-30,%s,%s\n' 1 1 0 2 1.5 1001 1.5 1.5 3000 3 1.5 3000 > states.csv
review 1 'poses: 6, not judged: 2, flagged stretches: 1' wide.geom --step 0.01 <<'END'
move not judged: from 1 s (line 1) to 2 s (line 2), it's too long
move not judged: from 2 s (line 2) to 1.5 s (line 3), the time goes back
near singular: from 1 s (line 1) to 3 s (line 4), worst 0.011266 at 1 s (line 1), with 2 poses not judged
END

# The longest move is judged in full. The first joint rests at a half turn, and the last passes
# three, which costs each of them one crash at most.
printf '%s,180,-60,90,-30,90,%s\n' 0 0 1 1000 > states.csv
review 0 'poses: 100001, not judged: 0, flagged stretches: 0' wide.geom --step 0.01 < /dev/null
test "$(crash_count)" -le 2
