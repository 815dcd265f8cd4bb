#!/bin/sh
# Gives the built program, $PROGRAM, good and bad geometry files. It runs in an empty folder.
set -eu

cp "$(dirname "$0")/../testdata/ur5.geom" good.geom
echo 0,0,-60,90,-30,90,0 > states.csv

expect_refusal() {
  code=0
  "$PROGRAM" "$1" states.csv > out 2> err || code=$?
  if [ "$code" != 2 ] || [ -s out ] || [ "$(cat err)" != "singularity-monitor: $1: $2" ]; then
    echo "expected '$2', but got exit code $code and: $(cat out err)"
    exit 1
  fi
}

# Damages the good file with a sed command.
expect_refusal_after() {
  sed "$1" good.geom > bad.geom
  expect_refusal bad.geom "$2"
}

"$PROGRAM" good.geom states.csv

# A file from Windows, with a byte-order mark and CR LF.
{ printf '\357\273\277'; sed 's/$/\r/' good.geom; } > windows.geom
"$PROGRAM" windows.geom states.csv

# A link may be as long as the reach, and a pedestal longer.
sed 's/0.85/0.425/; s/0.089159/3/' good.geom > tall.geom
"$PROGRAM" tall.geom states.csv

expect_refusal_after 'd' 'expected six joints, but found 0'
expect_refusal_after '$p' 'line 11: there are more than six joints'
expect_refusal_after '2d' 'the reach is missing'
expect_refusal_after '2p' 'line 3: the reach is given twice'
expect_refusal_after '2s/0.85/0/' 'line 2: the reach must be above 0'
expect_refusal_after '2s/0.85/0.424/' 'a link is longer than the reach. Are they in the same unit?'
expect_refusal_after '2s/0.85/nan/' 'line 2: expected reach LENGTH'
expect_refusal_after '2s/0.85/0.85m/' 'line 2: expected reach LENGTH'
expect_refusal_after '2s/0.85/0\x00.85/' "line 2: there's a zero byte"
expect_refusal_after '5s/joint/link/' 'line 5: expected reach or joint'
expect_refusal_after '5s/ 360//' 'line 5: expected joint A ALPHA D OFFSET LOW HIGH'
expect_refusal_after '5s/$/ 1/' 'line 5: expected joint A ALPHA D OFFSET LOW HIGH'
expect_refusal_after '7s/-170/171/' 'line 7: the low limit is above the high limit'

mkfifo pipe.geom
expect_refusal pipe.geom "it isn't a regular file"

# The sandbox adds a line of its own about a missing file.
code=0
"$PROGRAM" gone.geom states.csv 2> err || code=$?
test "$code" = 2
test "$(tail -n 1 err)" = 'singularity-monitor: gone.geom: No such file or directory'
