#!/bin/sh
# Gives the built program, $PROGRAM, good and bad geometry files.
set -eu
. "$(dirname "$0")/helpers.sh"

cp "$ur5" good.geom
echo 0,0,-60,90,-30,90,0 > states.csv

expect_refusal() {
  code=0
  "$PROGRAM" "$1" states.csv > out 2> err || code=$?
  if [ "$code" != 2 ] || [ -s out ] || [ "$(cat err)" != "singularity-monitor: $1: $2" ]; then
    echo "expected '$2', but got exit code $code and: $(cat out err)"
    exit 1
  fi
}

# Damages the good file with a sed command.
expect_refusal_after() {
  sed "$1" good.geom > bad.geom
  expect_refusal bad.geom "$2"
}

"$PROGRAM" good.geom states.csv

# A file from Windows, with a byte-order mark and CR LF.
{ printf '\357\273\277'; sed 's/$/\r/' good.geom; } > windows.geom
"$PROGRAM" windows.geom states.csv

# A path may have any bytes, and the model is rebuilt from it when this pose crashes the library.
# These are Latin-1, UTF-8, a character that's cut off, every byte that isn't ASCII, and characters
# in and beside the range that Stet uses for escaping such bytes.
echo 0,0,-60,90,-30,0,180 > crash.csv
high_bytes=$(for byte in $(seq 128 255); do printf '\\%o' "$byte"; done)
for bytes in 's\344ule' 's\303\244ule' '\364\217\273' "$high_bytes" \
  '\364\217\273\244' '\364\217\272\200' '\364\217\271\277' '\364\217\274\200'; do
  name=$(printf "$bytes")
  mkdir "$name.d"
  for path in "$name" "$name.d/arm.geom" "$PWD/$name.d/$name.geom"; do
    cp good.geom "$path"
    code=0
    "$PROGRAM" "$path" crash.csv > out 2> err || code=$?
    test "$code" = 1 || { echo "exit code $code for $bytes: $(cat err)"; exit 1; }
    grep -q '^near singular: from 0 s (line 1)' out
    test "$(crash_count)" -gt 0
  done
done

# A link may be as long as the reach, and a pedestal longer.
sed 's/0.85/0.425/; s/0.089159/3/' good.geom > tall.geom
"$PROGRAM" tall.geom states.csv

expect_refusal_after 'd' 'expected six joints, but found 0'
expect_refusal_after '$p' 'line 11: there are more than six joints'
expect_refusal_after '2d' 'the reach is missing'
expect_refusal_after '2p' 'line 3: the reach is given twice'
expect_refusal_after '2s/0.85/0/' 'line 2: the reach must be above 0'
expect_refusal_after '2s/0.85/0.4/' 'a link is longer than the reach. Are they in the same unit?'
expect_refusal_after '2s/0.85/0.424/' 'a link is longer than the reach. Are they in the same unit?'
expect_refusal_after '2s/0.85/nan/' 'line 2: expected reach LENGTH'
expect_refusal_after '2s/0.85/0.85m/' 'line 2: expected reach LENGTH'
expect_refusal_after '2s/0.85/0\x00.85/' "line 2: there's a zero byte"
expect_refusal_after '5s/joint/link/' 'line 5: expected reach or joint'
expect_refusal_after '5s/ 360//' 'line 5: expected joint A ALPHA D OFFSET LOW HIGH'
expect_refusal_after '5s/$/ 1/' 'line 5: expected joint A ALPHA D OFFSET LOW HIGH'
expect_refusal_after '7s/-170/171/' 'line 7: the low limit is above the high limit'

mkfifo pipe.geom
expect_refusal pipe.geom "it isn't a regular file"

# The sandbox adds a line of its own about a missing file.
code=0
"$PROGRAM" gone.geom states.csv 2> err || code=$?
test "$code" = 2
test "$(tail -n 1 err)" = 'singularity-monitor: gone.geom: No such file or directory'
