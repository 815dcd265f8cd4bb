# What the shell scripts share. They read this with `.`, and each runs in an empty folder.

ur5="$(dirname "$0")/../testdata/ur5.geom"
irb120="$(dirname "$0")/../testdata/irb120.geom"

# Checks the run that left $code, out and err. It takes the exit code and the last line of standard
# error to expect. The report to expect is on standard input.
expect_ending() {
  diff - out
  found="$code, $(tail -n 1 err)"
  test "$found" = "$1, $2" || { echo "expected $1, $2, but got $found"; exit 1; }
}

# Reviews states.csv. It takes the exit code and the totals to expect, and then the program's
# arguments. The report to expect is on standard input.
review() {
  expected_code=$1 expected_totals=$2
  shift 2
  code=0
  "$PROGRAM" "$@" states.csv > out 2> err || code=$?
  expect_ending "$expected_code" "$expected_totals"
}

# Prints how often the library crashed in the last run.
crash_count() { grep -c 'manip: overflow' err || true; }
