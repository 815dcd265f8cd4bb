# Singularity monitor

This command is for engineers who review a program for a six-joint robot arm. It warns where the arm
passes near a singular pose, in which a small motion of the tool demands huge joint speeds.

It reads the arm's joint states, from a recording or live. For each pose, an older C library works
out the singular values. The monitor divides the smallest by the arm's reach, and flags the pose if
the result is below a threshold. It then reports each stretch of flagged poses.

## Reviewing a recording

Build the monitor with this command, which needs a C compiler. If you move the program, move the
whole folder out/.

    $ stet release -o out/singularity-monitor

Then give it the arm's geometry file and a recording:

    $ out/singularity-monitor testdata/ur5.geom testdata/wrist_pass.csv 2> log.txt
    near singular: from 0.1 s (line 3) to 0.4 s (line 6), worst 0.002257 at 0.3 s (line 5)
    outside limits: 0.6 s (line 8), joint 3 is at 172 (limits -170 to 170)
    $ tail -n 1 log.txt
    poses: 7, not judged: 1, flagged stretches: 1

The report's first line is a stretch, with its start, its end and its worst value. The second is a
state that's outside a joint's limits, so it wasn't judged. Standard error gets the totals, and a
trace of each crash of the library, which the monitor recovers from.

The threshold is 0.02, unless you give another, as in `--threshold 0.05`. To watch a live arm, leave
out the recording. The monitor then reads standard input, and prints each stretch as soon as a clear
pose ends it.

| Exit code | Meaning |
|-|-|
| 0 | Every pose was judged, and none was flagged. |
| 1 | Some pose was flagged, or some pose or move wasn't judged. |
| 2 | The review is incomplete, because of a bad option or file, no states, a failed rebuild of the library's model, or lost output. |
| 101 | The monitor itself failed, and the report may lack its last stretch. |

### Judging the moves between states

Use `--step 1`, or else only the states are judged, and a singular pose between two of them is
missed. With it, the monitor cuts the move from each state to the next into equal parts, in which no
joint turns more than one degree. It judges the pose at each cut like a state. Here the wrist swings
from 5.25 to -4.75 degrees between two states that are both clear:

    $ out/singularity-monitor testdata/ur5.geom testdata/wrist_swing.csv --step 1 2> log.txt
    near singular: from 0.040 s (between lines 2 and 3) to 0.070 s (between lines 2 and 3), worst 0.002820 at 0.050 s (between lines 2 and 3)

The step may be any number of 0.01 or more. There's no move across a heading or an unreadable line,
or to or from a state outside its limits. A move that needs a cut is reported as not judged if its
time goes back, or if it has more than 100,000 parts.

### If the logger wraps its angles

Add the flag `--wrap`, which needs `--step`. Each joint then takes the short way from one state to
the next, so 175 to -175 turns 10 degrees through 180. A difference of just 180 stays as written.
Here a shoulder turns three degrees, and is logged as going from -178.5 to 178.5:

    $ out/singularity-monitor testdata/ur5.geom testdata/shoulder_wrap.csv --step 1 --wrap
    poses: 4, not judged: 0, flagged stretches: 0

Without `--wrap`, that's a sweep of 357 degrees, with two stretches that never happened. If the short
way can't be taken inside a joint's limits, as from 165 to -165 with limits of ±170, the move is
reported as not judged. So give wide limits to a joint that turns without end.

## The files that it reads

**The geometry file** has a line `reach LENGTH`, and six lines `joint A ALPHA D OFFSET LOW HIGH`
from the base outward. Those give each joint's standard Denavit-Hartenberg parameters, and then its
limits. Angles are in degrees, and lengths are in any one unit. A file with an A that's longer than
the reach is refused. [testdata/ur5.geom](testdata/ur5.geom) is an example.

**A recording** has a line for each joint state, with a time in seconds and six angles in degrees,
and commas between them. Blank lines, `#` comments and a heading such as `time,j1,j2,j3,j4,j5,j6` or
`Time (s), 1, 2, 3, 4, 5, 6` are skipped. Any other line is reported as unreadable. So is a line of
seven fields whose time is a spreadsheet's error, which is `#N/A`, `#VALUE!`, `#REF!`, `#DIV/0!`,
`#NUM!`, `#NAME?`, `#NULL!`, or two or more `#` and nothing else.

## What it can miss

- **The columns are always seconds and then degrees, from the base outward,** whatever the heading
  says. A recording in radians, or with its joints in another order, is judged as if it weren't.
- **A reach that's too short hides warnings.** The reach is taken from the geometry file, and is only
  refused if some A is longer.
- **A last line that was cut off isn't noticed** if it still has seven numbers. An angle of 400 that
  was cut to 40 is judged as 40.
- **Any other line that begins with `#` is a comment,** including a state that's commented out, one
  with an error that isn't listed above, such as `#NV` or `#SPILL!`, and one without seven fields.
- **Without `--step`, a singular pose between two states is missed.** A wrist that goes from 5 to -5
  degrees gets no warning.
- **A comment with no line end hides the first line of a recording that's joined to it.**
- **States that are added to a file during the run aren't read.** To follow a file that grows, use a
  pipe.
- **A live arm that stays in a singular pose gets no warning** until it leaves, or the run ends.

It can miss these even with `--step`:

- **The real arm may not move steadily between states,** as on a straight tool path. The monitor
  takes all six angles and the time to change steadily together.
- **A dip that's narrower than the step can be missed.**
- **A logger that wraps its angles shows sweeps that never happened.** A move from 179 to -179 is
  taken to pass through 0, unless you add `--wrap`.
- **`--wrap` is only for such loggers,** since a turn of more than 180 degrees between two states
  looks just like a wrap. The monitor then judges the short way, and misses the real one.
- **With `--wrap`, a joint that winds past its limit over several states can be missed,** since each
  move is fitted to the limits alone. With limits of ±190, the angles 170, -175, -160 pass, though
  their short ways add up to 200.
- **A repeated heading hides the move across it,** since a heading begins a new recording.
- **A step back of under about a quarter of a microsecond in a Unix time can go unnoticed.** The move
  is then judged.

The report can also mislead in these ways:

- **A wrapped state is held to its limits as written,** so it can be outside limits that the joint
  never left.
- **Among poses that are equally bad, rounding picks the one that's named as the worst.**
- **One stretch can span two joined recordings.**

## Crashes, signals and rounding

**The library crashes when a joint's angle plus its offset is a half turn,** such as 180 or -180. It's
in legacy/, and runs in a sandboxed process. After a crash, the monitor rebuilds the library's model
from the geometry file, and judges the pose by a second try, with a millionth of a degree added to
each angle. The pose is reported as not judged if that fails too, or if the scaled value is within
0.000001 of the threshold. A crash takes about 12 ms, but each joint only costs one. After that, its
half turns go straight to the moved angles.

**Ctrl-C reports the stretch that's still open.** Standard error also gets it, after `still open: `
and before the totals, so it's seen even if Ctrl-C has ended a `tee` that the report is piped to. If
the report's reader has stalled, the monitor waits five seconds for it, and then gives up on the rest
of the report and writes those two lines. They're lost if standard error is closed or stalled too, as
with `2>&1 | tee`, or if a second Ctrl-C ends the wait.

**A cut's time is rounded to three decimals,** and a tie goes away from zero. That's exact if both
states' times, as written, have at most nine decimals and are within nine billion seconds of zero, as
Unix times in seconds are. Otherwise it's only good to about 15 digits, and a tie may go either way.

## What's proved

The proofs cover the Stet code, whatever the input and the library's answers are. A pose here is a
state or a cut. These gaps apply to all of the rules:

- The proofs say nothing about a run that's killed, or that ends in a panic.
- The rules on printing hold unless a write fails. That a failed write gives exit code 2 is only
  tested.
- The proofs stop at the call to the library. That it only fails on a crash or on invalid values,
  and telling those two apart, are only tested.
- The rules on how far a joint turns are proved for angles up to a million degrees.

### The exit code and the input

- **A review only exits with 0** if it read the input to its end, found a pose, and judged every
  pose clear, with no unreadable line and no move left unjudged. A file's end is where it was when
  the run began.
- **It only exits with 1** if it read the input to its end, and some pose wasn't clear, some line
  was unreadable or some move couldn't be judged. That a good run doesn't give up with 2 is only
  tested.
- **Each line is taken once, in order,** and a state has the time and the angles on its line. That
  every well-formed line is accepted, and that no input is dropped between lines, are only tested.
- **A line is only skipped** if it's blank, is a `#` comment with no CR in it, or looks like a
  heading: "time" and then six fields, which either aren't numbers or are 1 to 6. Telling a heading
  from a lost sample such as `timeout,,,,,,`, and a comment from a spreadsheet's error, are only
  tested.
- **The monitor looks for an interruption before each line and each cut,** and stops if it finds
  one. That a signal counts as one is only tested.

### Poses

- **A pose that's judged is flagged exactly when** the library's smallest value for it, divided by
  the reach, is below the threshold.
- **A pose is "outside limits" exactly when** one of its angles is outside its joint's limits. The
  library is never asked about such a pose.
- **Any other pose is tried at its own angles.** If that crashes, it gets one more try, with a
  millionth of a degree added to each. It only goes unjudged if its last try fails, if the second
  try is within 0.000001 of the threshold, or if a rebuild fails.
- **A second try never gives a verdict within 0.000001 of the threshold.** That the added millionth
  of a degree changes the value by less than that is only tested, and needs a reach that's about
  right.
- **Each try asks the library once,** unless a joint is at a half turn, which may count as a crash
  without asking. Spotting a half turn, that it would really crash the library, and waiting for that
  joint's first crash are only tested.
- **After a crash, nothing more is judged until the model answers again.** That it has then been
  rebuilt from the file is only tested.

### Moves

- **With `--step`, there's a move from one state to the next exactly if** both are inside their
  limits, and no heading or unreadable line comes between them. Without it, there's none.
- **A move is cut into the fewest parts** in which no joint turns more than the step and a billionth
  of a degree. Even with rounding, none turns more than the step and a ten-millionth from one pose
  to the next.
- **A move goes unjudged exactly if** it needs a cut and its time goes back, or it needs more than
  100,000 parts, or the short way that was chosen starts or ends over a billionth of a degree past a
  limit. Otherwise each cut is treated like a state, once, in order and before the later state. A
  cut's time is only tested.
- **No cut is outside the limits,** so only a recorded state is ever reported as outside them.
- **`--wrap` only changes a joint's turn if it's more than 180 degrees** and a billionth. It then
  takes away whole turns, until at most 180 is left, but for rounding. States are judged as written.
- **The short way starts at the earlier angle, or a whole turn from it.** Choosing the start that
  fits the limits, if one does, is only tested.

### The report

- **Each stretch is printed once,** at the next clear pose or when the stream ends or breaks off, so
  a crash never splits or repeats it. It gives its first, its last and its lowest flagged pose.
  Which of several equally low poses is named, and the count of poses not judged inside it, are only
  tested.
- **Each pose or move that isn't judged is printed once,** on a line that says so and gives its line
  numbers. The rest of that line is only tested, such as which joints are outside their limits.
- **A run that ends by a signal goes on to tell of its open stretch and its totals,** even if a write
  to standard output has failed. That those lines reach standard error, and their words, are only
  tested, as is telling of a stretch that had ended but whose line was lost.
- **Nothing else goes to standard output** during a review.
- **Each pose is counted once,** however often it crashes the library, and a move that isn't judged
  counts as one pose. The totals that are printed on standard error are only tested.

## What's checked as it runs

- Every answer from the library must be finite, non-negative and sorted largest first. If it isn't,
  the pose is reported as not judged.
- Every rebuilt model must have the geometry that was first read. If it doesn't, the run stops.

## What's only tested

Besides the parts that are named above, these are only tested:

- All of the C code is only tested, which covers reading the geometry file and working out the
  singular values.
- So are the options, the default threshold, opening the files, and signals.
- Tests show that `--step` never hides a finding, that each state fares alike with and without
  `--wrap`, and that the whole report is the same with `--wrap` if no angle jumps by more than 180.

The tests crash the real library, get invalid values from it, and try very large and very small units
of length. They compare whole reports with an independent model's on random arms, with and without
`--step` and `--wrap`. They also hold 10,000 poses at a half turn to five seconds, judge a move of
100,000 parts, and run a stream of a million states, which takes about ten seconds. A cut costs about
as much as a state.

To check all of this, run `stet prove --thorough` and then `stet test --thorough --scripts`.
