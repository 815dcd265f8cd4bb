# Singularity monitor

Warns where a six-joint arm passes near a singular pose. It streams recorded or live joint states
through an older C library, divides each pose's smallest singular value by the arm's reach, and
reports the stretches that fall below a threshold. When the library crashes, the monitor rebuilds
the model from its file and goes on.

## Running it

Build it with `stet release -o out/singularity-monitor`, which needs a C compiler, and keep the
folder out/ together.

    $ out/singularity-monitor testdata/ur5.geom testdata/wrist_pass.csv 2> log.txt
    not judged: 0.2 s (line 4), the library crashed
    near singular: from 0.1 s (line 3) to 0.4 s (line 6), worst 0.002257 at 0.3 s (line 5), with 1 pose not judged
    outside limits: 0.6 s (line 8), joint 3 is at 172 (limits -170 to 170)

Without the second file it reads standard input, and prints each stretch as it ends. Ctrl-C reports
the stretch that's still open. `--threshold 0.05` replaces the default of 0.02. Standard error gets
the totals, and a trace of each crash.

| Exit code | Meaning |
|-|-|
| 0 | Every pose was judged, and none was flagged. |
| 1 | Some pose was flagged or wasn't judged. |
| 2 | The review is incomplete: a bad option or file, no states, a failed rebuild or lost output. |

**The geometry file** has a line `reach LENGTH`, and six lines `joint A ALPHA D OFFSET LOW HIGH`
from the base outward: standard Denavit-Hartenberg parameters, and then the joint's limits. Angles
are in degrees, and lengths are in any one unit. See [testdata/ur5.geom](testdata/ur5.geom).

**A joint state** is a line with a time in seconds and six angles in degrees, with commas between
them. Blank lines, `#` comments and a heading such as `time,j1,j2,j3,j4,j5,j6` are skipped.

**The library,** in legacy/, runs in a sandboxed process. It crashes when a joint's angle plus its
offset is a half turn, such as 180 or -180. Such a pose is reported as not judged.

## What's proved

- A pose that's judged is flagged exactly when the smallest value that the library gave for it,
  divided by the reach, is below the threshold.
- A state gets the verdict "outside limits" exactly when one of its angles is outside its joint's
  limits, and the library is never asked about such a state.
- Each flagged pose goes into exactly one stretch, which has the first, the last and the lowest of
  the flagged poses since the last clear one. A crash never splits or repeats a stretch. Passing
  the verdicts to that code, and printing what it returns, are only tested.

## What's checked as it runs

- Every answer from the library must be finite, non-negative and sorted largest first. If it isn't,
  the pose is reported as not judged.
- Every rebuilt model must have the geometry that was first read. If it doesn't, the run stops.

## What's only tested

All of the C code, reading the files, recovering from crashes, signals, the report's words and the
exit codes. The tests crash the real library, compare whole reports with an independent model's on
random arms, and run a stream of a million states, which takes about ten seconds.
