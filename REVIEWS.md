# Reviews

## 2027-01-07, at 0b31dae

One small bug, in how a cut's time is printed. I found no wrong verdict, lost stretch, panic or slow
run, apart from the gaps that are listed for the owner. The examples use testdata/ur5.geom.

### Bug: a tie in a cut's time is often rounded toward zero

Input, with `--step 5`:

    1.000,0,-60,90,-30,5,0
    1.001,0,-60,90,-30,-5,0

- **Right answer:** the one cut is at 1.0005 s, and is named `1.001 s (between lines 1 and 2)`, since
  NOTES.md says that "a tie is rounded away from zero".
- **The program** names it `1.000 s (between lines 1 and 2)`. Of the 10,000 such moves from 0.000 to
  10.000 s, 4,960 were rounded down.
- It's also seen with `--step 1`. A wrist that goes from 2 to -2 between 0.03 and 0.04 s has a
  stretch from 0.0325 to 0.0375 s, which is printed as 0.033 to 0.037, and should end at 0.038.

The time is a millisecond off. The verdicts and the line numbers are right.

### For the owner to decide

Each of these exits with 0 and reports nothing. README.md or NOTES.md names all but the first two.

1. **`--wrap` doesn't notice a joint that winds past its limit.** With joint 6 limited to ±190, the
   angles 170, 185, 200 are reported as outside limits. Logged as 170, -175, -160, they pass, though
   the short ways add up to 200. The ticket does ask for states to be judged as written.
2. **A recording that ends in a comment with no line end hides the first line of one that's joined
   to it.** `# end` and the singular `1,0,-60,90,-30,0,0` become one comment.
3. **A heading's order is ignored.** Under `time,j5,j2,j3,j4,j1,j6`, the state `0,0,-60,90,-30,90,0`
   has a straight wrist, and passes.
4. **A short reach hides warnings.** `0,0,-60,4,-30,90,0` is flagged at 0.013568 with the true reach
   of 0.85, and passes with 0.43.
5. **States that are added to a file during the run aren't read.** A singular one that was added a
   second into a run of 300,000 was missed. Only NOTES.md's last rules and README.md's proofs say so.
6. **A last line that was cut off passes.** A joint 6 of 400, which is outside its limits, passed as
   40.
7. **A singular pose between two judged ones is missed.** A wrist that goes from 5 to -5 passes
   without `--step`, and with it if a heading comes between. From 4.5 to -4.5, it passes with
   `--step 1 --threshold 0.005`.

These exit with 1, but the report may mislead.

8. **A short way past a limit hides the singular poses on that move** (the open question in
   NOTES.md). With limits of ±180, a wrist that goes from 5 to -5 while joint 6 goes from 179.9 to
   -171 gets nine "outside limits" lines and no stretch. And an elbow that goes from -100 to 100 can
   only have passed through 0, given its limits of ±170. It has two stretches with `--step 1`, and
   with `--wrap` it has none, but 89 cuts outside limits.
9. **A wrapped angle can be outside limits that the joint never left.** With joint 6 limited to -270
   to 90, a state at -185 that's logged as 175 isn't judged, and nor is the move to it.
10. **Rounding picks the worst of poses that are equally bad.** If only the base turns, as in
    `0,0,-60,90,-30,0.5,0` and four more states 10 degrees apart, line 5 is named. NOTES.md says that
    the first is, but the library's values differ in their last digits.

### What else I tried

- **Options and text:** each option at its edges; `nan`, `inf` and huge numbers; look-alike headings;
  byte-order marks, CR and UTF-16; the same recording twice; the report piped back in.
- **`--wrap`:** 60 random recordings, wrapped at 180 or at 360, against their unwrapped originals. The
  reports were the same, but for one case of item 10. Also moves that start right at a decimal limit.
- **The library:** 262,144 poses at right angles, half turns and the like on each of two arms. All
  were judged, with six crashes an arm. Killing or pausing its process lost nothing.
- **Files:** the geometry replaced, cut short and reached through a changed link during a run; the
  recording cut short, replaced and overwritten; named pipes; a full or closed output.
- **Signals and waits:** 100 Ctrl-Cs among crashing poses, each of which kept its open stretch;
  `nohup`; a stream that was idle for two minutes; a reader that stalled for one.
- **Size:** a million states with `--step 1 --wrap` (2 million poses) took 11 s, and a line of 200 MB
  took under a second.

## 2027-01-07, second review, at d399af1

One small bug, in opening the geometry file. I found no wrong verdict, lost stretch or slow run, apart
from the cases that are listed for the owner. The code hasn't changed since the review above, so its
bug and its ten cases still stand. The examples use testdata/ur5.geom.

### Bug: a geometry file whose path isn't UTF-8 is said not to exist

Input, with a Latin-1 "ä" in the name, as from an older Windows share or archive:

    cp testdata/ur5.geom "$(printf 's\344ule.geom')"
    echo 0,0,-60,90,-30,0,0 | tmp/main "$(printf 's\344ule.geom')"

- **Right answer:** a stretch at line 1, and exit code 1, as under any other name. The file is there
  and is readable, and a recording with such a name is read.
- **The program** says `s\x{e4}ule.geom: No such file or directory`, and exits with 2. The same
  happens if the byte is in the name of a folder on the path that's given.

Nothing passes that shouldn't, and renaming the file gets round it.

### For the owner to decide

These lose a warning. No page names the first two.

11. **A state whose time is a spreadsheet's error is skipped as a comment.** Of the lines
    `0,0,-60,90,-30,5,0`, `#N/A,0,-60,90,-30,0,0` and `2,0,-60,90,-30,5,0`, the second has a straight
    wrist. With `--step 1`, the run reports nothing and exits with 0. So does one with `#VALUE!`,
    `#REF!` or `########`, while a time of `N/A` is reported as unreadable. The line does look just
    like a state that was commented out.
12. **Ctrl-C can lose the open stretch if the report is piped,** though README.md and NOTES.md say
    that it's reported. Send `1,0,-60,90,-30,0,0` to `tmp/main ur5.geom | tee report.txt`, and press
    Ctrl-C. That ends `tee` too, so report.txt is empty, and only the totals show that there was a
    stretch. `tee -i` keeps it. If the pipe is full and its reader waits over five seconds, as a
    pager may, both the stretch and the totals are lost. I don't count these as bugs, since one is a
    closed pipe, and the other is the library's time limit for stopping.
13. **A live arm that stays in a singular pose gets no warning until it leaves.** With 31 such states
    over three seconds, nothing was printed until the input ended. NOTES.md says so, but SPEC.md's
    engineers want warnings "before the arm passes near" one.
14. **`--wrap` misses a real turn of over 180 degrees,** as README.md warns. A wrist that goes from
    -90 to 270 has two stretches with `--step 1`, and exits with 0 with `--wrap`. An angle of 270
    shows that the logger doesn't wrap at 180, and -90 that it doesn't wrap at 360.
15. **A heading that says the columns aren't joints is ignored.** Under `time,x,y,z,rx,ry,rz`, the tool
    position `0,250,-110,120,10,80,0` is judged as six angles, and exits with 0.

These exit with 1, but the report may mislead.

16. **A move that isn't judged may have no line of its own.** A wrist that goes from 5 to -5 gets no
    stretch with `--step 1` if `INFO gripper closed`, or a state with joint 3 at 171, comes between.
    Only that line is reported, and nothing says that the motion across it was left out.
17. **One stretch can span two joined recordings.** If the first ends with a nearly straight wrist at
    9 s, and the second begins with a nearly straight elbow at 0 s, there's one stretch, "from 9 s
    (line 2) to 0 s (line 4)". Only the elbow's worst value is given.
18. **Times are always called seconds.** Under the accepted heading `time_ms,1,2,3,4,5,6`, a stretch at
    1500 ms is reported at "1500 s".

### What else I tried

- **The library's numbers:** 42 million poses on seven arms, many of them at or a hair from a singular
  pose, by calling the C code directly. None failed to converge. One in 20 was compared with another
  method in higher precision, and the scaled values agreed to a billionth.
- **Whether `--step 1` is fine enough:** 6,000 moves on two arms that are known to cross a singular
  pose, since the Jacobian's determinant changes sign. Each got a stretch, with and without `--wrap`.
- **The released program:** run through a link, with no environment, with closed or full standard
  streams, with SIGCHLD or SIGABRT ignored, and stopped for 12 s. Its own folder was replaced, removed
  and moved during a run. Each run gave the right report or exited with 2. A limit of 16 open files
  gives 101 at the start.
- **Where the geometry is:** odd names, `..` after a link, and saved again unchanged during a run. A
  file in /dev/shm is refused with "Permission denied", and one that's redirected to /dev/stdin as
  not a regular file. Both exit with 2.
- **Live sources:** a terminal that's unplugged, a socket that's reset in the middle of a line,
  non-blocking pipes, and a byte at a time. A source that breaks gives 2, and keeps the open stretch.
- **Load:** 200,000 states took 2 s alone, 4 s on one core, 6 s on a busy machine, and 13 s with eight
  runs at once, all with the same report. The monitor's own process stayed at 3 MB over 7 million
  poses, and gained no memory or open files over 3,000 crashes.
