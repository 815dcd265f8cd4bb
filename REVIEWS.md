# Reviews

## 2027-01-07, at 0b31dae

One small bug, in how a cut's time is printed. I found no wrong verdict, lost stretch, panic or slow
run, apart from the gaps that are listed for the owner. The examples use testdata/ur5.geom.

### Bug: a tie in a cut's time is often rounded toward zero

Input, with `--step 5`:

    1.000,0,-60,90,-30,5,0
    1.001,0,-60,90,-30,-5,0

- **Right answer:** the one cut is at 1.0005 s, and is named `1.001 s (between lines 1 and 2)`, since
  NOTES.md says that "a tie is rounded away from zero".
- **The program** names it `1.000 s (between lines 1 and 2)`. Of the 10,000 such moves from 0.000 to
  10.000 s, 4,960 were rounded down.
- It's also seen with `--step 1`. A wrist that goes from 2 to -2 between 0.03 and 0.04 s has a
  stretch from 0.0325 to 0.0375 s, which is printed as 0.033 to 0.037, and should end at 0.038.

The time is a millisecond off. The verdicts and the line numbers are right.

### For the owner to decide

Each of these exits with 0 and reports nothing. README.md or NOTES.md names all but the first two.

1. **`--wrap` doesn't notice a joint that winds past its limit.** With joint 6 limited to ±190, the
   angles 170, 185, 200 are reported as outside limits. Logged as 170, -175, -160, they pass, though
   the short ways add up to 200. The ticket does ask for states to be judged as written.
2. **A recording that ends in a comment with no line end hides the first line of one that's joined
   to it.** `# end` and the singular `1,0,-60,90,-30,0,0` become one comment.
3. **A heading's order is ignored.** Under `time,j5,j2,j3,j4,j1,j6`, the state `0,0,-60,90,-30,90,0`
   has a straight wrist, and passes.
4. **A short reach hides warnings.** `0,0,-60,4,-30,90,0` is flagged at 0.013568 with the true reach
   of 0.85, and passes with 0.43.
5. **States that are added to a file during the run aren't read.** A singular one that was added a
   second into a run of 300,000 was missed. Only NOTES.md's last rules and README.md's proofs say so.
6. **A last line that was cut off passes.** A joint 6 of 400, which is outside its limits, passed as
   40.
7. **A singular pose between two judged ones is missed.** A wrist that goes from 5 to -5 passes
   without `--step`, and with it if a heading comes between. From 4.5 to -4.5, it passes with
   `--step 1 --threshold 0.005`.

These exit with 1, but the report may mislead.

8. **A short way past a limit hides the singular poses on that move** (the open question in
   NOTES.md). With limits of ±180, a wrist that goes from 5 to -5 while joint 6 goes from 179.9 to
   -171 gets nine "outside limits" lines and no stretch. And an elbow that goes from -100 to 100 can
   only have passed through 0, given its limits of ±170. It has two stretches with `--step 1`, and
   with `--wrap` it has none, but 89 cuts outside limits.
9. **A wrapped angle can be outside limits that the joint never left.** With joint 6 limited to -270
   to 90, a state at -185 that's logged as 175 isn't judged, and nor is the move to it.
10. **Rounding picks the worst of poses that are equally bad.** If only the base turns, as in
    `0,0,-60,90,-30,0.5,0` and four more states 10 degrees apart, line 5 is named. NOTES.md says that
    the first is, but the library's values differ in their last digits.

### What else I tried

- **Options and text:** each option at its edges; `nan`, `inf` and huge numbers; look-alike headings;
  byte-order marks, CR and UTF-16; the same recording twice; the report piped back in.
- **`--wrap`:** 60 random recordings, wrapped at 180 or at 360, against their unwrapped originals. The
  reports were the same, but for one case of item 10. Also moves that start right at a decimal limit.
- **The library:** 262,144 poses at right angles, half turns and the like on each of two arms. All
  were judged, with six crashes an arm. Killing or pausing its process lost nothing.
- **Files:** the geometry replaced, cut short and reached through a changed link during a run; the
  recording cut short, replaced and overwritten; named pipes; a full or closed output.
- **Signals and waits:** 100 Ctrl-Cs among crashing poses, each of which kept its open stretch;
  `nohup`; a stream that was idle for two minutes; a reader that stalled for one.
- **Size:** a million states with `--step 1 --wrap` (2 million poses) took 11 s, and a line of 200 MB
  took under a second.
