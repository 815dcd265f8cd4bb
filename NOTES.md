# Notes

## Open questions
None.

## Rules that must always hold
1. A pose is flagged exactly when its smallest singular value, divided by the reach, is below the
   threshold. If the pose crashes the library, that value is the one at its moved angles, which are a
   millionth of a degree above its own.
2. Every flagged stretch is reported once, with its true start, end and worst value, even when it
   spans a crash.
3. A joint state that's outside its limits is reported as such, and is never judged, by its own
   angles or by moved ones. Neither is any pose on a move to or from such a state. Only a recorded
   state is ever reported as outside limits, and no cut is ever outside them.
4. No pose is judged by singular values that are negative or aren't sorted largest first.
5. After a crash, the stream goes on with a model of the same arm, rebuilt from its file.
6. A pose that wasn't judged never passes for a safe one.
7. Moved angles only settle a pose that would crash the library, and never within 0.000001 of the
   threshold.
8. Each pose is counted once, and reported as not judged at most once, however often it crashes the
   library.
9. With `--step`, a run only exits with 0 if, within each recording, no joint turns more than the
   step (but for rounding) from one judged pose to the next. With `--wrap`, whole turns don't count.
10. `--step` never hides a finding: every state that's flagged without it lies in a reported stretch
    with it, and every line that isn't a stretch is still printed. That's of a run that isn't stopped
    early, by a signal or a failed rebuild.
11. `--wrap` changes no answer if no angle differs by more than 180 from one state to the next.
12. Each state is flagged, clear or not judged alike with and without `--wrap`. That too is of a run
    that isn't stopped early.
13. A run never exits with 0 if some move's short way can't be taken.
14. A stretch that's open at a signal is told on standard error, even if standard output is closed.

## Moves
- Without `--step`, only the states are judged. The step is a number of 0.01 or more.
- A move runs from one state to the next, across blank lines and comments. A heading begins a new
  recording, so there's no move across one, though a stretch runs on. A byte-order mark alone doesn't
  begin one.
- There's no move across an unreadable line, or to or from a state outside its limits, and no line
  is printed about one. A state that the library failed on still has its moves.
- All six angles and the time change steadily together. Without `--wrap`, 170 to -170 passes
  through 0.
- A move is cut into the fewest equal parts in which no joint turns more than the step plus a
  billionth of a degree. Each cut is a pose, and rounding never puts it past either end of the move.
- The billionth of a degree is allowed to each part of a move, so a turn of 10.000000005 degrees has
  10 parts at `--step 1`, and not 11.
- The cuts are judged in order, when the later state arrives and before it. They're judged, counted
  and gathered into stretches just as states are.
- The report names a cut as `0.045 s (between lines 3 and 4)`. Its time goes by the states' times as
  written, and one that rounds to zero has no minus sign.
- A move of two or more parts is reported instead of being judged if its time goes back, or else if
  it has more than 100,000 parts. It counts as one pose that wasn't judged, and the later state is
  then judged as usual. Equal times are fine, and so is any time if the move needs no cut.
- A signal or a failed rebuild stops the run even in the middle of a move. The rest of the move and
  its later state are then neither judged nor counted.

## The short way
- `--wrap` takes no value. Without `--step`, it exits with 2 and says that it needs `--step`.
- With it, each joint's turn is the later angle minus the earlier, with as few whole turns added or
  taken away as bring it to 180 or less, in either direction. So 175 to -175 turns 10 degrees through
  180, and 180 to -180 doesn't turn.
- A billionth of a degree over 180 counts as 180, which keeps the direction that it was written in.
  So 45 to -135 passes through 0, and 0 to 540 through 90.
- These turns decide how many parts a move has, and so whether it's reported instead of being judged.
  States are still read, judged and named as written.
- A joint's short way starts at its earlier angle, or a whole turn away if it only fits the limits
  there. With limits of ±360, 355 to 5 is taken as -5 to 5.
- If it fits in neither place, the move is reported instead of being judged, even if it needs no cut.
  That's so for 175 to -175 with limits of ±180. The first such joint is named, but a time that goes
  back or too many parts is the reason that's given, if the move has one of those too. It counts as
  one pose that wasn't judged, and the later state is then judged as usual.
- A short way still fits if either of its ends is up to a billionth of a degree past a limit. It's
  then cut as if that end were at the limit.

## Other rules
- The Jacobian's three rotation rows are multiplied by the reach, so that every singular value is a
  length. The geometry file states the reach, and the default threshold is 0.02.
- An angle that's exactly at a limit is inside it. Angles aren't wrapped before they're compared.
- Limits apply to the angle in the stream, before the joint's offset is added. They don't apply to
  moved angles, so a pose at a limit of 180 gets its second try.
- Only a clear pose ends a stretch, and a stretch is printed once, when it ends.
- A stretch starts and ends on flagged poses. If several share its worst value, the first is named.
- A pose that crashes the library gets one more try, at its moved angles, and is then counted and
  reported like any other, with no mark. It's reported as a crash if that try crashes or gets
  invalid values, or if its scaled value is within 0.000001 of the threshold, on either side. Invalid
  values get no second try.
- That margin is 0.000001 for every arm, even one whose value changes by more when a pose is moved.
- The model is rebuilt after every crash, even a second try's. If that fails, the pose is reported as
  a crash and the run stops.
- A joint at a half turn only costs a crash the first time. After that, the library isn't asked about
  angles, a pose's own or moved ones, that put that joint at a half turn. They count as a crash.
  Here a half turn is anything within 1.14e-10 degrees of one, where the library is sure to crash.
- An unreadable line is reported and counted as a pose that wasn't judged, and the stream goes on.
- A line ends with LF or CR LF. Lines that end with a bare CR are taken as one unreadable line, even
  if the first is a comment.
- A spreadsheet's error has to be written in capitals, though spaces around it don't count.
- A last line with no line end is judged as written.
- A heading has seven fields. The first is "time" or "timestamp", in either case, and may have a
  unit (s, sec, secs, seconds, ms, us or ns), as in `Time (s)` or `time_ms`. The other six are
  different names, none empty or a number, or else they're 1 to 6 in that order. Spaces around a
  field don't count.
- A heading's names and units are ignored.
- A heading may come anywhere, and a byte-order mark may start any line, as they do when recordings
  are joined.
- States are taken in the stream's order. Their times are printed as written, and never reorder them.
- A stretch that's open when the stream ends, or when the run stops early, is still reported.
- After SIGINT, SIGTERM or SIGHUP, the monitor takes no more lines, even those that have already
  arrived. It prints its totals and then ends by that signal.
- After a signal, a stretch counts as still open if the input ended inside it just as the signal
  came, or if it has ended but its line couldn't be written. The monitor prints no message of its own
  about what else went wrong, such as a closed output.
- A recorded file is read as far as it went at the start. To follow one that grows, use a pipe.
- The geometry has to be in a regular file, since a pipe can't be read again after a crash.
