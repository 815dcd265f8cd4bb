# Notes

## Open questions
- **Which words, if a pose crashes the library and its second try gets invalid values?** It's
  reported as a crash, since that's what its own angles did. It could be "the library's values aren't
  valid" instead.
- **Should the margin of 0.000001 grow with the arm?** Moving a pose changes its scaled value by up
  to about 0.00000003 on a UR5 or an IRB 120. But on an arm whose lengths are all in D, with a reach
  a thousand times too short, it can be more than the margin. A pose at a half turn that's that near
  the threshold could then get the wrong verdict. The margin is the ticket's, whatever the arm.

## Rules that must always hold
1. A pose is flagged exactly when its smallest singular value, divided by the reach, is below the
   threshold. If the pose crashes the library, that value is the one at its moved angles, which are a
   millionth of a degree above its own.
2. Every flagged stretch is reported once, with its true start, end and worst value, even when it
   spans a crash.
3. A joint state outside its limits is reported as such, and is never judged, by its own angles or
   by moved ones.
4. No pose is judged by singular values that are negative or aren't sorted largest first.
5. After a crash, the stream goes on with a model of the same arm, rebuilt from its file.
6. A pose that wasn't judged never passes for a safe one.
7. Moved angles only settle a pose that would crash the library, and never within 0.000001 of the
   threshold.
8. Each pose is counted once, and reported as not judged at most once, however often it crashes the
   library.

## Other rules
- Only the states are judged, and not the motion between them.
- The Jacobian's three rotation rows are multiplied by the reach, so that every singular value is a
  length. The geometry file states the reach, and the default threshold is 0.02.
- An angle that's exactly at a limit is inside it. Angles aren't wrapped before they're compared.
- Limits apply to the angle in the stream, before the joint's offset is added. They don't apply to
  moved angles, so a pose at a limit of 180 gets its second try.
- Only a clear pose ends a stretch, and a stretch is printed once, when it ends.
- A stretch starts and ends on flagged poses. If several share its worst value, the first is named.
- A pose that crashes the library gets one more try, at its moved angles, and is then counted and
  reported like any other, with no mark. It's reported as a crash if that try fails, or if its scaled
  value is within 0.000001 of the threshold, on either side. Invalid values get no second try.
- The model is rebuilt after every crash, even a second try's. If that fails, the pose is reported as
  a crash and the run stops.
- A joint at a half turn only costs a crash the first time. After that, the library isn't asked about
  angles, a pose's own or moved ones, that put that joint at a half turn. They count as a crash.
  Here a half turn is anything within 1.14e-10 degrees of one, where the library is sure to crash.
- An unreadable line is reported and counted as a pose that wasn't judged, and the stream goes on.
- A line ends with LF or CR LF. Lines that end with a bare CR are taken as one unreadable line, even
  if the first is a comment.
- A last line with no line end is judged as written.
- A heading has seven fields. The first is "time" or "timestamp", in either case, and may have a
  unit (s, sec, secs, seconds, ms, us or ns), as in `Time (s)` or `time_ms`. The other six are
  different names, none empty or a number, or else they're 1 to 6 in that order. Spaces around a
  field don't count.
- A heading's names and units are ignored.
- A heading may come anywhere, and a byte-order mark may start any line, as they do when recordings
  are joined.
- States are taken in the stream's order. Times only label them, and are printed as written.
- A stretch that's open when the stream ends, or when the run stops early, is still reported.
- After SIGINT, SIGTERM or SIGHUP, the monitor takes no more lines, even those that have already
  arrived. It prints its totals and then ends by that signal.
- A recorded file is read as far as it went at the start. To follow one that grows, use a pipe.
- The geometry has to be in a regular file, since a pipe can't be read again after a crash.
