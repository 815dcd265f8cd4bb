# Notes

## Rules that must always hold
1. A pose is flagged exactly when its smallest singular value, divided by the reach, is below the
   threshold. Only for a pose that would crash the library is that value taken at its moved angles,
   a millionth of a degree above its own, and those never settle it within 0.000001 of the threshold.
2. Every flagged stretch is reported once, with its true start, end and worst value, even when it
   spans a crash or the run stops early. One that's open at a signal is also told on standard error,
   even if standard output is closed.
3. A joint state that's outside its limits is reported as such, and is never judged, by its own
   angles or by moved ones. Neither is any pose on a move to or from such a state. Only a recorded
   state is ever reported as outside limits, and no cut is ever outside them.
4. No pose is judged by singular values that are negative or aren't sorted largest first.
5. After a crash, the stream goes on with a model of the same arm, rebuilt from its file.
6. A pose that wasn't judged never passes for a safe one, and nor does a move whose short way can't
   be taken.
7. Each pose is counted once, and reported as not judged at most once, however often it crashes the
   library.
8. With `--step`, a run only exits with 0 if, within each recording, no joint turns more than the
   step (but for rounding) from one judged pose to the next. With `--wrap`, whole turns don't count.
9. `--step` never hides a finding: every state that's flagged without it lies in a reported stretch
   with it, and every line that isn't a stretch is still printed.
10. `--wrap` only affects a move in which some angle differs by more than 180. Each state is flagged,
    clear or not judged alike with and without it.

Rules 9 and 10 compare runs that aren't stopped early, by a signal or a failed rebuild.

## Other rules

### Lines
- A line ends with LF or CR LF. Lines that end with a bare CR are taken as one unreadable line, even
  if the first is a comment.
- An unreadable line counts as a pose that wasn't judged, and the stream goes on.
- A spreadsheet's error has to be written in capitals, though spaces around it don't count.
- A heading has seven fields. The first begins with "time" and is "time" or "timestamp", in either
  case, perhaps with a unit (s, sec, secs, seconds, ms, us or ns), as in `Time (s)` or `time_ms`. The
  other six are different names, none empty or a number, or else they're 1 to 6 in that order.
  Spaces around a field don't count.
- A heading may come anywhere, and a byte-order mark may start any line, as they do when recordings
  are joined. The mark alone doesn't begin a new recording.
- States' times are printed as written, and never reorder them.

### Poses and stretches
- The Jacobian's three rotation rows are multiplied by the reach, so that every singular value is a
  length.
- An angle that's exactly at a limit is inside it.
- Limits apply to the angle in the stream, before the joint's offset is added. They don't apply to
  moved angles, so a pose at a limit of 180 gets its second try.
- If several poses of a stretch have exactly its worst value, the first is named.

### Moves
- No line is printed about a move that's left out at a heading, an unreadable line or a state outside
  its limits.
- Rounding never puts a cut past either end of its move.
- A cut's time that rounds to zero has no minus sign.
- A move that isn't judged is given the first reason that applies: its time goes back, it has too
  many parts, or some joint's short way passes a limit. The first such joint is named. The later
  state is then judged as usual.
- With `--wrap`, the short turns decide how many parts a move has, and so whether it needs a cut.
- A turn that comes to 180, or a billionth of a degree more, keeps the direction that it was written
  in. So 45 to -135 passes through 0, and 0 to 540 through 90.
- A short way only starts a whole turn from the earlier angle if it fits the limits there alone. With
  limits of ±360, 355 to 5 is taken as -5 to 5.
- A short way with an end up to a billionth of a degree past a limit is cut as if that end were at
  the limit.

### Crashes
- A pose that's settled by its second try is reported like any other, with no mark. One that isn't
  is reported as a crash, even if that try got invalid values.
- The second try's margin is 0.000001 for every arm, even one whose value changes by more when a pose
  is moved.
- The model is rebuilt after every crash, even a second try's. If that fails, the pose is reported as
  a crash and the run stops.
- The geometry has to be in a regular file, since a pipe can't be read again after a crash.
- Once a joint has crashed the library at a half turn, any angles that put it there again count as a
  crash, whether they're a pose's own or moved ones. Here a half turn is anything within 1.14e-10
  degrees of one, where the library is sure to crash.

### Stopping early
- After SIGINT, SIGTERM or SIGHUP, the monitor takes no more lines, even those that have already
  arrived. It prints its totals and then ends by that signal.
- A signal or a failed rebuild stops the run even in the middle of a move. The rest of the move and
  its later state are then neither judged nor counted.
- After a signal, a stretch counts as still open if the input ended inside it just as the signal
  came, or if it has ended but its line couldn't be written. The monitor prints no message of its own
  about what else went wrong, such as a closed output.
