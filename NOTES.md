# Notes

## Open questions
- **Does a pose that wasn't judged end a stretch?** The spec says that a crash doesn't. The same is
  assumed of a state outside its limits and of an unreadable line, so only a pose that's judged
  clear ends one.
- **Which Jacobian?** Dividing by the reach only removes the unit if the singular values are
  lengths. So the library multiplies the Jacobian's three rotation rows by the reach. Its values
  differ from those of an unweighted Jacobian, though both are zero at the same poses.
- **What's the reach, and what's the threshold?** The geometry file states the reach, as a data
  sheet does. One that's too long adds warnings, and one that's too short hides some. It's refused
  if it's shorter than a link's A, which catches a wrong unit on the usual arms, but not a small
  error or an arm whose lengths are all in D. Should it be worked out from the links instead? The
  threshold is an option, and its default of 0.02 is a guess.
- **Should a live stream warn as a stretch begins?** A stretch is reported once, with its end and
  its worst value, so nothing is printed until it ends.
- **What about the motion between two states?** Only the states are judged, so a wrist that steps
  from 5 to -5 degrees crosses a singular pose with no warning. The monitor could interpolate, or
  warn of long steps.
- **Should a heading's names count?** They're ignored. The columns are always taken as seconds and
  then degrees from the base outward, even under `time_ms` or `time,elbow,shoulder,…`. The monitor
  could refuse a heading that names another unit or order.
- **Can a last line with no line end be trusted?** It's judged, since many files end that way. But
  if its writer died partway, joint 6 may be read as 40 where it was 400, and pass its limits.
- **Should a half turn be judged?** It always crashes the library, so such a pose is never judged.
  The monitor could try again a hair to one side.

## Rules that must always hold
1. A pose is flagged exactly when its smallest singular value, divided by the reach, is below the
   threshold.
2. Every flagged stretch is reported once, with its true start, end and worst value, even when it
   spans a crash.
3. A joint state outside its limits is reported as such, and is never judged.
4. No pose is judged by singular values that are negative or aren't sorted largest first.
5. After a crash, the stream goes on with a model of the same arm, rebuilt from its file.
6. A pose that wasn't judged never passes for a safe one.

## Other rules
- An angle that's exactly at a limit is inside it. Angles aren't wrapped before they're compared.
- Limits apply to the angle in the stream, before the joint's offset is added.
- A stretch starts and ends on flagged poses. If several share its worst value, the first is named.
- A pose that crashed the library isn't tried again.
- An unreadable line is reported and counted as a pose that wasn't judged, and the stream goes on.
- A line ends with LF or CR LF. Lines that end with a bare CR are taken as one unreadable line, even
  if the first is a comment.
- A heading has seven fields. The first is "time" or "timestamp", in either case, and may have a
  unit (s, sec, secs, seconds, ms, us or ns), as in `Time (s)` or `time_ms`. The other six are
  different names, none empty or a number. `time,1,2,3,4,5,6` and `timestamp,1,2,3,4,5,6` are
  headings too.
- A heading may come anywhere, and a byte-order mark may start any line, as they do when recordings
  are joined.
- States are taken in the stream's order. Times only label them, and are printed as written.
- A stretch that's open when the stream ends, or when the run stops early, is still reported.
- After SIGINT, SIGTERM or SIGHUP, the monitor takes no more lines, even those that have already
  arrived. It prints its totals and then ends by that signal.
- A recorded file is read as far as it went at the start. To follow one that grows, use a pipe.
- The geometry has to be in a regular file, since a pipe can't be read again after a crash.
