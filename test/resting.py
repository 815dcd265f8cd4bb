#!/usr/bin/env python3
"""A joint at a half turn only costs one crash, and skipping the others never changes a report."""
import os
import random
import subprocess
import time
from pathlib import Path

TESTDATA = Path(__file__).parent / "../testdata"


def review(geometry, poses, *options):
    """Returns the report's lines, the totals and the number of crashes."""
    stream = "".join(f"0,{','.join(map(str, pose))}\n" for pose in poses)
    run = subprocess.run(
        [os.environ["PROGRAM"], geometry, *options], input=stream, capture_output=True, text=True,
    )
    return run.stdout.splitlines(), run.stderr.splitlines()[-1], run.stderr.count("manip: overflow")


def expect_quick(arm, poses, crashes, unjudged=0, stretches=0):
    start = time.monotonic()
    _, *found = review(TESTDATA / arm, poses)
    assert time.monotonic() - start < 5
    totals = f"poses: {len(poses)}, not judged: {unjudged}, flagged stretches: {stretches}"
    assert found == [totals, crashes], found


rng = random.Random(0)
steps = range(10_000)

# A joint rests at a half turn while the wrist passes through 0.
expect_quick("irb120.geom", [(10, 20, 10, 0, i / 100 - 50, 0) for i in steps], 1, stretches=1)

# Two joints keep coming back to it, from either side and with rounding errors.
def wander():
    return rng.choice([0, 180, -180]) + rng.uniform(-1e-10, 1e-10)

start = [(180, -60, 90, -30, 90, 0), (0, -60, 90, -30, 90, 180)]
expect_quick("ur5.geom", start + [(wander(), -60, 90, -30, 90, wander()) for _ in steps], 2)

# Each second try puts another joint there.
expect_quick("ur5.geom", [(179.999999, -60, 90, -30, 90, 180) for _ in steps], 2, unjudged=10_000)

# The last joint doesn't change this pose's value, which is within a millionth of the threshold. So
# the pose goes unjudged exactly when it's moved. Around the edges of the library's fault, that has
# to happen to just the angles that crash a fresh monitor.
def borderline(last_angles):
    poses = [(0, -60, 90, -30, 1, angle) for angle in last_angles]
    lines, _, crashes = review("arm.geom", poses, "--threshold", "0.011266")
    return [line for line in lines if line.startswith("not judged")], crashes

ur5 = (TESTDATA / "ur5.geom").read_text().splitlines()
for offset, half_turn in [(0, 180), (180, 0), (-90, -90), (359.9, 180.1), (-710.3, -1269.7)]:
    Path("arm.geom").write_text("\n".join(ur5[:-1] + [f"joint 0 0 0.0823 {offset} -2000 2000"]))
    gaps = [1e-10, 1.139e-10, 1.14e-10, 1.145e-10, 1.147e-10, 1.15e-10, 1e-9, 1e-6, 180]
    angles = [half_turn] + [half_turn + side * gap for gap in gaps for side in (1, -1)]
    expected = [
        f"not judged: 0 s (line {line}), the library crashed"
        for line, angle in enumerate(angles, 1)
        if borderline([angle])[1] > 0
    ]
    assert 5 <= len(expected) <= len(angles) - 6, (offset, expected)
    assert borderline(angles)[0] == expected, offset
