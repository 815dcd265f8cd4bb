#!/usr/bin/env python3
"""Compares the built program's whole report with a slow model's, on random arms and streams.

The model finds the Jacobian and its smallest singular value by other methods than the library's.
"""
import math
import os
import random
import re
import subprocess
from decimal import Decimal
from fractions import Fraction

THRESHOLD = 0.03
BILLIONTH = Fraction(1, 10**9)
BLANKS, HEADING, UNREADABLE = ("", "# a note"), "time,j1,j2,j3,j4,j5,j6", "?"


def multiply(a, b):
    return [[sum(x * y for x, y in zip(row, column)) for column in zip(*b)] for row in a]


def flange(joints, angles):
    """The flange's pose, as the product of the textbook's Denavit-Hartenberg matrices."""
    pose = [[float(i == j) for j in range(4)] for i in range(4)]
    for (a, alpha, d, offset, _, _), angle in zip(joints, angles):
        theta, twist = math.radians(angle + offset), math.radians(alpha)
        ct, st, ca, sa = math.cos(theta), math.sin(theta), math.cos(twist), math.sin(twist)
        pose = multiply(pose, [
            [ct, -st * ca, st * sa, a * ct],
            [st, ct * ca, -ct * sa, a * st],
            [0, sa, ca, d],
            [0, 0, 0, 1],
        ])
    return pose


def jacobian_columns(reach, joints, angles):
    """Moves each joint a little each way, and measures how the flange moves and turns."""
    step = 1e-3
    inverse_rotation = list(zip(*[row[:3] for row in flange(joints, angles)[:3]]))
    for moved in range(6):
        ahead, behind = (
            flange(joints, [q + delta * (i == moved) for i, q in enumerate(angles)])
            for delta in (step, -step)
        )
        rate = [[(x - y) / math.radians(2 * step) for x, y in zip(*rows)] for rows in zip(ahead, behind)]
        spin = multiply([row[:3] for row in rate[:3]], inverse_rotation)
        yield [row[3] for row in rate[:3]] + [reach * w for w in (spin[2][1], spin[0][2], spin[1][0])]


def is_positive_definite(matrix):
    for k in range(6):
        if matrix[k][k] <= 0:
            return False
        for i in range(k + 1, 6):
            factor = matrix[i][k] / matrix[k][k]
            matrix[i] = [x - factor * y for x, y in zip(matrix[i], matrix[k])]
    return True


def scaled_smallest(reach, joints, angles):
    """Bisects for the largest s that leaves J'J - s*s*I positive definite."""
    columns = list(jacobian_columns(reach, joints, angles))
    gram = multiply(columns, list(zip(*columns)))
    low, high = 0.0, math.sqrt(gram[0][0])
    for _ in range(40):
        s = (low + high) / 2
        shifted = [[x - s * s * (i == j) for j, x in enumerate(row)] for i, row in enumerate(gram)]
        low, high = (s, high) if is_positive_definite(shifted) else (low, s)
    return low / reach


def random_arm(rng, least_limit):
    unit = rng.choice([1, 1000])
    joints = [
        (unit * rng.uniform(-0.4, 0.4), rng.uniform(-180, 180), unit * rng.uniform(-0.4, 0.4),
         rng.choice([0, 90, -90]), rng.randint(-400, -least_limit), rng.randint(least_limit, 400))
        for _ in range(6)
    ]
    return unit * rng.uniform(1, 2), joints


def random_pose(rng, joints):
    angles = [rng.uniform(low, high) for *_, low, high in joints]
    for _ in range(2):
        joint = rng.randrange(6)
        *_, offset, low, high = joints[joint]
        if rng.random() < 0.25:
            angles[joint] = rng.choice([low, high, low - 1, high + 1, 180 - offset])
    if rng.random() < 0.05:
        for joint, angle in zip(rng.sample(range(6), 2), (180, 180 - 1e-6)):
            angles[joint] = angle - joints[joint][3]
    return angles


def crashes(joints, angles):
    return any(abs((angle + joint[3]) % 360 - 180) < 1e-12 for angle, joint in zip(angles, joints))


def settled_value(reach, joints, angles):
    """The value that a pose is judged by, or None if it's reported as a crash."""
    if not crashes(joints, angles):
        return scaled_smallest(reach, joints, angles)
    moved = [angle + 1e-6 for angle in angles]
    value = scaled_smallest(reach, joints, moved)
    assert abs(value - scaled_smallest(reach, joints, angles)) < 1e-6, "the margin is too narrow"
    return None if crashes(joints, moved) or abs(value - THRESHOLD) <= 1e-6 else value


def breaches(joints, angles):
    return [
        f"joint {number} is at {angle} (limits {low} to {high})"
        for number, (angle, (*_, low, high)) in enumerate(zip(angles, joints), 1)
        if angle < low or angle > high
    ]


def short_way(joint, a, b):
    """A joint's first angle and its turn. It starts as near to a as its limits leave room for, and
    the angle is None if they leave none."""
    low, high = joint[4] - BILLIONTH, joint[5] + BILLIONTH
    turn = b - a
    while abs(turn) > 180 + BILLIONTH:
        turn += -360 if turn > 0 else 360
    starts = [a + 360 * whole for whole in sorted(range(-3, 4), key=abs)]
    return next((s for s in starts if low <= s <= high and low <= s + turn <= high), None), turn


def poses_on_move(joints, start, end, step, wrap):
    """Cuts a move in exact arithmetic. Each state is a line number, a time and angles."""
    (line_a, time_a, angles_a), (line_b, time_b, angles_b) = start, end
    turns = [Fraction(b) - Fraction(a) for a, b in zip(angles_a, angles_b)]
    if wrap:
        angles_a, turns = zip(*map(short_way, joints, map(Fraction, angles_a), map(Fraction, angles_b)))
    parts = math.ceil(max(map(abs, turns)) / (Fraction(step) + BILLIONTH))
    why = None
    if parts >= 2 and (time_b < time_a or parts > 100_000):
        why = "the time goes back" if time_b < time_a else "it's too long"
    elif None in angles_a:
        why = f"joint {angles_a.index(None) + 1}'s short way passes its limit"
    if why:
        yield f"move not judged: from {time_a} s (line {line_a}) to {time_b} s (line {line_b}), {why}"
        return
    for done in range(1, parts):
        share = Fraction(done, parts)
        time = Fraction(time_a) + share * Fraction(time_b - time_a)
        milliseconds = math.floor(abs(time) * 1000 + Fraction(1, 2))
        seconds = Decimal(-milliseconds if time < 0 else milliseconds) / 1000
        angles = [float(Fraction(a) + share * turn) for a, turn in zip(angles_a, turns)]
        yield f"{seconds:.3f} s (between lines {line_a} and {line_b})", angles


def all_poses(joints, stream, step, wrap):
    """Yields each pose's name and angles, or else the line which says that it wasn't judged."""
    previous = None
    for line, entry in enumerate(stream, 1):
        if entry in BLANKS:
            continue
        start, previous = previous, None
        if entry == UNREADABLE:
            yield f"unreadable: line {line}, expected 7 fields, but found 1"
        elif entry != HEADING:
            time, angles = entry
            name = f"{time} s (line {line})"
            if outside := breaches(joints, angles):
                yield f"outside limits: {name}, {', '.join(outside)}"
                continue
            previous = line, time, angles
            if step and start:
                yield from poses_on_move(joints, start, previous, step, wrap)
            yield name, angles


def expected_report(reach, joints, poses):
    """Returns the report's lines without their worst values, and those values."""
    lines, worst_values, flagged = [], [], {}

    def end_stretch():
        if flagged:
            start, end, worst = min(flagged), max(flagged), min(flagged, key=flagged.get)
            gaps = end - start + 1 - len(flagged)
            note = f", with {gaps} pose{'s' * (gaps > 1)} not judged" if gaps else ""
            lines.append(
                f"near singular: from {poses[start][0]} to {poses[end][0]}, worst X at {poses[worst][0]}{note}"
            )
            worst_values.append(flagged[worst])
            flagged.clear()

    for index, pose in enumerate(poses):
        if isinstance(pose, str):
            lines.append(pose)
        elif (value := settled_value(reach, joints, pose[1])) is None:
            lines.append(f"not judged: {pose[0]}, the library crashed")
        elif value < THRESHOLD:
            flagged[index] = value
        else:
            end_stretch()
    end_stretch()
    return lines, worst_values


def random_states(rng, joints):
    return [(line + 0.5, random_pose(rng, joints)) for line in range(1, 151)]


def random_recordings(rng, joints):
    """States whose times sometimes stand still or go back, among lines of every other kind."""
    stream, time = [], Decimal(rng.choice(["100.0", "-10.0", "1767225600.0"]))
    for _ in range(60):
        time += Decimal(rng.choice(["1", "0.001", "0.015", "0.5", "0", "-1"]))
        stream.append((time, random_pose(rng, joints)))
        if rng.random() < 0.3:
            stream.append(rng.choice([*BLANKS, HEADING, UNREADABLE]))
    return stream


def compare(seed, random_stream, step=None, wrap=False):
    rng = random.Random(seed)
    reach, joints = random_arm(rng, least_limit=120 if wrap else 280)
    stream = random_stream(rng, joints)
    with open("arm.geom", "w") as geometry:
        print("reach", reach, file=geometry)
        for joint in joints:
            print("joint", *joint, file=geometry)

    written = [e if isinstance(e, str) else ",".join(map(str, [e[0], *e[1]])) for e in stream]
    options = ["--threshold", str(THRESHOLD)] + (["--step", str(step)] if step else []) + ["--wrap"] * wrap
    run = subprocess.run(
        [os.environ["PROGRAM"], "arm.geom", *options],
        input="\n".join(written) + "\n", capture_output=True, text=True,
    )

    poses = list(all_poses(joints, stream, step, wrap))
    lines, worst_values = expected_report(reach, joints, poses)
    stretches = len(worst_values)
    totals = f"poses: {len(poses)}, not judged: {len(lines) - stretches}, flagged stretches: {stretches}"
    worst_value = re.compile(r"(?<=worst )\S+")
    assert (run.returncode, run.stderr.splitlines()[-1]) == (1, totals), (seed, run.stderr)
    assert worst_value.sub("X", run.stdout).splitlines() == lines, seed
    for printed, expected in zip(worst_value.findall(run.stdout), worst_values):
        assert abs(float(printed) - expected) < 1e-6, (seed, printed, expected)
    return lines


def expect_variety(reports, *kinds):
    report = "\n".join(line for lines in reports for line in lines)
    for kind in kinds:
        assert report.count(kind) >= 10, f"the streams hardly try: {kind}"


expect_variety(
    [compare(seed, random_states) for seed in range(12)],
    "near singular", "outside limits", "the library crashed", "poses not judged",
)
expect_variety(
    [compare(seed, random_recordings, step=60 + 7.5 * seed) for seed in range(12)],
    "between lines", "the time goes back", "outside limits", "unreadable", "the library crashed",
)

# Some of these arms' limits are too narrow for the short way.
wrapped = [compare(seed, random_recordings, step=20 + 2.5 * seed, wrap=True) for seed in range(12)]
expect_variety(wrapped, "the time goes back", "passes its limit", "unreadable", "the library crashed")
expect_variety([[line for line in lines if "between lines" in line] for lines in wrapped], "near singular")
