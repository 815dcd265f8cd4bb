#!/usr/bin/env python3
"""Feeds the built program a live stream, and stops it with signals."""
import fcntl
import os
import re
import signal
import subprocess
import sys
import termios
import time
from pathlib import Path

GEOMETRY = Path(__file__).parent / "../testdata/ur5.geom"
STOPS = (signal.SIGINT, signal.SIGTERM, signal.SIGHUP)

# The last angle is at the very edge of the library's fault, where a crash can't be foreseen.
ALWAYS_CRASHING = "179.999999,-60,90,-30,0,180.0000000001143"


def state(seconds, wrist):
    return f"{seconds},0,-60,90,-30,{wrist},0\n"


def singular_between(start, end, note=""):
    """The line for a stretch with a straight wrist, in a stream whose times are its line numbers."""
    first, last = (f"{line} s (line {line})" for line in (start, end))
    return f"near singular: from {first} to {last}, worst 0.000000 at {first}{note}\n"


def singular_at(line):
    return singular_between(line, line)


def start(*operands, stderr=subprocess.PIPE):
    return subprocess.Popen(
        [os.environ["PROGRAM"], GEOMETRY, *operands], text=True, process_group=0,
        stdin=subprocess.PIPE, stdout=subprocess.PIPE, stderr=stderr,
    )


def send(pipe, text):
    pipe.write(text)
    pipe.flush()


def wait_until_stalled(monitor):
    """Returns once the report's pipe is full, which is when it has stopped filling."""
    def unread():
        return int.from_bytes(fcntl.ioctl(monitor.stdout, termios.FIONREAD, bytes(4)), sys.byteorder)

    earlier = 0
    while (now := unread()) != earlier or now < 4096:
        earlier = now
        time.sleep(0.5)


def totals_after_open_stretch(monitor, stretch):
    """Checks all of standard error, and returns a match whose one group is the number of poses."""
    log = monitor.stderr.read()
    totals = r"poses: (\d+), not judged: 1, flagged stretches: 1\n"
    found = re.fullmatch(f"still open: {re.escape(stretch)}{totals}", log)
    assert found, log
    return found


def interrupt(monitor, pipe, stop):
    # A stretch is printed as soon as it ends, while the input is still open.
    send(pipe, state(1, 0) + state(2, 90))
    assert monitor.stdout.readline() == singular_at(1)

    # The answer to the bad line shows that the state before it has been judged.
    send(pipe, state(3, 0) + "?\n")
    assert monitor.stdout.readline().startswith("unreadable: line 4")

    os.killpg(monitor.pid, stop)  # As from a terminal, the whole group gets it.
    assert monitor.stdout.read() == singular_at(3)
    assert monitor.stderr.read() == f"still open: {singular_at(3)}poses: 4, not judged: 1, flagged stretches: 2\n"
    assert monitor.wait() == -stop


SCENES = []


def scene(play):
    SCENES.append(play)
    return play


@scene
def each_signal_ends_a_live_stream():
    for stop in STOPS:
        monitor = start()
        interrupt(monitor, monitor.stdin, stop)


@scene
def a_signal_ends_a_stream_from_a_named_pipe():
    os.mkfifo("states")
    monitor = start("states")
    with open("states", "w") as named_pipe:
        interrupt(monitor, named_pipe, signal.SIGINT)


@scene
def ctrl_c_also_ends_tee():
    """Ctrl-C ends the `tee` that the report is piped to as well."""
    for _ in range(20):
        monitor = start()
        tee = subprocess.Popen(
            ["tee", "report.txt"], stdin=monitor.stdout, stdout=subprocess.PIPE, process_group=monitor.pid,
        )
        monitor.stdout.close()
        send(monitor.stdin, state(1, 0) + "?\n")
        assert tee.stdout.readline().startswith(b"unreadable: line 2")
        os.killpg(monitor.pid, signal.SIGINT)
        assert totals_after_open_stretch(monitor, singular_at(1))[1] == "2"
        assert monitor.wait() == tee.wait() == -signal.SIGINT


@scene
def a_signal_coincides_with_another_ending():
    """A signal may come together with whatever else ends the stretch or the run: the end of the
    input, or a line that has the monitor write to a closed pipe. Pausing the monitor makes them
    coincide."""
    for more in ("", None, state(3, 90)):
        for stop in STOPS * 5:
            monitor = start()
            send(monitor.stdin, state(1, 0) + "?\n")
            assert monitor.stdout.readline().startswith("unreadable: line 2")
            monitor.send_signal(signal.SIGSTOP)
            os.waitpid(monitor.pid, os.WUNTRACED)
            monitor.stdout.close()
            if more is None:
                monitor.stdin.close()
            else:
                send(monitor.stdin, more)
            monitor.send_signal(stop)
            monitor.send_signal(signal.SIGCONT)
            totals_after_open_stretch(monitor, singular_at(1))
            assert monitor.wait() == -stop


@scene
def the_reader_has_stalled():
    """A reader that has stalled, and then either ends or stays, keeps nothing from standard
    error."""
    Path("garbled.csv").write_text(state(1, 0) + "?\n" * 100_000)
    for ends in (True, False):
        monitor = start("garbled.csv")
        assert monitor.stdout.readline().startswith("unreadable: line 2")
        wait_until_stalled(monitor)
        os.killpg(monitor.pid, signal.SIGINT)
        if ends:
            monitor.stdout.close()
        *_, stretch, totals = monitor.stderr.readlines()
        assert stretch == f"still open: {singular_at(1)}" and totals.endswith("flagged stretches: 1\n")
        assert monitor.wait() == -signal.SIGINT


@scene
def a_stretch_loses_its_line():
    """A stretch that has ended counts as open if its own line is the one that's lost."""
    Path("wobbly.csv").write_text("".join(state(line, 0 if line % 2 else 90) for line in range(1, 100_000)))
    monitor = start("wobbly.csv")
    assert monitor.stdout.readline() == singular_at(1)
    wait_until_stalled(monitor)
    os.killpg(monitor.pid, signal.SIGINT)
    monitor.stdout.close()
    stretch, totals = monitor.stderr.readlines()
    assert stretch == f"still open: {singular_at(2 * int(totals.split()[-1]) - 1)}", (stretch, totals)
    assert monitor.wait() == -signal.SIGINT


@scene
def a_clear_stream_is_cut_short():
    """A stream that's clear so far hasn't passed, and a state that's only partly sent isn't
    judged."""
    monitor = start()
    send(monitor.stdin, state(1, 90) * 100_000 + state(2, 0).rstrip())  # More than a pipe holds.
    os.killpg(monitor.pid, signal.SIGINT)
    assert monitor.stdout.read() == ""
    assert monitor.stderr.read().endswith(", not judged: 0, flagged stretches: 0\n")
    assert monitor.wait() == -signal.SIGINT


@scene
def the_library_is_busy():
    """A signal that comes while the library is busy isn't taken for a crash, and loses no pose."""
    rest = "".join(state(line, 0) for line in range(3, 1_000_000))
    Path("long.csv").write_text(state(1, 0) + "?\n" + rest)
    monitor = start("long.csv")
    assert monitor.stdout.readline().startswith("unreadable: line 2")
    time.sleep(0.2)
    os.killpg(monitor.pid, signal.SIGTERM)
    report = monitor.stdout.read()
    totals = totals_after_open_stretch(monitor, report)
    stretch = singular_between(1, totals[1], ", with 1 pose not judged")
    assert report == (stretch if int(totals[1]) > 2 else singular_at(1))
    assert monitor.wait() == -signal.SIGTERM


@scene
def crashing_poses_are_waiting():
    """A signal ends the run at once, even with thousands of crashing poses already read. Going
    through them would outlast the grace period, and the program would be killed with its stretch
    unreported."""
    crashing = "".join(f"{line},{ALWAYS_CRASHING}\n" for line in range(10_001, 20_000))
    Path("parked.csv").write_text("".join(state(line, 0) for line in range(1, 10_001)) + crashing)
    monitor = start("parked.csv", stderr=subprocess.DEVNULL)
    assert monitor.stdout.readline().startswith("not judged: 10001 s")
    os.killpg(monitor.pid, signal.SIGINT)
    *crashes, last = monitor.stdout.readlines()
    assert last == singular_between(1, 10_000), last
    assert all(line.endswith("the library crashed\n") for line in crashes)
    assert monitor.wait() == -signal.SIGINT


@scene
def the_crashing_pose_crashes_each_time():
    """If it didn't, the scenes that use it would show nothing."""
    monitor = start()
    _, log = monitor.communicate(f"0,{ALWAYS_CRASHING}\n" * 10)
    assert log.count("manip: overflow") > 10


@scene
def a_move_is_full_of_crashes():
    """A signal ends the run at once in the middle of a move, too. This one has 3,000 crashing
    poses."""
    monitor = start("--step", "0.01", stderr=subprocess.DEVNULL)
    send(monitor.stdin, f"0,{ALWAYS_CRASHING}\n1,{ALWAYS_CRASHING.replace('-60', '-90')}\n")
    assert monitor.stdout.readline() == "not judged: 0 s (line 1), the library crashed\n"
    assert monitor.stdout.readline().startswith("not judged: 0.000 s (between lines 1 and 2)")
    os.killpg(monitor.pid, signal.SIGINT)
    crashes = monitor.stdout.read().splitlines()
    assert len(crashes) < 100 and all("between lines 1 and 2" in line for line in crashes)
    assert monitor.wait() == -signal.SIGINT


@scene
def a_move_is_inside_a_stretch():
    """The stretch that's open is reported as far as the move had got."""
    monitor = start("--step", "0.01")
    sweeps = "".join(f"{line},{(-1) ** line * 179},-60,90,-30,0,0\n" for line in range(2, 200))
    send(monitor.stdin, "?\n" + sweeps)
    assert monitor.stdout.readline().startswith("unreadable: line 1")
    time.sleep(0.2)
    os.killpg(monitor.pid, signal.SIGTERM)
    report = monitor.stdout.read()
    totals = totals_after_open_stretch(monitor, report)
    moves, cuts = divmod(int(totals[1]) - 2, 35_800)
    line = 2 + moves
    last = f"(between lines {line} and {line + 1})" if cuts else f"(line {line})"
    end = re.fullmatch(rf"near singular: from 2 s \(line 2\) to (\S+) s {re.escape(last)}, worst .*\n", report)
    assert abs(float(end[1]) - (line + cuts / 35_800)) < 0.00051, report
    assert monitor.wait() == -signal.SIGTERM


signal.alarm(120)
for kind in STOPS:
    signal.signal(kind, signal.SIG_DFL)  # In case this script was started with it ignored.
for play in SCENES:
    play()
