#!/usr/bin/env python3
"""Opens the built program, $PROGRAM, on an hour of noisy readings at 1,000 a second."""
import fcntl
import math
import os
import pty
import random
import select
import struct
import subprocess
import termios
import time

SETS = 40
UP_MS = [700, 700, 760, 1000]  # The last is 30% slower.


def moves():
    """Yields meters and milliseconds, for a set every 90 seconds."""
    yield from [(0, 73_000), (0.07, 400), (0, 2000), (-0.2, 500), (0.2, 500), (0, 800)]
    for up_ms in UP_MS:
        yield from [(-0.6, 1200), (0.6, up_ms), (0, 800)]
    yield from [(-0.07, 500), (0, 1140)]


def one_set():
    noise = random.Random(1)
    height = 1.4
    for meters, ms in moves():
        for step in range(1, ms + 1):
            share = (1 - math.cos(math.pi * step / ms)) / 2
            yield f"{height + meters * share + noise.uniform(-0.001, 0.001):.4f}"
        height += meters


heights = list(one_set())
with open("bar.log", "w") as log:
    log.write("time,height\nwork 100\n")
    for number in range(SETS):
        first = 1_799_000_000_000 + number * len(heights)
        log.writelines(f"{ms / 1000},{height}\n" for ms, height in enumerate(heights, first))
    log.write("the end\n")  # The screen reports this as a bad line, which shows that it got here.

keyboard, terminal = pty.openpty()
fcntl.ioctl(terminal, termios.TIOCSWINSZ, struct.pack("4H", 24, 80, 0, 0))
started = time.monotonic()
program = subprocess.Popen([os.environ["PROGRAM"], "bar.log"], stdin=terminal, stdout=terminal)
os.close(terminal)

output = b""
try:
    while b"1 bad line" not in output:
        assert select.select([keyboard], [], [], 30)[0], "the screen stopped changing"
        output += os.read(keyboard, 65536)
    print(f"read {SETS * len(heights):,} readings in {time.monotonic() - started:.1f} s")

    os.write(keyboard, b"q")
    try:
        while piece := os.read(keyboard, 65536):
            output += piece
    except OSError:
        pass  # On Linux, this is how a read says that the program has closed the terminal.
    assert program.wait() == 0
finally:
    program.kill()

# The sets are printed once the program has left the full screen.
rows = output.rpartition(b"\x1b[?1049l")[2].decode().splitlines()
assert len(rows) == SETS, rows
assert all("100 kg ×4" in row and row.endswith("STOP") for row in rows), rows
