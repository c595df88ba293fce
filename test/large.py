#!/usr/bin/env python3
"""Stresses, repairs and exports 200 assets in the built program, and checks the file separately."""
import csv
import fcntl
import math
import operator
import os
import pty
import random
import select
import struct
import subprocess
import termios
import time

ASSETS = 200
DAYS = 150  # With fewer days than assets, rounding alone makes the estimate invalid.


def dot(a, b):
    return sum(map(operator.mul, a, b))


def write_estimate(path):
    rng = random.Random(1)
    market = [rng.gauss(0, 1) for _ in range(DAYS)]
    returns = [[0.6 * day + rng.gauss(0, 1) for day in market] for _ in range(ASSETS)]
    lengths = [math.sqrt(dot(series, series)) for series in returns]
    with open(path, "w", newline="") as file:
        out = csv.writer(file)
        out.writerow([""] + [f"A{i}" for i in range(ASSETS)])
        for i in range(ASSETS):
            row = [dot(returns[i], returns[j]) / (lengths[i] * lengths[j]) for j in range(i + 1)]
            out.writerow([f"A{i}"] + row)


def wait_for(terminal, word):
    seen, deadline = b"", time.monotonic() + 120
    while word not in seen:
        assert time.monotonic() < deadline, f"it didn't show {word}, but {seen[-2000:]}"
        if select.select([terminal], [], [], 1)[0]:
            seen += os.read(terminal, 65536)


def has_cholesky_factor(matrix):
    lower = []
    for values in matrix:
        row = []
        for earlier, value in zip(lower, values):
            row.append((value - dot(row, earlier)) / earlier[-1])
        variance = 1 - dot(row, row)
        if variance <= 0:
            return False
        lower.append(row + [math.sqrt(variance)])
    return True


write_estimate("estimate.csv")
terminal, inside = pty.openpty()
fcntl.ioctl(inside, termios.TIOCSWINSZ, struct.pack("HHHH", 24, 80, 0, 0))
command = [os.environ["PROGRAM"], "estimate.csv", "--out", "stressed.csv"]
program = subprocess.Popen(command, stdin=inside, stdout=inside, stderr=inside)
try:
    wait_for(terminal, b"INVALID")
    os.write(terminal, b"0.99\r er")
    wait_for(terminal, b"PREVIEW")
    assert not os.path.exists("stressed.csv"), "an invalid matrix was exported"
    os.write(terminal, b"\req")
    wait_for(terminal, b"\x1b[?1049l")  # It leaves the full screen.
    assert program.wait(60) == 0
finally:
    program.kill()

with open("stressed.csv", newline="") as file:
    cells = [row[1:] for row in csv.reader(file)][1:]
assert len(cells) == ASSETS and cells == [list(column) for column in zip(*cells)]
assert all(cells[i][i] == "1.0000" for i in range(ASSETS))
assert cells[1][0] == "0.9900", "the locked cell changed"
assert has_cholesky_factor([[float(cell) for cell in row] for row in cells])
