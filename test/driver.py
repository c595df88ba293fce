"""What the Python scripts share: a terminal for the built program, matrices and their files."""
import contextlib
import csv
import fcntl
import math
import operator
import os
import pty
import random
import select
import struct
import subprocess
import termios
import time


class Terminal:
    def __init__(self, descriptor):
        self.descriptor = descriptor

    def press(self, keys):
        os.write(self.descriptor, keys)

    def wait_for(self, word, seconds=120):
        seen, deadline = b"", time.monotonic() + seconds
        while word not in seen:
            assert time.monotonic() < deadline, f"it didn't show {word}, but {seen[-2000:]}"
            if select.select([self.descriptor], [], [], 1)[0]:
                seen += os.read(self.descriptor, 65536)

    def press_and_wait(self, keys, seconds=120):
        """Returns once the editor is done with these keys, which mustn't leave a prompt open."""
        # The list of keys is only drawn once those before it are done, and nothing else has a brace.
        # A word could arrive in pieces, since only the characters that change are drawn.
        self.press(keys + b"?")
        self.wait_for(b"{", seconds)
        self.press(b"x")
        self.wait_for(b"keys", seconds)  # The hint is back, on a part of its line that was blank.

    def wait_for_end(self, seconds=120):
        self.wait_for(b"\x1b[?1049l", seconds)  # It leaves the full screen.


@contextlib.contextmanager
def editor(*arguments):
    """Runs the program, which has to have been told to quit by the end of the `with`."""
    outside, inside = pty.openpty()
    fcntl.ioctl(inside, termios.TIOCSWINSZ, struct.pack("HHHH", 24, 80, 0, 0))
    command = [os.environ["PROGRAM"], *arguments]
    program = subprocess.Popen(command, stdin=inside, stdout=inside, stderr=inside)
    try:
        yield Terminal(outside)
        assert program.wait(60) == 0
    finally:
        program.kill()


def dot(a, b):
    return sum(map(operator.mul, a, b))


def estimate(assets, days):
    """The lower triangle of the correlations of some random returns."""
    rng = random.Random(1)
    market = [rng.gauss(0, 1) for _ in range(days)]
    returns = [[0.6 * day + rng.gauss(0, 1) for day in market] for _ in range(assets)]
    lengths = [math.sqrt(dot(series, series)) for series in returns]
    return [
        [dot(returns[i], returns[j]) / (lengths[i] * lengths[j]) for j in range(i + 1)]
        for i in range(assets)
    ]


def curve(assets, at_distance):
    """The lower triangle of assets in a line, whose correlation depends on how far apart they are."""
    return [[round(at_distance(i - j), 4) for j in range(i + 1)] for i in range(assets)]


def write_matrix(path, triangle):
    with open(path, "w", newline="") as file:
        out = csv.writer(file)
        out.writerow([""] + [f"A{i}" for i in range(len(triangle))])
        out.writerows([f"A{i}"] + row for i, row in enumerate(triangle))


def write_sectors(path, sector_by_asset):
    with open(path, "w") as file:
        file.write("asset,sector\n")
        file.writelines(f"A{i},{sector}\n" for i, sector in sector_by_asset.items())


def read_rows(path):
    with open(path, newline="", encoding="utf-8") as file:
        return list(csv.reader(file))


def read_matrix(path):
    """The numbers of an export, as floats."""
    return [[float(cell) for cell in row[1:]] for row in read_rows(path)[1:]]


def has_cholesky_factor(matrix):
    lower = []
    for values in matrix:
        row = []
        for earlier, value in zip(lower, values):
            row.append((value - dot(row, earlier)) / earlier[-1])
        variance = 1 - dot(row, row)
        if variance <= 0:
            return False
        lower.append(row + [math.sqrt(variance)])
    return True
