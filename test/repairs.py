#!/usr/bin/env python3
"""Times the hard repairs of 200 assets in the built program, and checks the results separately."""
import math
import time

from driver import (
    curve, editor, estimate, has_cholesky_factor, read_matrix, write_matrix, write_sectors,
)

ASSETS = 200

# Each repair takes two seconds at most. This leaves room for a slow and busy machine.
SECONDS = 30


def sector(asset):
    return 3 * asset // ASSETS


def repair(name, triangle, keys=b""):
    """Returns the matrix that's exported after these keys and a repair, and the repair's time."""
    write_matrix(f"{name}.csv", triangle)
    with editor(f"{name}.csv", "--sectors", "sectors.csv", "--out", f"{name}-out.csv") as terminal:
        terminal.wait_for(b"VALID", SECONDS)
        terminal.press_and_wait(keys, SECONDS)
        start = time.monotonic()
        terminal.press(b"r")
        terminal.wait_for(b"PREVIEW", SECONDS)
        seconds = time.monotonic() - start
        terminal.press(b"\req")
        terminal.wait_for_end(SECONDS)

    print(f"{name} took {seconds:.2f} s")
    matrix = read_matrix(f"{name}-out.csv")
    assert has_cholesky_factor(matrix)
    return matrix, seconds


write_sectors("sectors.csv", {i: f"S{sector(i)}" for i in range(ASSETS)})

# One sector is locked at 0.7 against the next.
matrix, _ = repair("block", curve(ASSETS, lambda gap: 0.95**gap), b"A" + b"j" * 80 + b"B0.7\r ")
pairs = [(i, j) for i in range(ASSETS) for j in range(i)]
assert all(matrix[i][j] == 0.7 for i, j in pairs if (sector(i), sector(j)) == (1, 0))

# A smooth curve that's only invalid by rounding is no slower than an estimate from a short history.
# Most take under a fifth of that time, and the slowest half.
SHAPES = {
    "bell": lambda x: math.exp(-x * x),
    "hill": lambda x: 1 / (1 + x * x),
    "wave": math.cos,
}

_, estimate_seconds = repair("estimate", estimate(ASSETS, 60))
slow = []
for name, shape in SHAPES.items():
    for width in [8, 10, 15]:
        smooth = curve(ASSETS, lambda gap: shape(gap / width))
        matrix, seconds = repair(f"{name}{width}", smooth)
        assert all(abs(matrix[i][j] - smooth[i][j]) <= 0.002 for i, j in pairs)
        if seconds > estimate_seconds:
            slow.append(f"{name}{width}")

assert not slow, f"{slow} took longer than the estimate"
