#!/usr/bin/env python3
"""Exports 200 assets with fewer places, and checks the files with Python's own decimals."""
import os
import subprocess
from decimal import ROUND_HALF_UP, Decimal

from driver import editor, estimate, has_cholesky_factor, read_matrix, read_rows, write_matrix

ASSETS = 200


def export(name, places, message):
    """Returns the rows of the file, or None if there's no file."""
    out = f"{name}-{places}.csv"
    with editor(f"{name}.csv", "--out", out, "--places", str(places)) as terminal:
        terminal.wait_for(b" VALID")
        terminal.press(b"e")
        terminal.wait_for(message)
        terminal.press(b"q")
        terminal.wait_for_end()
    return read_rows(out) if os.path.exists(out) else None


def rounded(cell, places):
    value = Decimal(cell).quantize(Decimal(10) ** -places, ROUND_HALF_UP)
    return str(abs(value) if value == 0 else value)


# A long history leaves room for three places or two, but not for one.
write_matrix("market.csv", estimate(ASSETS, 3 * ASSETS))
header, *shown = export("market", 4, b"Exported")
for places in [3, 2, 1]:
    cells = [[rounded(cell, places) for cell in row[1:]] for row in shown]
    is_possible = has_cholesky_factor([[float(cell) for cell in row] for row in cells])
    assert is_possible == (places > 1)
    if is_possible:
        expected = [header] + [row[:1] + values for row, values in zip(shown, cells)]
        assert export("market", places, b"saved.") == expected
    else:
        assert export("market", places, b"wouldn't") is None

# An estimate from a short history needs a repair, and then another for its rounding.
write_matrix("short.csv", estimate(ASSETS, 150))
with editor("short.csv", "--out", "eased.csv", "--places", "2") as terminal:
    terminal.wait_for(b"INVALID")
    for keys, word in [(b" r", b"PREVIEW"), (b"\re", b"wouldn't"), (b"r", b"PREVIEW")]:
        terminal.press(keys)
        terminal.wait_for(word)
    terminal.press(b"\req")
    terminal.wait_for_end()

eased = read_matrix("eased.csv")
assert has_cholesky_factor(eased)
for i, row in enumerate(estimate(ASSETS, 150)):
    assert all(abs(eased[i][j] - row[j]) <= 0.02 for j in range(i))

# With no locks there's a repair even in one place, though it's far from the estimate.
with editor("market.csv", "--out", "coarse.csv", "--places", "1") as terminal:
    terminal.wait_for(b" VALID")
    terminal.press(b"r")
    terminal.wait_for(b"PREVIEW")
    terminal.press(b"\req")
    terminal.wait_for_end()

assert has_cholesky_factor(read_matrix("coarse.csv"))

usage = subprocess.run([os.environ["PROGRAM"], "--help"], capture_output=True, check=True)
assert b"--places N" in usage.stdout
