#!/usr/bin/env python3
"""Checks that an exactly singular matrix of 200 assets is quick, and has the right range."""
from driver import editor, estimate, has_cholesky_factor, read_matrix, write_matrix

ASSETS = 200

# Each run takes about a second. By elimination, each key took 3 in the market.
SECONDS = 30

TOUR = b"jl" * 10 + b"kh" * 10 + b"j" * 50 + b"k" * 50


def with_trio(others):
    """Three assets have -0.5 with each other, and 0 with these others."""
    return [[1], [-0.5, 1], [-0.5, -0.5, 1]] + [[0, 0, 0] + row for row in others]


uncorrelated = [[0] * i + [1] for i in range(ASSETS - 3)]
for name, others in [("alone", uncorrelated), ("market", estimate(ASSETS - 3, 2 * ASSETS))]:
    write_matrix("singular.csv", with_trio(others))
    with editor("singular.csv", "--out", f"{name}.csv") as terminal:
        terminal.wait_for(b"Singular", SECONDS)
        terminal.press(TOUR + b"j" * 8 + b"l" * 5 + b"<eq")
        terminal.wait_for_end(SECONDS)

    # The cell for assets 9 and 5 is now at the low end of its range, as floats can confirm.
    cells = [row[3:] for row in read_matrix(f"{name}.csv")[3:]]
    if name == "alone":
        assert cells[9 - 3][5 - 3] == -1
    else:
        assert has_cholesky_factor(cells)
        cells[9 - 3][5 - 3] -= 0.0001
        assert not has_cholesky_factor(cells)
