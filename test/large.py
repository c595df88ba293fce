#!/usr/bin/env python3
"""Stresses, repairs and exports 200 assets in the built program, and checks the file separately."""
import os

from driver import editor, estimate, has_cholesky_factor, read_matrix, read_rows, write_matrix

ASSETS = 200
DAYS = 150  # With fewer days than assets, rounding alone makes the estimate invalid.

write_matrix("estimate.csv", estimate(ASSETS, DAYS))
with editor("estimate.csv", "--out", "stressed.csv") as terminal:
    terminal.wait_for(b"INVALID")
    terminal.press(b"0.99\r er")
    terminal.wait_for(b"PREVIEW")
    assert not os.path.exists("stressed.csv"), "an invalid matrix was exported"
    terminal.press(b"\req")
    terminal.wait_for_end()

cells = [row[1:] for row in read_rows("stressed.csv")][1:]
assert len(cells) == ASSETS and cells == [list(column) for column in zip(*cells)]
assert all(cells[i][i] == "1.0000" for i in range(ASSETS))
assert cells[1][0] == "0.9900", "the locked cell changed"
assert has_cholesky_factor(read_matrix("stressed.csv"))
