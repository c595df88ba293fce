#!/usr/bin/env python3
"""Stresses a block among 50 of 200 assets in the built program, and checks its range separately."""
import time

from driver import editor, estimate, has_cholesky_factor, read_matrix, write_matrix, write_sectors

ASSETS = 200

# A key should take a second at most. This leaves room for a slow and busy machine.
SECONDS = 10

# The sectors are every eighth asset from A1, and every eighth from A2.
FIRST, SECOND = range(1, ASSETS, 8), range(2, ASSETS, 8)

write_matrix("market.csv", estimate(ASSETS, 3 * ASSETS))
write_sectors("sectors.csv", {i: "First" for i in FIRST} | {i: "Second" for i in SECOND})

with editor("market.csv", "--out", "before.csv") as terminal:
    terminal.wait_for(b"VALID", SECONDS)
    terminal.press(b"eq")
    terminal.wait_for_end(SECONDS)

with editor("market.csv", "--sectors", "sectors.csv", "--out", "after.csv") as terminal:
    terminal.wait_for(b"VALID", SECONDS)
    for keys in [b"A", b"jA", b"0.9\r", b"-0.2\r", b"uu", b"\x1bkA", b"jB", b"<", b"s-.1\r", b">"]:
        start = time.monotonic()
        terminal.press_and_wait(keys, SECONDS)
        print(f"{keys} took {time.monotonic() - start:.2f} s")

    terminal.press(b"eq")
    terminal.wait_for_end(SECONDS)

# Only the block has moved, all by one amount, and as far as it can.
before, after = read_matrix("before.csv"), read_matrix("after.csv")
block = {pair for a in FIRST for b in SECOND for pair in [(a, b), (b, a)]}
shift = round(after[2][1] - before[2][1], 4)
for a in range(ASSETS):
    for b in range(ASSETS):
        assert round(after[a][b] - before[a][b], 4) == (shift if (a, b) in block else 0)

assert shift > 0 and has_cholesky_factor(after)
for a, b in block:
    after[a][b] += 0.0001

assert not has_cholesky_factor(after)
