#!/usr/bin/env python3
"""Sets cell after cell of 500 assets to an end of its range, and checks that no key is slow."""
import random

from driver import editor, estimate, write_matrix

ASSETS = 500

# Each key takes about half a second. By elimination, the 47th took three minutes.
SECONDS = 30

rng = random.Random(2)
write_matrix("market.csv", estimate(ASSETS, 3 * ASSETS))
with editor("market.csv") as terminal:
    terminal.wait_for(b"VALID", SECONDS)
    for _ in range(50):
        keys = rng.choice([b"<", b">"]) + rng.choice([b"jjl", b"jjjll", b"jl", b"j"])
        terminal.press_and_wait(keys, SECONDS)

    terminal.press(b"eq")
    terminal.wait_for_end(SECONDS)
