#!/usr/bin/env python3
"""Exports awkward names, and reads the file with a CSV reader that isn't the editor's."""
import csv

from driver import editor, read_rows

NAMES = ["Smith, Inc", 'The "A" shares', "日経 225", "two\nlines"]
VALUES = [
    ["1.0000", "-0.0001", "0.1000", "0.0000"],
    ["-0.0001", "1.0000", "-0.5000", "0.0203"],
    ["0.1000", "-0.5000", "1.0000", "0.3000"],
    ["0.0000", "0.0203", "0.3000", "1.0000"],
]

table = [["asset"] + NAMES] + [[name] + row for name, row in zip(NAMES, VALUES)]
with open("in.csv", "w", newline="", encoding="utf-8") as file:
    csv.writer(file).writerows(table)

with editor("in.csv", "--out", "out.csv") as terminal:
    terminal.wait_for(b"VALID")
    terminal.press(b"jj-.25\req")
    terminal.wait_for_end()

table[4][1] = table[1][4] = "-0.2500"
assert read_rows("out.csv") == table
