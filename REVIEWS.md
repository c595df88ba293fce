# Reviews

## 2027-01-08, at 8d71ce9
One bug, in the search for a repair. I found none in `--places`, and saw no wrong verdict, range or file.

### Bug: with a locked block, `r` can search for minutes and then miss an easy repair
**Input.** A curve, such as futures by expiry, whose correlations fade with distance, in three sectors.
`python3 make.py N R` writes it:

```python
import sys
n, r = int(sys.argv[1]), float(sys.argv[2])
with open("m.csv", "w") as m, open("s.csv", "w") as s:
    print("asset", *(f"A{i}" for i in range(n)), sep=",", file=m)
    print("asset,sector", file=s)
    for i in range(n):
        print(f"A{i}", *(f"{r ** abs(i - j):.4f}" for j in range(n)), sep=",", file=m)
        print(f"A{i},S{3 * i // n}", file=s)
```

Run `tmp/main m.csv --sectors s.csv`, which opens as valid. Press `A`, move to a row of the middle sector
and press `B`. Type the value and Enter, lock the block with Space, and press `r`.

**What it did.**

| N and R | Value | Answer |
|-|-|-|
| 30 0.9 | 0.9 or 0.88 | "No valid repair was found", in half a second |
| 30 0.9 | 0.8999, 0.89 or 0.85 | a repair |
| 200 0.95 | 0.6, 0.69, 0.7 or 0.8 | "No valid repair was found", after 68 to 90 seconds |
| 200 0.95 | 0.5 | a repair, after 14 seconds |
| 500 0.95 | 0.9 | still searching after nine minutes on a busy machine, when I ended it |

The message goes on: "The locked cells may contradict each other, or leave no room for rounding. Unlock
one, or ease it a little." It also missed at 21 assets (R 0.8, value 0.9), and on 90 assets of a curve
that was estimated from 750 days of random returns.

**The right answer** is a preview, in the time that README.md gives. The locks leave plenty of room: put
all three sectors in the first set and type the same value, and the editor itself says VALID, with a
smallest eigenvalue of 0.1 for 0.9 and 0.3 for 0.7. README.md says that the slowest repair takes 10 seconds
at 200 assets and two minutes at 500. SPEC.md allows a miss that's reported, but the only miss that NOTES.md
describes is of exactly singular locks. Here the user waits, and is then told to give up a stress that's
possible.

### For the owner to decide
These are gaps that README.md or NOTES.md names. I tried each, and each could hurt.
1. **Should `r` help with `--places`?** This is NOTES.md's first open question, and it's the usual case
   after a repair. In the sample I set each cell in turn to 0.9 and to -0.9, locked it, and accepted the
   repair if it needed one. With `--places 2`, `e` then refused 20 of those 35. `r` only says "The matrix
   is valid already", and nothing names the cells to ease.
2. **Should a file whose last line has no line break get a warning?** `asset,A,B,C` / `A` / `B,0.5` /
   `C,0.3,0.`, a triangle cut short in its last cell, opens as VALID with 0.0000 there. A portfolio of
   `US eq,50%,16%` and `Oil,50%,35%` that's cut after the 3 shows a volatility of 152.59%, not 21.31%.
3. **Should a volatility such as 16, with no % sign, get a warning?** That portfolio then shows 2131.31%.
4. **Should `q` ask if the last export has since been replaced or deleted?** If a second editor replaces it
   after a `y`, the first quits without asking, and its scenario is then in no file.
5. **Should Ctrl-C ask?** It drops unexported edits at once, and there's no draft.
6. **Should exactly singular locks be repairable?** With 0.9, 0.9 and 0.62 locked in the sample, `r` finds
   nothing, and says so.

### What else I tried
- 24,000 random keys on matrices of 3 to 8 assets, with every `--places`. I checked the drawn verdict, the
  cell's range, the volatility, 635 previews and 483 exported files with Python's fractions and decimals.
- About 8,600 random keys on six kinds of 200 assets, with blocks, twins and edges. None took two seconds
  or panicked. I didn't build one of the slow matrices that need exact fractions, which the owner has settled.
- About 650 repairs with a locked block, from 12 to 200 assets. Only the curves were missed.
- Files with a byte-order mark, CR LF, other separators, blank rows, no names, the same content twice,
  huge exponents, ties, and names with quotes, line breaks or escape codes.
- Exporting to a link, a dangling link, a folder, a pipe, a full disk, the input itself, and a file that
  changed meanwhile. Undo after an export, pastes, long names, and screens down to 1 by 1.
