# Reviews

## 2027-01-08, at 8d71ce9
One bug, in the search for a repair. I found none in `--places`, and saw no wrong verdict, range or file.

### Bug: with a locked block, `r` can search for minutes and then miss an easy repair
**Input.** A curve, such as futures by expiry, whose correlations fade with distance, in three sectors.
`python3 make.py N R` writes it:

```python
import sys
n, r = int(sys.argv[1]), float(sys.argv[2])
with open("m.csv", "w") as m, open("s.csv", "w") as s:
    print("asset", *(f"A{i}" for i in range(n)), sep=",", file=m)
    print("asset,sector", file=s)
    for i in range(n):
        print(f"A{i}", *(f"{r ** abs(i - j):.4f}" for j in range(n)), sep=",", file=m)
        print(f"A{i},S{3 * i // n}", file=s)
```

Run `tmp/main m.csv --sectors s.csv`, which opens as valid. Press `A`, move to a row of the middle sector
and press `B`. Type the value and Enter, lock the block with Space, and press `r`.

**What it did.**

| N and R | Value | Answer |
|-|-|-|
| 30 0.9 | 0.9 or 0.88 | "No valid repair was found", in half a second |
| 30 0.9 | 0.8999, 0.89 or 0.85 | a repair |
| 200 0.95 | 0.6, 0.69, 0.7 or 0.8 | "No valid repair was found", after 68 to 90 seconds |
| 200 0.95 | 0.5 | a repair, after 14 seconds |
| 500 0.95 | 0.9 | still searching after nine minutes on a busy machine, when I ended it |

The message goes on: "The locked cells may contradict each other, or leave no room for rounding. Unlock
one, or ease it a little." It also missed at 21 assets (R 0.8, value 0.9), and on 90 assets of a curve
that was estimated from 750 days of random returns.

**The right answer** is a preview, in the time that README.md gives. The locks leave plenty of room: put
all three sectors in the first set and type the same value, and the editor itself says VALID, with a
smallest eigenvalue of 0.1 for 0.9 and 0.3 for 0.7. README.md says that the slowest repair takes 10 seconds
at 200 assets and two minutes at 500. SPEC.md allows a miss that's reported, but the only miss that NOTES.md
describes is of exactly singular locks. Here the user waits, and is then told to give up a stress that's
possible.

### For the owner to decide
These are gaps that README.md or NOTES.md names. I tried each, and each could hurt.
1. **Should `r` help with `--places`?** This is NOTES.md's first open question, and it's the usual case
   after a repair. In the sample I set each cell in turn to 0.9 and to -0.9, locked it, and accepted the
   repair if it needed one. With `--places 2`, `e` then refused 20 of those 35. `r` only says "The matrix
   is valid already", and nothing names the cells to ease.
2. **Should a file whose last line has no line break get a warning?** `asset,A,B,C` / `A` / `B,0.5` /
   `C,0.3,0.`, a triangle cut short in its last cell, opens as VALID with 0.0000 there. A portfolio of
   `US eq,50%,16%` and `Oil,50%,35%` that's cut after the 3 shows a volatility of 152.59%, not 21.31%.
3. **Should a volatility such as 16, with no % sign, get a warning?** That portfolio then shows 2131.31%.
4. **Should `q` ask if the last export has since been replaced or deleted?** If a second editor replaces it
   after a `y`, the first quits without asking, and its scenario is then in no file.
5. **Should Ctrl-C ask?** It drops unexported edits at once, and there's no draft.
6. **Should exactly singular locks be repairable?** With 0.9, 0.9 and 0.62 locked in the sample, `r` finds
   nothing, and says so.

### What else I tried
- 24,000 random keys on matrices of 3 to 8 assets, with every `--places`. I checked the drawn verdict, the
  cell's range, the volatility, 635 previews and 483 exported files with Python's fractions and decimals.
- About 8,600 random keys on six kinds of 200 assets, with blocks, twins and edges. None took two seconds
  or panicked. I didn't build one of the slow matrices that need exact fractions, which the owner has settled.
- About 650 repairs with a locked block, from 12 to 200 assets. Only the curves were missed.
- Files with a byte-order mark, CR LF, other separators, blank rows, no names, the same content twice,
  huge exponents, ties, and names with quotes, line breaks or escape codes.
- Exporting to a link, a dangling link, a folder, a pipe, a full disk, the input itself, and a file that
  changed meanwhile. Undo after an export, pastes, long names, and screens down to 1 by 1.

## 2027-01-08, second review, at 82bda9d
The code is as it was above, and I looked where that review didn't. Three bugs: one loses keys, and two
more are in the search for a repair. I saw no wrong verdict, and no repair that changed a locked cell.

### Bug 1: Esc and `[`, pressed while the editor is busy, are lost, and the next value overwrites the block
**Input.** Run `tmp/main --assets $(seq -s, -f A%g 0 499)`. Press `A`, and type `0.3` and Enter, which takes
about a second. Without waiting, press Esc, `[` and `j`, and type `0.5` and Enter. I left 0.15 seconds
between keys.

**The right answer** is what those keys give if you wait for each. Esc empties the sets, as README.md says,
`[` lowers one cell by 0.01, and the cell below it becomes 0.5.

**What it did.** It dropped Esc, `[` and `j` with no message, kept the block, and set all 124,750 cells to
0.5. That's VALID, and `e` exported it. It happened three times out of three. With a block among 125 of 500
estimated assets, Esc `[` `[` `[` lowered the whole block, and not one cell. It takes `[` straight after Esc,
and `]` there is fine. The screen does show the block and its values, for a user who looks. To see it on the
sample, press `A`, and send `\x1b[j0.5\r` to the terminal in one write.

### Bug 2: with no locks, `r` takes six minutes to mend a rounding error
**Input.** A smooth curve, which is only invalid because it's rounded to four places. Its smallest
eigenvalue is -0.0005. Write it with `python3 make.py 500 > m.csv`, run `tmp/main m.csv`, and press `r`.

```python
import math, sys
n = int(sys.argv[1])
print("asset", *(f"A{i}" for i in range(n)), sep=",")
for i in range(n):
    print(f"A{i}", *(f"{math.exp(-((i - j) / 10) ** 2):.4f}" for j in range(n)), sep=",")
```

**The right answer** is a preview within README.md's times for the slowest repair, an estimate from 60 days:
10 seconds at 200 assets, and two minutes at 500. That estimate took 44 seconds here at 500.

**What it did.** The preview came after 22 seconds at 200, and 382 at 500, with nothing else of mine running.
By the bottom line, 28 of those were spent "within the conflicts" and 353 "in the conflicting assets' rows".
It then found the repair "anywhere in the matrix" in under two seconds, and no change was above 0.0008.

### Bug 3: `r` finds no repair, while the same screen shows the values that would be one
**Input.** Three near expiries and one other asset, which open as valid and not singular:

    asset,M1,M2,M3,Gold
    M1,1
    M2,0.9995,1
    M3,0.999,0.9995,1
    Gold,0.3,0.3,0.3,1

Lock every cell with `A`, Space and Esc. Unlock Gold × M1 with `j`, `j` and Space. Type `-0.5` and Enter,
and press `r`.

**The right answer** is a preview with that cell at about 0.27. It's the only unlocked cell, its panel says
"Permitted: 0.2697 to 0.3300", and `<` makes the matrix valid.

**What it did.** "No valid repair was found", and that the locked cells may contradict each other or leave
no room for rounding. This is the mildest, since SPEC.md and README.md allow a miss that's reported. It may
be the first review's bug, on four assets. It missed 19 of 192 such repairs on 3 to 31 assets, each with one
unlocked cell, and locked neighbours at 0.9995 or more.

### For the owner to decide
The six above still stand. I saw these too:

7. **Should a key that means nothing be ignored in silence?** `−0.5` with a typographic minus, sent as plain
   keys, sets the cell to +0.5000. That's how a paste arrives from a terminal that doesn't mark pastes. A
   marked paste is rightly refused.
8. **Should `[` be a nudge, when it's also part of every arrow key?** If a slow link holds back the rest of
   a Down arrow for 0.06 seconds after its first byte, it's read as Esc, `[` and `B`. In the sample, 0.8000
   then became 0.7900, with no message.
9. **Should a preview cut long names rather than numbers?** At 80 columns, one change reads
   `MSCI Emerging Markets Asia × MSCI Emerging Markets Latin America 0.9000 → 0…`. The grid has the new
   value, but calls each of those rows `MSCI Emerging…`.

### What else I tried
- 2,146 repairs of 3 to 9 assets, with scattered locks taken from a known valid matrix, including twins and
  near twins, and with `w` after each preview. Seven were missed, all with near twins, as in bug 3. I compared
  610 of the widest with a separate least-squares solver, and none was more than 0.005 further from the input.
- 349 repairs of the sample, taken to the edge and then locked but for one cell. None was missed.
- Opening, moving and editing on 23 kinds of matrix at 200 and 500 assets: short histories, currency
  crosses, bands, seasons, and all cells negative or all 1. All kept to README.md's times. So did a repair
  of each at 200, but for bug 2. On 15 kinds at 200, no key on a block took a second.
- Signals, Ctrl-C and a closed terminal, both idle and during a repair. Esc during a repair, Ctrl-Z and `fg`,
  function and keypad keys, and an arrow held down at 500 assets.
- A pipe as the matrix, redirected input and output, and replacing a private file, which stays private.
