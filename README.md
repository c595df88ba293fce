# Consistent Correlation Editor

This is a full-screen terminal editor for the correlation matrix of a stress scenario. Some combinations
of correlations are mathematically impossible, and one of them can spoil a night of backtests. The editor
checks the matrix after every edit, and shows the values that the selected cell can take and what they'd
do to a portfolio's risk. If the matrix is invalid, it lists the assumptions that can't all be true, and
previews a repair that leaves your locked cells alone. It only ever exports a valid matrix.

## From a matrix to an export
Build the editor, and open the example market:

    stet build
    tmp/main examples/markets.csv --portfolio examples/portfolio.csv --out stress.csv

**1. Stress a cell.** Suppose that bonds stop hedging US equities. Press Down three times to reach
Bonds × US eq, type `0.7` and Enter, and press Space to lock it (`*`). The matrix is now invalid, and
the cells that conflict are marked (`!`):

```
 INVALID  Smallest eigenvalue -0.308164.  It can't be exported.
          US eq    EU eq    EM eq   Credit    Bonds     Gold      Oil
US eq    1.0000   0.8000!  0.7000   0.6500  *0.7000!  0.0500   0.3000
EU eq    0.8000!  1.0000   0.7200   0.6000  -0.2800!  0.0800   0.2800
EM eq    0.7000   0.7200   1.0000   0.5800  -0.2200   0.2000   0.3800
Credit   0.6500   0.6000   0.5800   1.0000  -0.0500   0.1000   0.3500
Bonds   *0.7000! -0.2800! -0.2200  -0.0500   1.0000   0.3000  -0.2000
Gold     0.0500   0.0800   0.2000   0.1000   0.3000   1.0000   0.1500
Oil      0.3000   0.2800   0.3800   0.3500  -0.2000   0.1500   1.0000
╭ Can't all be true: 1 group ──────────────────────────────────────────────────╮
│ ▶ 1. US eq × EU eq 0.8000, US eq × Bonds 0.7000, EU eq × Bonds -0.2800       │
╰──────────────────────────────────────────────────────────────────────────────╯
╭ Bonds × US eq = 0.7000 ──────────────────────────────────────────────────────╮
│ -1 ···········━━━━━━━━━━━━━━━━━━━━━━━━━━━━━━━━━···············✗·········· +1 │
│ Permitted: -0.6914 to 0.2505. It's 0.4495 too high.                          │
│ Portfolio volatility: 9.95%, which can't be trusted while it's invalid.      │
│ Across this cell's range: 8.66% at -0.6914, and 9.55% at 0.2505.             │
╰──────────────────────────────────────────────────────────────────────────────╯
```

**2. Repair it.** Press `r` to preview a valid matrix nearby that keeps your 0.7. The preview marks the
cells that would change (`~`), and lists the largest changes. Press Enter to accept it, and the top line
says VALID.

**3. Export it.** Press `e` to write stress.csv, and `q` to quit. The file begins:

    asset,US eq,EU eq,EM eq,Credit,Bonds,Gold,Oil
    US eq,1.0000,0.5847,0.5476,0.5607,0.7000,0.1384,0.2309

There are two other ways to start. With no `--out`, the export goes to scenario.csv.

    tmp/main                          # opens a built-in sample
    tmp/main --assets Tin,Zinc,Lead   # starts with these assets uncorrelated

## Keys
| Key | What it does |
|-|-|
| arrows, `h` `j` `k` `l` | move |
| Home, End, Page Up, Page Down | go to an end of the row, or move ten rows |
| a digit, `-`, `.` or Enter | type a value |
| `s` | shift it by an amount from -2 to 2 |
| `[` `]`, `{` `}` | lower or raise it by 0.01, or by 0.0001 |
| `<` `>` | set it to an end of its range |
| Space | lock or unlock it (`*`) |
| `a`, `b` | put this row's asset in the first or the second set, or take it out |
| `A`, `B` | add its whole sector to that set |
| Esc | empty both sets, if there's nothing else to cancel |
| `c`, Tab | go to the next conflict (`!`), or the next cell of this one |
| `r` | preview a repair (`~`). Then Enter accepts, Esc or `q` cancels, and `w` spreads it over more cells |
| `u`, `U` | undo, redo |
| `e`, `?`, `q` | export, list the keys, quit |

Values are rounded to four places as they're read or typed, so what you see is what's checked and, by
default, what's saved.

## Files
Every file is CSV, and examples/ has one of each kind that the editor reads. If a file isn't in its form,
the editor says what the first fault is, and exits with 2.

**A matrix** has the assets' names along the top and, in the same order, down the side. The names can't be
blank or repeated. One triangle is enough, and if you give both they have to agree once they're rounded.
The diagonal is 1, or is left out. The matrix doesn't have to be valid. An export has this form too, with
both triangles and the diagonal.

    asset,US eq,EU eq,Bonds
    US eq,1
    EU eq,0.80,1
    Bonds,-0.30,-0.28,1

**A portfolio,** for `--portfolio`, has this heading and then a row for each asset that's held. A number is
a fraction, or a percentage with its % sign. Weights may be negative and needn't add up to 1, but a
volatility can't be negative. With no file, the assets have equal weights and a volatility of 20% each.

    asset,weight,volatility
    US eq,60%,16%
    Bonds,0.4,0.06

**A sectors file,** for `--sectors`, has this heading and then each asset's sector, which can't be blank. An
asset that it leaves out is alone in its sector. With no file, all are one sector.

    asset,sector
    US eq,Equity
    EU eq,Equity

In a portfolio or a sectors file, each asset has to be in the matrix, and can only be listed once.

## Stressing a block
A block is a set of cells that you edit together, and you choose it by its assets. With one set of assets
(`a:`), the block (`#`) is every pair within it. With a second (`b:`), it's every pair with one asset from
each.

While the block has a cell, typing, `s`, `[` `]` `{` `}` and Space act on all of it, and `<` and `>`
shift it by an end of its permitted shifts. Locked cells are left alone.

    tmp/main --sectors examples/sectors.csv

Press `A` on EU eq's row, and `B` on Gold's:

```
 VALID  Smallest eigenvalue 0.192794.
            a:US eq   a:EU eq   a:EM eq    Credit   b:Bonds    b:Gold       Oil
 a:US eq     1.0000    0.8000    0.7000    0.6500  #-0.3000   #0.0500    0.3000
 a:EU eq     0.8000    1.0000    0.7200    0.6000  #-0.2800   #0.0800    0.2800
 a:EM eq     0.7000    0.7200    1.0000    0.5800  #-0.2200   #0.2000    0.3800
   Credit    0.6500    0.6000    0.5800    1.0000   -0.0500    0.1000    0.3500
 b:Bonds   #-0.3000  #-0.2800  #-0.2200   -0.0500    1.0000    0.3000   -0.2000
 b:Gold     #0.0500   #0.0800   #0.2000    0.1000    0.3000    1.0000    0.1500
   Oil       0.3000    0.2800    0.3800    0.3500   -0.2000    0.1500    1.0000
╭ Block: 6 cells, 0 locked ────────────────────────────────────────────────────╮
│ Permitted values: -0.5140 to 0.5346.                                         │
│ Permitted shifts: -0.4040 to 0.5795.                                         │
│ Portfolio volatility: 11.91%.                                                │
│ Across the shifts: 10.11% at -0.4040, and 14.09% at 0.5795.                  │
╰──────────────────────────────────────────────────────────────────────────────╯
```

Now `s`, `0.3` and Enter raise equities against havens by 0.3, or `>` raises them as far as they can go.
To send all the equities to 0.9 instead, press Esc, `A` on one of their rows, `0.9` and Enter.

## Exporting with fewer places

    tmp/main --places 2

`--places` is 1, 2, 3 or 4, and 4 by default. `e` writes each number with exactly that many, rounded from
the four on the screen, with a tie away from zero. Everything else keeps four places, and you go on
working from the unrounded matrix. If rounding leaves the file singular, as 0.996 in two places does, it's
saved with a warning.

**Rounding can make a valid matrix impossible, and then `e` writes nothing and says so.** For example, 0.9,
0.9 and 0.64 are valid, but 0.9, 0.9 and 0.6 aren't. `r` then previews a nearby matrix that `e` will export,
or says that it found none. Its changes have four places, and locks, the preview's keys and undo work as
for any repair.

A matrix that's invalid on the screen is never exported, and `--places` makes no difference to its repair.
So it may take `r` and Enter twice.

## Limits and times
### Repairs and rounding
- **The search can miss a repair that exists,** so "No valid repair was found" doesn't mean that your locks
  are impossible. It mostly misses when the locked cells are singular, or nearly so. Neighbors that are
  locked at 0.9995 can do it, or a large block at 0.999, or 0.9, 0.9 and 0.62 in the sample. Ease a lock a
  little, or if the cell's panel shows a permitted range, use `<` or `>`. It can also miss when there are
  locks and too few places for that many assets.
- **An export is likeliest to be refused for rounding** at the edge of what's valid, where `<`, `>` and
  repairs stop, and with many assets. An estimate of 200 from 220 days passed in three places but not in two.
- **There's no limit on how far a repair for rounding goes,** so read its preview, which shows the largest
  changes first. The more assets and the fewer places there are, the further it has to go. An estimate of
  200 assets from 150 days moved by under 0.01 for two places, and by up to 0.25 for one.

### Names and files
- **Long names are cut** to fit the screen. In a preview's list, that can hide a change's numbers, though
  the matrix above it still shows the new value.
- **A row of bare commas makes a file be refused.** Spreadsheets can write one for an empty row, so delete it.
- **A file that's cut short in its last cell may still open,** since no file has to end with a line break.
  That goes for a portfolio, a sectors file, and a lower triangle with no diagonal. A volatility of 35%
  can then become 3, which is 300%.
- **A volatility with no % sign is a fraction,** so 16 is read as 1600%, and isn't refused.

### Typing ahead
A terminal sends an arrow as Esc, `[` and a letter. So if you press Esc and `[` while the editor is busy,
they arrive together with the keys after them. If that spells no key, the editor says that keys were lost,
and ignores every key but Ctrl-C until you press Esc, which does nothing else. It can't always tell:

- **If they spell a key, it's that key,** with no warning. Esc `[` `A` is Up, and Esc `[` `c` is Shift-Right,
  which does nothing. Your sets are then still there. Esc `[` `M` and three more keys spell a click of the
  mouse, which is only noticed if it's on the screen, or on the list of keys while that's open.
- **A slow link can split an arrow** into Esc, `[` and a letter. They then act as those three keys, so
  the sets are emptied and the cell is lowered by 0.01. `h` `j` `k` `l` can't be split.

### Times
There's no limit on the number of assets. With 200, a move of the cursor takes a few thousandths of a
second, and an edit up to about a tenth. With 500, a move takes up to a tenth of a second, and an edit up to
three or four seconds.

A block adds up to a quarter of a second to an edit, a lock or a change of the sets at 200 assets, and
a second and a half at 500. It adds nothing to a move. So with a block among 50 of 200 assets, a key takes
about a second at most on an ordinary market.

An export takes under a tenth of a second at 500 assets. With fewer places it's the rounded matrix that's
judged, so the exceptions below apply to that.

A matrix at the edge is about as quick, whether it got there by `<` and `>`, a correlation of 1, or
three assets at -0.5. The exceptions are one that's exactly singular with no simple hedge to show it,
one with an eigenvalue within about 1e-20 of 0, and one with two within about 1e-12. They're worked out
in exact fractions, and so is a range that ends at one. A key can then take 4 seconds at 200 assets and
minutes at 500, and can't be stopped. A block's ranges need many such verdicts, and took 100 seconds
on one of 200 assets that was built to be that near.

These are the seconds that a repair took on one machine. Esc stops a repair, once its step is done.

| The repair | 200 assets | 500 assets |
|-|-:|-:|
| A stressed cell or block in an ordinary market | 0.2 | 1 to 3 |
| A smooth curve that's only invalid by rounding | 0.1 to 0.7 | 1 to 7 |
| An estimate from 60 days | 1 | 11 |
| A repair for rounding to two places, if it's found | 0.1 to 1.5 | 1 to 3 |
| A curve with one sector locked against the next, at 0.7 to 0.99 | 1 to 3 | 10 to 25 |
| A repair for rounding to one place, or one that the locks leave no room for | up to 3 | up to 55 |
| An estimate from 60 days with a cell locked at 0.9999 | 4 | 80 |
| A miss, on a curve with one sector locked against the next at 0.999 | 11 | 170 |

So the last four kinds can be slower than the estimate, and nearly singular locks are the slowest known.

## What's proved
The compiler proves these for every input. A matrix is *possible* if no portfolio has a negative variance
under it (src/variance.stet), which is the same as having no negative eigenvalue.

- The matrix is exactly symmetric, with ones on the diagonal.
- It's judged valid exactly when it's possible, with no tolerance either way. Floats propose the
  evidence, and whole numbers check it.
- The selected cell's permitted range has every value that makes the matrix possible, and no other.
  It's never left over from another cell or an earlier matrix.
- A block's permitted values and shifts are just those that make the matrix possible when they're applied
  to its unlocked cells. They're never left over from other sets, other locks or an earlier matrix.
- If a block has a permitted shift, `<` and `>` leave the matrix valid. That they go to the end you asked
  for is only tested.
- The block has just the pairs that its sets pick out. While it has any, no cell outside it changes,
  except by undo, redo or an accepted repair. Space locks all of it, or unlocks it if it's all locked,
  and leaves other locks as they are.
- An impossible matrix has at least one group in its list, and a possible one has none.
- No key but undo and redo changes a locked cell. Only those and Space change which are locked.
- If the matrix is impossible on the screen or once it's rounded, asking for a repair starts a search or
  gives a warning.
- The search for a repair is given your matrix and your locks, and changes neither. It doesn't end
  without a preview or a warning, unless you stop it. It may miss a repair that exists.
- In a preview, Enter gives you the previewed matrix, unless keys were lost. No other key changes yours.
- Once the editor has noticed that keys were lost, no key changes anything or exports, up to and
  including the next Esc. Noticing it, and saying so, is only tested.
- Every file that's written has the editor's names and its current matrix, in order, with each number
  rounded to the places that you asked for (src/file_format.stet). Nothing is written during a preview.
- An exported matrix is possible both before and after rounding. One that's possible both ways is never
  refused as invalid.
- Exporting changes no value, no lock and nothing that undo brings back.
- A file is only replaced if you answered `y`, or if it has just been read and matches what the editor
  remembers as its last export. That it remembers the right one is only tested.

The proofs are about the editor's state, and stop before it's drawn. That Space, `<`, `>`, `r` and `e` start
the actions above, and that `e` does save a valid matrix, is only tested. The proofs don't say that a key
is quick or ever finishes, and don't rule out a panic, which would undo that key and say so.

## What's checked on every call
The code tests these answers before it gives them, and it's proved that none can skip its test.

- A repair that's previewed is possible, and has every cell that you locked unchanged. It changes
  nothing outside the part of the matrix that its preview names. Working out which cells are in that
  part is only tested.
- A repair of a matrix that was only refused for rounding is possible once it's rounded too, so `e`
  doesn't refuse it as invalid.
- The correlations in each group that's listed really are impossible together.
- An export reads back, by the editor's own reader, as a possible matrix.
- When a verdict or a range needs exact fractions, the steps that aren't proved, such as a square root,
  gave the right answer.

## What's only tested
These are tried on examples and on random inputs, and aren't proved.

- That the screen shows the state: the matrix, the preview, the ranges, the groups and the marks.
  Tests compare the drawn matrix with the preview before it, and with the exported file.
- The range for a cell's group alone, that a group has no asset to spare, and the warning that a matrix
  is singular. They're compared with exact determinants on small matrices.
- That a repair is found when the locks leave room, and is near your matrix. The tests have scattered
  locks, curves with a locked block, and each cell of the sample in each number of places.
- That smooth curves of 200 assets are repaired no more slowly than an estimate from 60 days.
- That `--places` makes no difference to the repair of a matrix that's invalid on the screen.
- That a value that begins with any other dash than `-` is refused, even in a paste that isn't marked.
- That a singular matrix is quick, on six kinds of 51 assets and, in the built program, two of 200.
  So is one that's a hair from the edge, at 30 assets and at 500.
- Which assets `a`, `b`, `A` and `B` choose, and that typing, `s` and the nudges give a block the amount
  that you meant. Random keys are compared with a plain model, and a block among 50 of 200 assets is
  run in the built program.
- Reading `--places`, and what an export's message says, including that the file is singular. Files of
  200 assets are compared with Python's own rounding.
- The eigenvalue and the risk that are shown, reading files and typed values, what undo brings back,
  and what the other keys do.

## The code
NOTES.md has the rules that must always hold, and the smaller ones that this page leaves out. To check a
change, run `stet prove --thorough`, and then `stet test --thorough --scripts`.

| In src/ | What it has |
|-|-|
| main | The options, and starting up |
| correlation, matrix, scenario, portfolio, sectors | The data |
| validity, certificate, riskless, elimination | The exact verdict |
| conflicts, assessment | The groups that can't all be true, which are kept with a matrix and its verdict |
| range, variance_line | What a cell's range and a block's have in common |
| cell_range | A cell's range |
| block, change, block_range, stress | A block, an edit of it, and its ranges |
| repair | The search for a repair, from a narrow part of the matrix to all of it |
| plain_repair, rounding_repair | The steps of each kind of repair |
| attempt, nearest, twins | The solver that both kinds use |
| floats, eigen, cholesky | Linear algebra in floats |
| csv_file, matrix_file, export | Files |
| app, history, keys | The editor's state, and what each key does |
| view, grid, verdict_line, risk_lines, help and the panels | The screen |
| variance, file_format, proofs/ | What "possible" and a file mean, and the algebra behind the proofs |

A module's tests are beside it, in a .tests file. Those that type into the whole editor are in
src/screen_tests/, by subject, and their helpers are in editor.tests there. samples.tests makes matrices,
and model.tests is a slow, plain definition of validity to compare with. The scripts in test/ run the built
program, mostly on large matrices, and those in Python share driver.py.
