# Consistent Correlation Editor

A full-screen terminal editor for the correlation matrix of a stress scenario. It mirrors each entry,
checks the eigenvalues after every edit, and shows the selected cell's permitted range and its effect
on a portfolio's risk. It lists the groups of assumptions that can't all be true, previews a repair
that leaves your locked cells alone, and exports only a matrix that's valid.

```
 INVALID  Smallest eigenvalue -0.308164.  It can't be exported.
          US eq    EU eq    EM eq   Credit    Bonds     Gold      Oil
US eq    1.0000   0.8000!  0.7000   0.6500  *0.7000!  0.0500   0.3000
EU eq    0.8000!  1.0000   0.7200   0.6000  -0.2800!  0.0800   0.2800
EM eq    0.7000   0.7200   1.0000   0.5800  -0.2200   0.2000   0.3800
Credit   0.6500   0.6000   0.5800   1.0000  -0.0500   0.1000   0.3500
Bonds   *0.7000! -0.2800! -0.2200  -0.0500   1.0000   0.3000  -0.2000
Gold     0.0500   0.0800   0.2000   0.1000   0.3000   1.0000   0.1500
Oil      0.3000   0.2800   0.3800   0.3500  -0.2000   0.1500   1.0000
╭ Can't all be true: 1 group ──────────────────────────────────────────────────╮
│ ▶ 1. US eq × EU eq 0.8000, US eq × Bonds 0.7000, EU eq × Bonds -0.2800       │
╰──────────────────────────────────────────────────────────────────────────────╯
╭ Bonds × US eq = 0.7000 ──────────────────────────────────────────────────────╮
│ -1 ···········━━━━━━━━━━━━━━━━━━━━━━━━━━━━━━━━━···············✗·········· +1 │
│ Permitted: -0.6914 to 0.2505. It's 0.4495 too high.                          │
│ Portfolio volatility: 9.95%, which can't be trusted while it's invalid.      │
│ Across this cell's range: 8.66% at -0.6914, and 9.55% at 0.2505.             │
╰──────────────────────────────────────────────────────────────────────────────╯
```

## Running it

    stet build
    tmp/main examples/markets.csv --portfolio examples/portfolio.csv --out stress.csv

To get the screen above, press Down three times, type `0.7` and Enter, and lock it with Space. Then
`r` previews a repair, Enter accepts it, and `e` exports it.

    tmp/main                          # opens a sample, and exports to scenario.csv
    tmp/main --assets Tin,Zinc,Lead   # starts with these assets uncorrelated

A matrix is a CSV file with the assets' names along the top and down the side, and one triangle is
enough. Values are rounded to four places as they're read or typed, so what you see is what's checked
and saved. Without `--portfolio`, the assets have equal weights and a volatility of 20% each.

| Key | What it does |
|-|-|
| arrows, `h` `j` `k` `l` | move |
| a digit, `-`, `.` or Enter | type a value |
| `[` `]`, `{` `}` | lower or raise it by 0.01, or by 0.0001 |
| `<` `>` | set it to an end of its range |
| Space | lock or unlock it (`*`) |
| `c`, Tab | go to the next conflict (`!`), or the next cell of this one |
| `r` | preview a repair (`~`). Then Enter accepts, Esc cancels, and `w` spreads it over more cells |
| `u`, `U` | undo, redo |
| `e`, `?`, `q` | export, list the keys, quit |

With 200 assets an edit takes about a tenth of a second, and a repair up to two seconds. With 500 an
edit takes up to two seconds, and a repair from a few seconds to about half a minute. Esc stops it.

## What's proved
A matrix is *possible* if no portfolio has a negative variance under it (src/variance.stet).

- The matrix is exactly symmetric, with ones on the diagonal.
- It's judged valid exactly when it's possible, with no tolerance either way. Floats find the
  eigenvalues, and whole numbers check what they say.
- Every file that's written reads back, by the editor's own reader, as a possible matrix. A possible
  matrix is never refused as invalid.

The proofs don't rule out a panic, which would undo that key and say so.

## What's checked on every call
The code tests these answers before it gives them, and it's proved that none can skip its test.

- A repair that the search returns is possible, and has every locked cell unchanged.
- The correlations in each group that's listed really are impossible together.

## What's only tested
- The ranges, that a group has no asset to spare, and the warning that a matrix is singular. They're
  compared with exact determinants on thousands of small matrices.
- That a repair is found when the locks leave room, and is near your matrix. The search can miss one,
  and then says that it found none.
- The eigenvalue and the risk that are shown, reading and writing CSV, and the screen and keys. That
  includes passing your locks to the search, and applying the repair that you accept.

## The code
| In src/ | What it has |
|-|-|
| correlation, matrix, scenario, portfolio | The data |
| validity, certificate, twins, elimination | The exact verdict |
| range, conflicts, assessment | What's worked out about a matrix |
| repair, attempt, nearest | The search for a repair |
| floats, eigen, cholesky | Linear algebra in floats |
| csv_file, matrix_file, export | Files |
| app, history, keys | The editor's state, and what each key does |
| view, grid, verdict_line, help and the panels | The screen |
| variance, proofs/ | What "possible" means, and the algebra behind the proofs |
