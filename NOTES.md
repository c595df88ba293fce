# Notes

## Open questions
- **Does a singular matrix pass?** A correlation of exactly 1 is possible, and gives an eigenvalue of
  exactly 0. It passes, with a warning, since a backtest that takes a Cholesky factor may refuse it.
  One that's valid by less than about 1e-16 may be refused there too, and only says "just above 0".
  The alternative is a least eigenvalue for an export, such as 1e-8.
- **How many places are saved?** The spec doesn't say. It's four.
- **Is unfinished work saved?** No. The only file that's written is an export, so that no invalid
  matrix can reach a backtest. Locks last for one session.
- **Should every file have to end with a line break?** None has to, since some programs leave it off.
  So a portfolio, or a lower triangle with no diagonal, that's cut short in its last number opens
  with what's left of it: 35% becomes 3, which is 300%.
- **Should a repair keep the value that was just typed?** It only keeps locked cells, so typing a
  stress and pressing `r` takes part of the stress back. The alternative is for typing to lock a cell.
- **Is a poor repair better than none?** If locked cells are exactly singular, other than by a
  correlation of 1, the other rows have to fit exactly in four places. The search seldom finds that,
  and says so. Locking 0.9, 0.9 and 0.62 in the sample shows it, and easing one by 0.0001 helps. The
  alternative is to offer a repair that's far from the matrix, such as zeros in those rows.
- **Is a volatility of 16 a mistake?** Without a % sign it's read as 1600%, and isn't refused.
- **How many assets does it have to handle?** The spec doesn't say. At 500, README.md lists a repair
  that takes two minutes, and rare matrices on which a key does. At 200 both take seconds.

## What must always hold
1. My matrix is exactly symmetric, with ones on the diagonal.
2. No file that I export holds an impossible matrix, judged on the digits in that file.
3. A matrix that's possible is never called impossible.
4. A repair never changes a cell that I locked, or one outside the part that its preview names.
5. A repair that I'm offered is valid. If none is found, I'm told, and nothing changes.
6. Every value in the range that I'm shown makes the matrix valid, and no value outside it does.
7. The assumptions in a group that I'm shown really can't all be true. If my matrix is impossible,
   I'm shown at least one group.
8. A file that I export has the names and the matrix that are on my screen.
9. The matrix that I get by accepting a repair is the one that I previewed.
10. I'm asked before an export replaces anything but my own last export from this session.

## Other rules
- A tie in the fifth place is rounded away from zero.
- A file is refused, with exit code 2, if its two triangles differ after rounding, its diagonal isn't
  1, or its names are blank, repeated or in a different order down the side. An invalid matrix opens.
- A file with no names is refused. It's known by a 1 in its corner, or by a blank diagonal below a
  first line of correlations. Names may be numbers if the corner has a word.
- The diagonal may be left out. But if the first row has it and the last stops before it, the file is
  refused as cut short.
- An asset that the portfolio leaves out isn't held. Weights needn't add up to 1, and may be negative.
- A cell's range assumes that every other cell stays as it is. If no value mends the whole matrix, a
  cell in a conflict shows the range that would mend its own group.
- Listed groups share no cell, so one wrong cell is listed once. Mending one may uncover another.
- A locked cell refuses typing and nudges too. Undo covers locks as well as values.
- A repair mends the whole matrix. It tries the conflicts' own cells first, then their assets' rows,
  and then every unlocked cell, and changes them as little as it can by least squares.
- A repair isn't singular, unless cells that it has to keep leave no room, as a correlation of 1 does.
- Two editors can share an `--out`. Each asks before it replaces the other's export, unless the two
  are saved in the same instant. Neither is told that its own has been replaced.
- `q` asks first if there are changes that haven't been exported. Ctrl-C doesn't, and exits with 130.
