# Notes

## What must always hold
1. My matrix is exactly symmetric, with ones on the diagonal.
2. No file that I export holds an impossible matrix, judged on the digits in that file.
3. A matrix that's possible is never called impossible.
4. A repair never changes a cell that I locked, or one outside the part that its preview names.
5. A repair that I'm offered is valid. If none is found, I'm told, and nothing changes.
6. Every value in the range that I'm shown makes the matrix valid, and no value outside it does.
7. The assumptions in a group that I'm shown really can't all be true. If my matrix is impossible,
   I'm shown at least one group.
8. A file that I export has the names on my screen, and each number in it is the one on my screen,
   rounded to the places that I asked for.
9. The matrix that I get by accepting a repair is the one that I previewed.
10. I'm asked before an export replaces anything but my own last export from this session.
11. Every value or shift in a block's range makes the matrix valid, and none outside it does, so a
    range is empty only if none would.
12. Editing a block never changes a locked cell, or a cell outside the block.
13. Exporting changes no value and no lock in the editor.
14. If the editor can tell that it lost some of my keys, it says so, and what I typed after them changes
    nothing until I press Esc.
15. If I accept a repair of a matrix that was refused only for rounding, `e` doesn't refuse the result
    for rounding.

## Other rules
- A singular matrix passes, with a warning, since a backtest that takes a Cholesky factor may refuse
  it. One that's valid by less than about 1e-16 may be refused there too, and only says "just above 0".
  If an export with fewer places is singular as it's saved, its message gives the warning.
- The editor keeps four places. An export has four by default, or 1, 2 or 3 with `--places`, and then
  its message says how many. Any other `--places` is refused, with exit code 2.
- Drafts aren't saved: the only file that's written is an export, and locks and sets last for one session.
- A tie is rounded away from zero, and a number that rounds to zero has no minus sign. An export is
  rounded from the four places on the screen, so 0.12496 is shown as 0.1250, and saved in two as 0.13.
- An export with fewer places counts like any other: `q` doesn't ask after it, and the next `e` replaces it.
- A file is refused, with exit code 2, if its two triangles differ after rounding, its diagonal isn't
  1, or its names are blank, repeated or in a different order down the side. An invalid matrix opens.
- A file with no names is refused. It's known by a 1 in its corner, or by a blank diagonal below a
  first line of correlations. Names may be numbers if the corner has a word.
- The diagonal may be left out. But if the first row has it and the last stops before it, the file is
  refused as cut short.
- No file has to end with a line break. So a portfolio, a sectors file or a lower triangle with no
  diagonal that's cut short in its last cell opens with what's left of it: 35% becomes 3, which is 300%.
- An asset that the portfolio leaves out isn't held. Weights needn't add up to 1, and may be negative.
- A volatility with no % sign is a fraction, so 16 is read as 1600%, and isn't refused.
- A cell's range assumes that every other cell stays as it is. If no value mends the whole matrix, a
  cell in a conflict shows the range that would mend its own group.
- Listed groups share no cell, so one wrong cell is listed once. Mending one may uncover another.
- A locked cell refuses typing and nudges too. Undo covers locks as well as values.
- Typing doesn't lock a cell, so a repair may take back part of a stress that was just typed.
- A repair mends the whole matrix. It tries the conflicts' own cells first, then their assets' rows,
  and then every unlocked cell, and changes them as little as it can by least squares. It moves on
  from a narrow part that's proving slow, though that part might have been enough.
- A repair isn't singular, unless cells that it has to keep leave no room, as a correlation of 1 does.
- A repair for rounding may change any unlocked cell, so `w` has nothing to add. Each cell moves just far
  enough to be saved differently, or stays, unless the screen's matrix would then be invalid. Its file
  isn't singular if there's room, so it may ease an unlocked cell that would be saved as 1. There's no limit
  on how far it goes, since its preview shows the largest changes first.
- If locked cells are exactly singular, other than by a correlation of 1, the search seldom finds a
  repair, and says so. Locking 0.9, 0.9 and 0.62 in the sample shows it, and easing one by 0.0001 helps.
- There's no limit on the number of assets. README.md says how slow 200 and 500 can be.
- Two editors can share an `--out`. Each asks before it replaces the other's export, unless the two
  are saved in the same instant. Neither is told that its own has been replaced.
- `q` asks first if there are changes that haven't been exported. Ctrl-C doesn't, and exits with 130.
- Any dash or minus sign begins a value, but Enter refuses all except `-`. That goes for `±` too. Other
  keys that mean nothing are ignored in silence.
- Any input that's no key counts as lost keys: Esc and `[` by themselves, Esc with `O` or `]` and what
  they swallow, or bytes that aren't UTF-8. Pastes and Ctrl-Z are then ignored too. A search goes on, and
  a prompt, a question or a preview is still there after the Esc.
- A sectors file is refused, with exit code 2, for a wrong heading or row, a blank sector, or an asset
  that's unknown or listed twice. Its heading may be in any case, but `Equity` and `equity` are two sectors.
- Choosing sets isn't an edit: undo doesn't bring them back, and `q` doesn't ask about them. They can't
  be changed during a repair or its preview. A second set with no first makes no block.
- A block's ranges take locked cells and all other cells as they stand, whether or not the matrix is
  valid. A block that's all locked has no ranges, and refuses every edit.
- A shift is from -2 to 2, and is rounded as a value is. If it would take unlocked cells past 1 or -1,
  nothing changes, its prompt closes, and the cell that would go furthest is named. That holds for `s`
  on one cell too, but with no block `[` `]` `{` `}` stop at 1 and -1.
- An edit of a block, or Space on one, is one step of undo. An edit that changes no value isn't a step.
- With 200 assets and a block among 50 of them, a key takes about a second at most on an ordinary market.
  It may be slow on the rare matrices that need exact fractions, and README.md gives that limit.
