# Notes

## What must always hold
1. My matrix is exactly symmetric, with ones on the diagonal.
2. A matrix that's possible is never called impossible.
3. Every value or shift in the range that I'm shown, for a cell or a block, makes the matrix valid, and
   none outside it does. So a range is empty only if none would.
4. The assumptions in a group that I'm shown really can't all be true. If my matrix is impossible,
   I'm shown at least one group.
5. No edit or repair changes a cell that I locked. An edit of a block changes no cell outside the block,
   and a repair none outside the part that its preview names.
6. A repair that I'm offered is valid, and accepting it gives me the matrix that I previewed. If mine was
   refused only for rounding, `e` doesn't refuse the result for rounding. If no repair is found, I'm told,
   and nothing changes.
7. A file that I export has the names on my screen, and each number in it is the one on my screen, rounded
   to the places that I asked for. It never holds an impossible matrix, judged on the digits in that file.
8. Exporting changes no value and no lock in the editor, and I'm asked before it replaces anything but my
   own last export from this session.
9. If the editor can tell that it lost some of my keys, it says so, and what I typed after them changes
   nothing until I press Esc.

## Other rules
These are the ones that neither SPEC.md nor README.md gives.

### Opening files
- A matrix with no names is refused. It's known by a 1 in its corner, or by a blank diagonal below a
  first line of correlations. Names may be numbers if the corner has a word.
- If a matrix's first row has the diagonal and its last stops before it, the file is refused as cut short.
- The heading of a portfolio or a sectors file may be in any case, but `Equity` and `equity` are two
  sectors. Only a portfolio's heading may have its commas inside quotes.

### Verdicts and ranges
- A singular matrix passes, with a warning, since a backtest that takes a Cholesky factor may refuse
  it. One that's valid by less than about 1e-16 may be refused there too, and only says "just above 0".
- A range takes locked cells and all other cells as they stand, whether or not the matrix is valid. If no
  value mends the whole matrix, a cell in a conflict shows the range that would mend its own group.
- Listed groups share no cell, so one wrong cell is listed once. Mending one may uncover another.

### Editing
- A value or a shift that's typed or read is rounded as an export is, with a tie away from zero. A number
  that rounds to zero has no minus sign.
- Any dash or minus sign begins a value, but Enter refuses all except `-`. That goes for `±` too. Other
  keys that mean nothing are ignored in silence.
- If a shift would take unlocked cells past 1 or -1, nothing changes, its prompt closes, and the cell that
  would go furthest is named. But with no block, `[` `]` `{` `}` stop at 1 and -1.
- A locked cell refuses every edit. So does a block that's all locked, and it has no ranges.
- An edit or a Space is one step of undo, for a cell or a whole block. An edit that changes no value isn't.
- Choosing sets isn't an edit: undo doesn't bring them back, and `q` doesn't ask about them. They can't
  be changed during a repair or its preview. A second set with no first makes no block.
- Any input that's no key counts as lost keys: Esc and `[` by themselves, Esc with `O` or `]` and what
  they swallow, or bytes that aren't UTF-8. Pastes and Ctrl-Z are then ignored too. A search goes on, and
  a prompt, a question or a preview is still there after the Esc.

### Repairs
- Typing doesn't lock a cell, so a repair may take back part of a stress that was just typed.
- A repair mends the whole matrix. It tries the conflicts' own cells first, then their assets' rows,
  and then every unlocked cell, and changes them as little as it can by least squares. It moves on
  from a narrow part that's proving slow, though that part might have been enough.
- A repair isn't singular, unless cells that it has to keep leave no room, as a correlation of 1 does.
  Nor is the file of a repair for rounding, so that may ease an unlocked cell that would be saved as 1.
- A repair for rounding may change any unlocked cell, so `w` has nothing to add. Each cell moves just far
  enough to be saved differently, or stays, unless the screen's matrix would then be invalid.

### Exporting and quitting
- With fewer than four places, an export's message says how many. A `--places` that isn't 1, 2, 3 or 4 is
  refused, with exit code 2.
- Two editors can share an `--out`. Each asks before it replaces the other's export, unless the two
  are saved in the same instant. Neither is told that its own has been replaced.
- Drafts aren't saved: the only file that's written is an export, and locks and sets last for one session.
- `q` asks first if there are changes that haven't been exported. Ctrl-C doesn't, and exits with 130.
