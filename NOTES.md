# Notes

## Open questions
- **Does a singular matrix pass?** A correlation of exactly 1 is possible, and gives an eigenvalue of
  exactly 0. It passes, with a warning, since a backtest that takes a Cholesky factor may refuse it.
- **How many places are saved?** The spec doesn't say. It's four.
- **Is unfinished work saved?** No. The only file that's written is an export, so that no invalid
  matrix can reach a backtest. Locks last for one session.

## What must always hold
1. My matrix is exactly symmetric, with ones on the diagonal.
2. No file that I export holds an impossible matrix, judged on the digits in that file.
3. A matrix that's possible is never called impossible.
4. A repair never changes a cell that I locked.
5. A repair that I'm offered is valid. If none is found, I'm told, and nothing changes.
6. Every value in the range that I'm shown makes the matrix valid, and no value outside it does.
7. The assumptions in a group that I'm shown really can't all be true.
