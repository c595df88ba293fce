// The repair of a matrix that's valid on the screen, but not once it's rounded to the export's
// places. The solver's estimate has to be valid when it's rounded to those. Each cell is then moved
// only as far as it takes to be saved that way, and the result has to be valid on the screen too.
import ./attempt { Attempt, Outcome }
import ./correlation { Correlation, Places }
import ./matrix { Cell, Matrix }
import ./validity

// Rounding to fewer places takes far more from an eigenvalue, and the user would notice too much
// margin. So a rise makes up only this share of the shortfall, and the estimate is tried again.
const shortfall_share = 0.5

// The margin grows by this share of itself too, so that small shortfalls don't take endless rises.
const growth_share = 0.1

// No rise takes more than this share of the way to 1, which is all the margin that even
// uncorrelated assets have.
const max_share = 0.5

// This share of the file's last place is always added, so that the margin does pass 1 in the end,
// and the attempt fails.
const min_rise_share = 0.05

pub fn step(edit attempt: Attempt, original: Matrix, locks: Set<Cell>, places: Places) -> Outcome {
  estimate = attempt.advance() else return :working
  saved = validity.verdict_with_eigenvalue(estimate.matrix.rounded(places))
  if not attempt.accepts(saved.verdict) {
    if attempt.needs_more_steps(estimate, saved.smallest) { return attempt.crawl_on() }
    return attempt.raise_floor(estimate, raised(attempt.margin(), saved.smallest.value, places))
  }

  eased = with_least_change(attempt.with_twins(estimate), original, locks, places)
  shown = validity.verdict_with_eigenvalue(eased)
  if shown.verdict.is_valid { return :proposed(eased) }
  attempt.raise_floor(estimate, raised(attempt.margin(), shown.smallest.value, places))
}

// `smallest` is the eigenvalue that was too low.
fn raised(margin: F64, smallest: F64, places: Places) -> F64 {
  share = min(growth_share * margin - shortfall_share * smallest, max_share)
  margin + share * (1.0 - margin) + min_rise_share / F64(10.pow(places))
}

// The matrix that's nearest to the original and has the same file as the proposal, if that's valid.
// Otherwise it's the proposal, with the locked cells put back that were moved to make twins.
fn with_least_change(
  take proposal: Matrix,
  original: Matrix,
  locks: Set<Cell>,
  places: Places,
) -> Matrix {
  least = Matrix.filled_by(proposal.size(), (row, column) => {
    saved = correlation.rounded(proposal.get(row, column), places)
    nearest_saved_as(saved, original.get(row, column), places)
  })

  if validity.is_valid(least) { return least }
  for cell in locks { proposal.set(cell, original.at(cell)) }
  proposal
}

// The correlation that's nearest to `value`, of those that round to `saved`.
fn nearest_saved_as(saved: Correlation, value: Correlation, places: Places) -> Correlation {
  half = correlation.last_place(places) / 2
  edge = value.clamp(saved - half, saved + half)
  if correlation.rounded(edge, places) == saved { edge } else { edge + (saved - edge).sign() }
}
