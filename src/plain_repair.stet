// The repair of a matrix that's invalid on the screen. It's done as soon as the solver's estimate
// is valid in the screen's four places, and `--places` makes no difference to it.
import ./attempt { Attempt, Outcome }
import ./validity

// The margin rises by this many times what the eigenvalue fell short. Rounding will fall
// differently next time, so making up just the shortfall might take many rises.
const shortfall_factor = 1.5

// It rises by half a last place besides, so that it moves even if the eigenvalue was exactly 0.
const min_rise = 0.000_05

pub fn step(edit attempt: Attempt) -> Outcome {
  estimate = attempt.advance() else return :working
  check = validity.verdict_with_eigenvalue(estimate.matrix)
  if attempt.accepts(check.verdict) { return :proposed(attempt.with_twins(estimate)) }
  if attempt.needs_more_steps(estimate, check.smallest) { return attempt.crawl_on() }

  rise = min_rise - shortfall_factor * check.smallest.value
  attempt.raise_floor(estimate, attempt.margin() + rise)
}
