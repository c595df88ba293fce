// The amounts by which a change of several cells makes the matrix valid.
//
// Each portfolio's variance is a straight line in the amount. So the valid amounts have no gaps,
// and a portfolio whose variance is negative at one amount rules out all those on one side of it.
// Each end is found by halving, first with portfolios that floats propose, and then exactly. Floats
// nearly always leave it in the right place, so that one exact verdict confirms it.
import big { Integer }
import ./certificate
import ./change { Change }
import ./correlation { Amount, one }
import ./elimination
import ./matrix { Matrix }
import ./range { End, Range, between, is_within }
import ./validity
import ./variance_line { narrowed }

// Whether the amounts in `range` are just those that the change permits.
pub spec fn is_exact(range: Range?, matrix: Matrix, change: Change) -> Bool {
  every amount: Amount { is_within(range, amount) == change.permits(matrix, amount) }
}

// Whether `after` is a part of `before` that still has each of its permitted amounts.
spec fn is_narrowing(after: Range?, before: Range, matrix: Matrix, change: Change) -> Bool {
  (after is not some(ends) or before.low <= ends.low and ends.high <= before.high)
    and every amount: Amount {
      if is_within(before, amount) and change.permits(matrix, amount) { is_within(after, amount) }
    }
}

type Rigor = by_floats | exact

// Returns none if no amount makes the matrix valid.
pub fn permitted(matrix: Matrix, change: Change) -> Range? {
  claim is_exact(result, matrix, change)

  var bounds = try limits(matrix, change)
  bounds = try trimmed(matrix, change, bounds, :low, :by_floats)
  bounds = try trimmed(matrix, change, bounds, :high, :by_floats)
  bounds = try trimmed(matrix, change, bounds, :low, :exact)
  bounds = try trimmed(matrix, change, bounds, :high, :exact)

  // The amounts between two valid ones are valid too.
  prove every amount: Amount {
    if bounds.low <= amount <= bounds.high { change.permits(matrix, amount) }
  } by {
    change.permits_between(matrix, bounds.low, amount, bounds.high)
  }

  bounds
}

// The amounts that keep every cell from -1 to 1.
fn limits(matrix: Matrix, change: Change) -> Range? {
  claim every amount: Amount {
    if change.fits(matrix, amount) { is_within(result, amount) }
  }

  var low = -2 * one, high = 2 * one
  for cell in change.cells {
    base = change.base(matrix, cell)
    (low, high) = (max(low, -one - base), min(high, one - base))
  }

  between(low, high)
}

// Moves one end in, until it passes the test.
fn trimmed(matrix: Matrix, change: Change, start: Range, end: End, rigor: Rigor) -> Range? {
  claim is_narrowing(result, start, matrix, change)
  claim if rigor is :exact and result is some(ends) { change.permits(matrix, ends.at(end)) }

  var bounds = start, amount = start.at(end), inner = start.opposite(end)
  loop {
    invariant is_narrowing(bounds, start, matrix, change)

    bounds = try tested(matrix, change, bounds, amount, rigor)
    if amount == bounds.at(end) { return bounds }

    if bounds.has(amount) { inner = amount }
    if not bounds.has(inner) { inner = bounds.opposite(end) }
    amount = bounds.at(end) + (inner - bounds.at(end)) / 2
  }
}

// If this amount is found to be invalid, it's cut off, with all those on one side of it.
fn tested(matrix: Matrix, change: Change, start: Range, amount: Amount, rigor: Rigor) -> Range? {
  claim is_narrowing(result, start, matrix, change)
  claim if rigor is :exact and is_within(result, amount) { change.permits(matrix, amount) }

  changed = change.applied(matrix, amount)
  if rigor is :exact {
    if validity.is_valid(changed) { return start }

    weights = elimination.negative_portfolio(changed)
    line = variance_line.of_block(matrix, change, amount, changed, weights)
    bounds = try narrowed(start, amount, line)
    if bounds.has(amount) { panic("that portfolio's variance is negative") }
    return bounds
  }

  var bounds = start
  for portfolio in variance_line.weakest_portfolios(changed) {
    invariant is_narrowing(bounds, start, matrix, change)

    weights = certificate.whole_weights(portfolio).map(weight => Integer.from_int(weight))
    line = variance_line.of_block(matrix, change, amount, changed, weights)
    bounds = try narrowed(bounds, amount, line)
  }

  bounds
}
