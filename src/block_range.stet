// The amounts by which a change of several cells makes the matrix valid.
//
// Each portfolio's variance is a straight line in the amount. So the valid amounts have no gaps,
// and a portfolio whose variance is negative at one amount rules out all those on one side of it.
// Each end is found by halving, first with portfolios that floats propose, and then exactly. Floats
// nearly always leave it in the right place, so that one exact verdict confirms it.
import big { Integer }
import ./certificate
import ./change { Change }
import ./correlation { Amount, one }
import ./elimination
import ./matrix { Matrix }
import ./cell_range
import ./range { End, Range, between, is_within }
import ./validity
import ./variance { entry }

// Whether the amounts in `range` are just those that the change permits.
pub spec fn is_exact(range: Range?, matrix: Matrix, change: Change) -> Bool {
  every amount: Amount { is_within(range, amount) == change.permits(matrix, amount) }
}

// Whether `after` is a part of `before` that still has each of its permitted amounts.
spec fn is_narrowing(after: Range?, before: Range, matrix: Matrix, change: Change) -> Bool {
  (after is not some(ends) or before.low <= ends.low and ends.high <= before.high)
    and every amount: Amount {
      if is_within(before, amount) and change.permits(matrix, amount) { is_within(after, amount) }
    }
}

type Rigor = by_floats | exact

// Returns none if no amount makes the matrix valid.
pub fn permitted(matrix: Matrix, change: Change) -> Range? {
  claim is_exact(result, matrix, change)

  var bounds = try limits(matrix, change)
  bounds = try trimmed(matrix, change, bounds, :low, :by_floats)
  bounds = try trimmed(matrix, change, bounds, :high, :by_floats)
  bounds = try trimmed(matrix, change, bounds, :low, :exact)
  bounds = try trimmed(matrix, change, bounds, :high, :exact)

  // The amounts between two valid ones are valid too.
  prove every amount: Amount {
    if bounds.low <= amount <= bounds.high { change.permits(matrix, amount) }
  } by {
    change.permits_between(matrix, bounds.low, amount, bounds.high)
  }

  bounds
}

// The amounts that keep every cell from -1 to 1.
fn limits(matrix: Matrix, change: Change) -> Range? {
  claim every amount: Amount {
    if change.fits(matrix, amount) { is_within(result, amount) }
  }

  var low = -2 * one, high = 2 * one
  for cell in change.cells {
    base = change.base(matrix, cell)
    (low, high) = (max(low, -one - base), min(high, one - base))
  }

  between(low, high)
}

// Moves one end in, until it passes the test.
fn trimmed(matrix: Matrix, change: Change, start: Range, end: End, rigor: Rigor) -> Range? {
  claim is_narrowing(result, start, matrix, change)
  claim if rigor is :exact and result is some(ends) { change.permits(matrix, ends.at(end)) }

  var bounds = start, amount = start.at(end), inner = start.opposite(end)
  loop {
    invariant is_narrowing(bounds, start, matrix, change)

    bounds = try tested(matrix, change, bounds, amount, rigor)
    if amount == bounds.at(end) { return bounds }

    if bounds.has(amount) { inner = amount }
    if not bounds.has(inner) { inner = bounds.opposite(end) }
    amount = bounds.at(end) + (inner - bounds.at(end)) / 2
  }
}

// If this amount is found to be invalid, it's cut off, with all those on one side of it.
fn tested(matrix: Matrix, change: Change, start: Range, amount: Amount, rigor: Rigor) -> Range? {
  claim is_narrowing(result, start, matrix, change)
  claim if rigor is :exact and is_within(result, amount) { change.permits(matrix, amount) }

  changed = change.applied(matrix, amount)
  if rigor is :exact {
    if validity.is_valid(changed) { return start }

    weights = elimination.negative_portfolio(changed)
    bounds = try narrowed(start, amount, variance_line(matrix, change, amount, changed, weights))
    if bounds.has(amount) { panic("that portfolio's variance is negative") }
    return bounds
  }

  var bounds = start
  for portfolio in cell_range.weakest_portfolios(changed) {
    invariant is_narrowing(bounds, start, matrix, change)

    weights = certificate.whole_weights(portfolio).map(weight => Integer.from_int(weight))
    bounds = try narrowed(bounds, amount, variance_line(matrix, change, amount, changed, weights))
  }

  bounds
}

// A portfolio's variance is `now`, and grows by `slope` for each last place that the amount does.
data Line { now: Integer, slope: Integer }

spec fn Line.at(self, steps: Int) -> Int { @now.value() + steps * @slope.value() }

// `changed` is the matrix after the change by `current`.
fn variance_line(
  matrix: Matrix,
  change: Change,
  current: Amount,
  changed: Matrix,
  weights: [Integer],
) -> Line {
  proved require change.gives(changed, matrix, current)
  claim every amount: Amount {
    if change.permits(matrix, amount) { result.at(amount - current) >= 0 }
  }

  size = changed.size()
  rows =
    List.filled_by(size, row => List.filled_by(row + 1, column => Int(changed.get(row, column))))
  direction = change.direction(size)
  line = Line { now: variance_of(rows, weights), slope: variance_of(direction, weights) }

  spec held = variance.Holdings { weights: values(weights) }
  prove every i in 0..size, j in 0..=i {
    entry(rows, i, j) == entry(change.rows(matrix, current), i, j)
  }

  prove every amount: Amount {
    variance.variance(change.rows(matrix, amount), held.weights, size) == line.at(amount - current)
  } by {
    change.moves_in_a_line(matrix, current, amount, direction)
    variance.moving_changes_variance(
      change.rows(matrix, amount),
      rows,
      amount - current,
      direction,
      held.weights,
      size,
    )
  }

  line
}

spec fn values(numbers: [Integer]) -> [Int] {
  claim every at in 0..numbers.size { variance.item(result, at) == numbers[at].value() }

  numbers.map(number => number.value())
}

// `rows` is a lower triangle with its diagonal.
fn variance_of(rows: [List<Int>], weights: [Integer]) -> Integer {
  require weights.size == rows.size
  claim result.value() == variance.variance(rows, values(weights), rows.size)

  var total = Integer.from_int(0)
  for row, weight in weights {
    invariant total.value() == variance.variance(rows, values(weights), row)

    var exposure = Integer.from_int(0)
    for column in 0..row {
      invariant exposure.value() == variance.dot(variance.row(rows, row), values(weights), column)

      value = rows[row][column]
      if value != 0 { exposure = exposure.add(weights[column].mul_int(value)) }
    }

    total = total.add(exposure.mul_int(2).add(weight.mul_int(rows[row][row])).mul(weight))
  }

  total
}

// The part of `range` where the line isn't below 0. The line's `now` is at `current`.
fn narrowed(range: Range, current: Amount, line: Line) -> Range? {
  claim every amount: Amount {
    is_within(result, amount) == (is_within(range, amount) and line.at(amount - current) >= 0)
  }

  if line.slope.is_zero() {
    return if line.now.sign() < 0 { none } else { range }
  }

  division = line.now.div_rem_floor(line.slope.abs()) else panic("the slope isn't zero")

  // If it doesn't fit an Int, the line crosses 0 far outside any range.
  room = division.quotient.to_int() else return if line.now.sign() < 0 { none } else { range }
  low = if line.slope.sign() > 0 { max(i128(current) - room, range.low) } else { range.low }
  high = if line.slope.sign() < 0 { min(i128(current) + room, range.high) } else { range.high }
  if low <= high { Range { low: Int(low), high: Int(high) } } else { none }
}
