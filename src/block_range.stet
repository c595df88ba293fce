// The amounts by which a change of several cells makes the matrix valid.
//
// Each portfolio's variance is a straight line in the amount. So the valid amounts have no gaps,
// and a portfolio whose variance is negative at one amount rules out all those on one side of it.
// Each end is found by halving, first with portfolios that floats propose, and then exactly. Floats
// nearly always leave it in the right place, so that one exact verdict confirms it.
import big { Integer }
import ./certificate
import ./change { Change }
import ./correlation { Amount, one }
import ./elimination
import ./matrix { Cell, Matrix }
import ./range { End }
import ./validity

pub data Span { low: Amount, high: Amount } where low <= high

pub fn Span.has(self, amount: Amount) -> Bool { @low <= amount <= @high }

pub fn Span.at(self, end: End) -> Amount {
  if end is :low { @low } else { @high }
}

fn Span.opposite(self, end: End) -> Amount {
  if end is :low { @high } else { @low }
}

type Rigor = by_floats | exact

// Returns none if no amount makes the matrix valid.
pub fn permitted(matrix: Matrix, change: Change) -> Span? {
  var bounds = try limits(matrix, change)
  bounds = try trimmed(matrix, change, bounds, :low, :by_floats)
  bounds = try trimmed(matrix, change, bounds, :high, :by_floats)
  bounds = try trimmed(matrix, change, bounds, :low, :exact)
  trimmed(matrix, change, bounds, :high, :exact)
}

// The amounts that keep every cell from -1 to 1.
fn limits(matrix: Matrix, change: Change) -> Span? {
  var low = -2 * one, high = 2 * one
  for cell in change.cells {
    base = change.base(matrix, cell)
    (low, high) = (max(low, -one - base), min(high, one - base))
  }

  if low <= high { Span { low, high } } else { none }
}

// Moves one end in, until it passes the test.
fn trimmed(matrix: Matrix, change: Change, start: Span, end: End, rigor: Rigor) -> Span? {
  var bounds = start, amount = start.at(end), inner = start.opposite(end)
  loop {
    bounds = try tested(matrix, change, bounds, amount, rigor)
    if amount == bounds.at(end) { return bounds }

    if bounds.has(amount) { inner = amount }
    if not bounds.has(inner) { inner = bounds.opposite(end) }
    amount = bounds.at(end) + (inner - bounds.at(end)) / 2
  }
}

// If this amount is found to be invalid, it's cut off, with all those on one side of it.
fn tested(matrix: Matrix, change: Change, start: Span, amount: Amount, rigor: Rigor) -> Span? {
  changed = change.applied(matrix, amount)
  if rigor is :exact {
    if validity.is_valid(changed) { return start }

    weights = elimination.negative_portfolio(changed)
    bounds = try narrowed(start, amount, variance_line(changed, change, weights))
    if bounds.has(amount) { panic("that portfolio's variance is negative") }
    return bounds
  }

  var bounds = start
  for portfolio in range.weakest_portfolios(changed) {
    weights = certificate.whole_weights(portfolio).map(weight => Integer.from_int(weight))
    bounds = try narrowed(bounds, amount, variance_line(changed, change, weights))
  }

  bounds
}

// A portfolio's variance is `now`, and grows by `slope` for each last place that the amount does.
data Line { now: Integer, slope: Integer }

fn variance_line(changed: Matrix, change: Change, weights: [Integer]) -> Line {
  size = changed.size()
  rows =
    List.filled_by(size, row => List.filled_by(row + 1, column => Int(changed.get(row, column))))
  direction = List.filled_by(size, row => List.filled_by(row + 1, column => {
    if column < row and change.cells.has(Cell { row, column }) { 1 } else { 0 }
  }))

  Line { now: variance_of(rows, weights), slope: variance_of(direction, weights) }
}

// `rows` is a lower triangle with its diagonal.
fn variance_of(rows: [List<Int>], weights: [Integer]) -> Integer {
  require weights.size == rows.size

  var total = Integer.from_int(0)
  for row, weight in weights {
    var exposure = Integer.from_int(0)
    for column in 0..row {
      entry = rows[row][column]
      if entry != 0 { exposure = exposure.add(weights[column].mul_int(entry)) }
    }

    total = total.add(exposure.mul_int(2).add(weight.mul_int(rows[row][row])).mul(weight))
  }

  total
}

// The part of `span` where the line isn't below 0. The line's `now` is at `current`.
fn narrowed(span: Span, current: Amount, line: Line) -> Span? {
  if line.slope.is_zero() {
    return if line.now.sign() < 0 { none } else { span }
  }

  division = line.now.div_rem_floor(line.slope.abs()) else panic("the slope isn't zero")

  // If it doesn't fit an Int, the line crosses 0 far outside any span.
  room = division.quotient.to_int() else return if line.now.sign() < 0 { none } else { span }
  low = if line.slope.sign() > 0 { max(i128(current) - room, span.low) } else { span.low }
  high = if line.slope.sign() < 0 { min(i128(current) + room, span.high) } else { span.high }
  if low <= high { Span { low: Int(low), high: Int(high) } } else { none }
}
