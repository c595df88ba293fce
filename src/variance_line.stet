// A portfolio's variance is a straight line in a cell's value, or in the amount of a block's
// change. Wherever one is below 0 the matrix is impossible, which is how both kinds of range are
// narrowed.
import big { Integer }
import ./certificate
import ./change { Change }
import ./cholesky
import ./correlation { Amount, Correlation }
import ./matrix { Cell, Matrix }
import ./range { Range, is_within }
import ./riskless
import ./variance { entry, is_possible_with, triangle }

// The variance is `now`, and grows by `slope` for each last place that the value or the amount
// does.
pub data Line { now: Integer, slope: Integer }

pub spec fn Line.at(self, steps: Int) -> Int { @now.value() + steps * @slope.value() }

// The part of `range` where the line isn't below 0. The line's `now` is at `current`.
pub fn narrowed(range: Range, current: Amount, line: Line) -> Range? {
  claim every amount: Amount {
    is_within(result, amount) == (is_within(range, amount) and line.at(amount - current) >= 0)
  }

  if line.slope.is_zero() {
    return if line.now.sign() < 0 { none } else { range }
  }

  division = line.now.div_rem_floor(line.slope.abs()) else panic("the slope isn't zero")

  // If it doesn't fit an Int, the line crosses 0 far outside any range.
  room = division.quotient.to_int() else return if line.now.sign() < 0 { none } else { range }
  low = if line.slope.sign() > 0 { max(i128(current) - room, range.low) } else { range.low }
  high = if line.slope.sign() < 0 { min(i128(current) + room, range.high) } else { range.high }
  if low <= high { Range { low: Int(low), high: Int(high) } } else { none }
}

// The portfolios whose lines are worth trying: the weakest by floats, and the weakest apart from
// those that are exactly riskless.
pub fn weakest_portfolios(matrix: Matrix) -> List<List<F64>> {
  var weakest: List<List<F64>> = [cholesky.weakest(matrix, [])]
  raised = riskless.hedged_assets(riskless.find(matrix))
  if not raised.is_empty() { weakest.push(cholesky.weakest(matrix, raised)) }
  weakest
}

// The variance of holding the assets in the proportions of `vector`, as this cell changes.
//
// This is `of_block` for one cell, and is kept apart for speed, since it runs at every move of the
// cursor. It needs no big numbers for the sum, and its slope is a single product.
pub fn of_cell(matrix: Matrix, cell: Cell, vector: [F64]) -> Line {
  require cell.row < matrix.size()
  claim every value: Correlation {
    if is_possible_with(matrix, cell, value) { result.at(value - matrix.at(cell)) >= 0 }
  }

  weights = certificate.whole_weights(vector)
  line = Line {
    now: Integer.from_i128(certificate.variance_of(matrix, weights)),
    slope: Integer.from_i128(2 * i128(weights[cell.row]) * weights[cell.column]),
  }

  prove every value: Correlation {
    variance.variance(variance.with_value(matrix, cell, value), weights, matrix.size())
      == line.at(value - matrix.at(cell))
  } by {
    variance.bump_changes_variance(
      variance.with_value(matrix, cell, value),
      triangle(matrix),
      cell.row,
      cell.column,
      value - matrix.at(cell),
      weights,
      matrix.size(),
    )
  }

  line
}

// The variance of holding `weights`, as the change's amount moves from `current`. `changed` is the
// matrix after the change by `current`.
pub fn of_block(
  matrix: Matrix,
  change: Change,
  current: Amount,
  changed: Matrix,
  weights: [Integer],
) -> Line {
  proved require change.gives(changed, matrix, current)
  claim every amount: Amount {
    if change.permits(matrix, amount) { result.at(amount - current) >= 0 }
  }

  size = changed.size()
  rows =
    List.filled_by(size, row => List.filled_by(row + 1, column => Int(changed.get(row, column))))
  direction = change.direction(size)
  line = Line { now: big_variance(rows, weights), slope: big_variance(direction, weights) }

  spec held = variance.Holdings { weights: values(weights) }
  prove every i in 0..size, j in 0..=i {
    entry(rows, i, j) == entry(change.rows(matrix, current), i, j)
  }

  prove every amount: Amount {
    variance.variance(change.rows(matrix, amount), held.weights, size) == line.at(amount - current)
  } by {
    change.moves_in_a_line(matrix, current, amount, direction)
    variance.moving_changes_variance(
      change.rows(matrix, amount),
      rows,
      amount - current,
      direction,
      held.weights,
      size,
    )
  }

  line
}

spec fn values(numbers: [Integer]) -> [Int] {
  claim every at in 0..numbers.size { variance.item(result, at) == numbers[at].value() }

  numbers.map(number => number.value())
}

// `rows` is a lower triangle with its diagonal. A block's weights may come from exact fractions and
// have any number of digits, so they don't fit the quicker `certificate.variance_of`.
fn big_variance(rows: [List<Int>], weights: [Integer]) -> Integer {
  require weights.size == rows.size
  claim result.value() == variance.variance(rows, values(weights), rows.size)

  var total = Integer.from_int(0)
  for row, weight in weights {
    invariant total.value() == variance.variance(rows, values(weights), row)

    var exposure = Integer.from_int(0)
    for column in 0..row {
      invariant exposure.value() == variance.dot(variance.row(rows, row), values(weights), column)

      value = rows[row][column]
      if value != 0 { exposure = exposure.add(weights[column].mul_int(value)) }
    }

    total = total.add(exposure.mul_int(2).add(weight.mul_int(rows[row][row])).mul(weight))
  }

  total
}
