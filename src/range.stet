// The values that a cell can take while the others stay as they are.
//
// The other assets explain part of each of the cell's two. Those parts fix the middle of the range,
// and the variances that are left fix its width.
import big { Integer, Nat }
import ./cholesky
import ./correlation { Correlation, one }
import ./elimination { Remainder }
import ./floats { dot }
import ./matrix { Cell, Matrix }
import ./validity
import ./variance { is_possible_with, triangle }

pub data Range { low: Correlation, high: Correlation } where low <= high

pub fn Range.has(self, value: Correlation) -> Bool { @low <= value <= @high }

// Whether the values in `range` are just those of this cell that make the matrix possible.
pub spec fn is_exact(range: Range?, matrix: Matrix, cell: Cell) -> Bool {
  every value: Correlation {
    is_within(range, value) == is_possible_with(matrix, cell, value)
  }
}

spec fn is_within(range: Range?, value: Int) -> Bool {
  range is some(ends) and ends.low <= value <= ends.high
}

// Returns none if no value of this cell makes the matrix valid.
pub fn permitted(matrix: Matrix, cell: Cell) -> Range? {
  slack = cholesky.slack(matrix.size())
  outer = try estimate(matrix, cell, slack)
  inner = estimate(matrix, cell, -slack)

  // Nothing outside `outer` is valid, and the values between two valid ones are valid too.
  are_ends_valid = [outer.low, outer.high].all(end => {
    inner?.has(end) == true or validity.is_valid(matrix.with_value(cell, end))
  })

  if are_ends_valid { outer } else { exact(matrix, cell) }
}

// The range that the cell would have if these were the only assets.
pub fn permitted_among(matrix: Matrix, cell: Cell, assets: [Size]) -> Range? {
  permitted(matrix.block(cell_first(cell, assets)), Cell { row: 1, column: 0 })
}

fn cell_first(cell: Cell, assets: [Size]) -> List<Size> {
  pair: List<Size> = [cell.row, cell.column]
  pair + others(cell, assets)
}

fn others(cell: Cell, assets: [Size]) -> List<Size> {
  assets.filter(asset => asset != cell.row and asset != cell.column)
}

// The range that the cell would have if `shift` were added to the diagonal.
fn estimate(matrix: Matrix, cell: Cell, shift: F64) -> Range? {
  rest = try cholesky.factor(matrix, others(cell, matrix.assets()), shift)
  (a, b) = (rest.loadings(matrix, cell.row), rest.loadings(matrix, cell.column))
  (own_a, own_b) = (rest.own_variance(a), rest.own_variance(b))
  if not (own_a >= 0.0 and own_b >= 0.0) { return none }

  (middle, reach) = (dot(a, b), (own_a * own_b).sqrt())
  between(
    ((middle - reach) * F64(one)).ceil().to_int() else panic("it's a correlation"),
    ((middle + reach) * F64(one)).floor().to_int() else panic("it's a correlation"),
  )
}

fn exact(matrix: Matrix, cell: Cell) -> Range? {
  require cell.row < matrix.size()
  claim is_exact(result, matrix, cell)

  order = cell_first(cell, matrix.assets())
  reordered = matrix.block(order)
  spec places = order.map(asset => Int(asset))
  prove every asset in 0..matrix.size() { places.has(asset) } by { prove order.has(asset) }
  prove variance.is_block(triangle(reordered), triangle(matrix), matrix.size(), places)
  prove every value: Correlation {
    is_possible_with(matrix, cell, value) == elimination.allows(reordered, value - matrix.at(cell))
  } by {
    variance.moving_keeps_bumps(
      triangle(reordered),
      triangle(matrix),
      matrix.size(),
      places,
      value - matrix.at(cell),
    )
  }

  of_pair(try elimination.eliminate(reordered, 2), matrix.at(cell))
}

// The range of the correlation between the last two assets that are left, which is now `current`.
fn of_pair(left: Remainder, current: Correlation) -> Range? {
  require left.rows.size == 2
  claim every value: Correlation { is_within(result, value) == left.allows(value - current) }

  (own_a, shared, own_b) = (left.rows[0][0], left.rows[1][0], left.rows[1][1])
  spec product = own_a.value() * own_b.value()
  prove every value: Correlation {
    covariance = shared.value() + (value - current) * left.denominator.value()
    left.allows(value - current)
      == (own_a.value() >= 0 and own_b.value() >= 0 and covariance * covariance <= product)
  } by {
    variance.pair_is_semidefinite(left.bumped(value - current))
  }

  if own_a.sign() < 0 or own_b.sign() < 0 { return none }

  reach = square_root(own_a.mul(own_b))
  prove every value: Correlation {
    covariance = shared.value() + (value - current) * left.denominator.value()
    left.allows(value - current) == (-reach.value() <= covariance <= reach.value())
  } by {
    variance.is_within_root(
      shared.value() + (value - current) * left.denominator.value(),
      reach.value(),
      product,
    )
  }

  down = quotient(reach.add(shared), left.denominator)
  up = quotient(reach.sub(shared), left.denominator)
  prove every value: Correlation {
    left.allows(value - current) == (-down <= value - current <= up)
  } by {
    prove (value - current <= up)
      == ((value - current) * left.denominator.value() <= reach.value() - shared.value())
    prove (current - value <= down)
      == ((current - value) * left.denominator.value() <= reach.value() + shared.value())
  }

  between(current - down, current + up)
}

// It's rounded down. The library's isn't proved, so it's checked here.
fn square_root(square: Integer) -> Integer {
  claim result.value() >= 0
  claim result.value() * result.value()
    <= square.value()
    < (result.value() + 1) * (result.value() + 1)

  root = square.magnitude.sqrt().to_integer()
  next = root.add_int(1)
  if root.mul(root).compare(square) > 0 or next.mul(next).compare(square) <= 0 {
    panic("it's the square root")
  }

  root
}

// It's rounded down.
fn quotient(number: Integer, denominator: Nat) -> Int {
  claim every n: Int { (n <= result) == (n * denominator.value() <= number.value()) }

  division = number.div_rem_floor(denominator.to_integer()) else panic("a denominator isn't zero")
  division.quotient.to_int() else panic("it's the difference between two correlations")
}

// A range can be so narrow that it falls between two values that can be saved.
fn between(low: Int, high: Int) -> Range? {
  if low <= high { Range { low, high } } else { none }
}
