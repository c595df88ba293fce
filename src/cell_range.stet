// The values that a cell can take while the others stay as they are.
//
// The other assets explain part of each of the cell's two. Those parts fix the middle of the range,
// and the variances that are left fix its width. Floats only propose where its ends are, and whole
// numbers check them. If floats can't find them, it's worked out in fractions, which is far slower.
//
// `block_range` gives the same answer for a block of one cell, but by a search that's too slow for
// every move of the cursor.
import big { Integer, Nat }
import parallel
import ./cholesky
import ./correlation { Correlation, one }
import ./elimination { Remainder }
import ./matrix { Cell, Matrix }
import ./range { Range, between, is_within }
import ./validity
import ./variance { is_possible_with, triangle }
import ./variance_line { narrowed, weakest_portfolios }

// A cell's range, unlike a block's shifts, never goes past -1 or 1.
pub type Values = Range where -one <= it.low and it.high <= one

// Whether the values in `range` are just those of this cell that make the matrix possible.
pub spec fn is_exact(range: Range?, matrix: Matrix, cell: Cell) -> Bool {
  every value: Correlation {
    is_within(range, value) == is_possible_with(matrix, cell, value)
  }
}

// Whether no value of this cell that's outside `bounds` makes the matrix possible.
spec fn encloses(bounds: Range?, matrix: Matrix, cell: Cell) -> Bool {
  every value: Correlation {
    if is_possible_with(matrix, cell, value) { is_within(bounds, value) }
  }
}

// Returns none if no value of this cell makes the matrix valid.
pub fn permitted(matrix: Matrix, cell: Cell) -> Values? {
  require cell.row < matrix.size()
  claim is_exact(result, matrix, cell)

  var outer = try outer_bounds(matrix, cell)
  while not are_ends_valid(matrix, cell, outer) {
    tighter = try tightened(matrix, cell, outer)
    if tighter == outer { return exact(matrix, cell) }
    outer = tighter
  }

  // The values between two valid ones are valid too.
  prove every value: Correlation {
    if outer.low <= value <= outer.high { is_possible_with(matrix, cell, value) }
  } by {
    variance.possible_between(matrix, cell, outer.low, value, outer.high)
  }

  outer
}

fn are_ends_valid(matrix: Matrix, cell: Cell, range: Range) -> Bool {
  require cell.row < matrix.size()
  claim if result {
    is_possible_with(matrix, cell, range.low) and is_possible_with(matrix, cell, range.high)
  }

  // These take most of the time that a move of the cursor does.
  (is_low_valid, is_high_valid) = parallel.both_complete(
    () => is_valid_with(matrix, cell, range.low),
    () => is_valid_with(matrix, cell, range.high),
  )

  is_low_valid and is_high_valid
}

fn is_valid_with(matrix: Matrix, cell: Cell, value: Correlation) -> Bool {
  require cell.row < matrix.size()
  claim result == is_possible_with(matrix, cell, value)

  changed = matrix.with_value(cell, value)
  proof variance.equals_are_semidefinite(
    triangle(changed),
    variance.with_value(matrix, cell, value),
    matrix.size(),
  )
  validity.is_valid(changed)
}

// The range that the cell would have if these were the only assets.
pub fn permitted_among(matrix: Matrix, cell: Cell, assets: [Size]) -> Values? {
  permitted(matrix.submatrix(cell_first(cell, assets)), Cell { row: 1, column: 0 })
}

fn cell_first(cell: Cell, assets: [Size]) -> List<Size> {
  pair: List<Size> = [cell.row, cell.column]
  pair + others(cell, assets)
}

fn others(cell: Cell, assets: [Size]) -> List<Size> {
  assets.filter(asset => asset != cell.row and asset != cell.column)
}

fn outer_bounds(matrix: Matrix, cell: Cell) -> Range? {
  require cell.row < matrix.size()
  claim encloses(result, matrix, cell)

  cut_by(probes(matrix, cell), matrix, cell, Range { low: -one, high: one })
}

// Very near the edge, the first probes leave the bounds too wide. An end that's invalid is then cut
// off by the portfolio that's weakest there.
fn tightened(matrix: Matrix, cell: Cell, bounds: Range) -> Range? {
  require cell.row < matrix.size()
  claim if encloses(bounds, matrix, cell) { encloses(result, matrix, cell) }

  weakest =
    [bounds.low, bounds.high].flat_map(end => weakest_portfolios(matrix.with_value(cell, end)))
  cut_by(weakest, matrix, cell, bounds)
}

// Leaves out the values that give one of these portfolios a negative variance.
fn cut_by(portfolios: [List<F64>], matrix: Matrix, cell: Cell, start: Range) -> Range? {
  require cell.row < matrix.size()
  claim if encloses(start, matrix, cell) { encloses(result, matrix, cell) }

  var bounds = copy start
  for probe in portfolios {
    invariant if encloses(start, matrix, cell) { encloses(bounds, matrix, cell) }

    bounds = try narrowed(bounds, matrix.at(cell), variance_line.of_cell(matrix, cell, probe))
  }

  bounds
}

// The portfolios whose variances, by floats, are the first to go below 0 as the cell moves each
// way. If one is negative whatever the cell's value, that one is enough.
fn probes(matrix: Matrix, cell: Cell) -> List<List<F64>> {
  assets = others(cell, matrix.assets())
  rest = cholesky.leading(matrix, assets, cholesky.margin(matrix.size()))
  if rest.size() < assets.size { return [rest.hedged(matrix, assets[rest.size()])] }

  (a, b) = (rest.hedged(matrix, cell.row), rest.hedged(matrix, cell.column))
  own_a = rest.own_variance(rest.loadings(matrix, cell.row))
  own_b = rest.own_variance(rest.loadings(matrix, cell.column))
  if not own_a > 0.0 { return [a] }
  if not own_b > 0.0 { return [b] }

  // Each side is given the same risk.
  ratio = (own_a / own_b).sqrt()
  [ratio, -ratio].map(amount => List.filled_by(a.size, at => a[at] + amount * b[at]))
}

fn exact(matrix: Matrix, cell: Cell) -> Range? {
  require cell.row < matrix.size()
  claim is_exact(result, matrix, cell)

  order = cell_first(cell, matrix.assets())
  reordered = matrix.submatrix(order)
  spec positions = order.map(asset => Int(asset))
  prove every asset in 0..matrix.size() { positions.has(asset) } by { prove order.has(asset) }
  prove every value: Correlation {
    is_possible_with(matrix, cell, value) == elimination.allows(reordered, value - matrix.at(cell))
  } by {
    variance.moving_keeps_bumps(
      triangle(reordered),
      triangle(matrix),
      matrix.size(),
      positions,
      value - matrix.at(cell),
    )
  }

  of_pair(try elimination.eliminate(reordered, 2), matrix.at(cell))
}

// The range of the correlation between the last two assets that are left, which is now `current`.
fn of_pair(left: Remainder, current: Correlation) -> Range? {
  require left.rows.size == 2
  claim every value: Correlation { is_within(result, value) == left.allows(value - current) }

  (own_a, shared, own_b) = (left.rows[0][0], left.rows[1][0], left.rows[1][1])
  spec product = own_a.value() * own_b.value()
  prove every value: Correlation {
    covariance = shared.value() + (value - current) * left.denominator.value()
    left.allows(value - current)
      == (own_a.value() >= 0 and own_b.value() >= 0 and covariance * covariance <= product)
  } by {
    variance.pair_is_semidefinite(left.bumped(value - current))
  }

  if own_a.sign() < 0 or own_b.sign() < 0 { return none }

  reach = square_root(own_a.mul(own_b))
  prove every value: Correlation {
    covariance = shared.value() + (value - current) * left.denominator.value()
    left.allows(value - current) == (-reach.value() <= covariance <= reach.value())
  } by {
    variance.is_within_root(
      shared.value() + (value - current) * left.denominator.value(),
      reach.value(),
      product,
    )
  }

  down = quotient(reach.add(shared), left.denominator)
  up = quotient(reach.sub(shared), left.denominator)
  prove every value: Correlation {
    left.allows(value - current) == (-down <= value - current <= up)
  } by {
    prove (value - current <= up)
      == ((value - current) * left.denominator.value() <= reach.value() - shared.value())
  }

  // It can be so narrow that it falls between two values that can be saved.
  between(current - down, current + up)
}

// It's rounded down. The library's isn't proved, so it's checked here.
fn square_root(square: Integer) -> Integer {
  claim result.value() >= 0
  claim result.value() * result.value()
    <= square.value()
    < (result.value() + 1) * (result.value() + 1)

  root = square.magnitude.sqrt().to_integer()
  next = root.add_int(1)
  if root.mul(root).compare(square) > 0 or next.mul(next).compare(square) <= 0 {
    panic("it's the square root")
  }

  root
}

// It's rounded down.
fn quotient(number: Integer, denominator: Nat) -> Int {
  claim every n: Int { (n <= result) == (n * denominator.value() <= number.value()) }

  division = number.div_rem_floor(denominator.to_integer()) else panic("a denominator isn't zero")
  division.quotient.to_int() else panic("it's the difference between two correlations")
}
