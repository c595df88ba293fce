// The values that a cell can take while the others stay as they are.
//
// The other assets explain part of each of the cell's two. Those parts fix the middle of the range,
// and the variances that are left fix its width.
import big { Integer }
import ./cholesky
import ./correlation { Correlation, one }
import ./elimination
import ./floats { dot }
import ./matrix { Cell, Matrix }
import ./validity

pub data Range { low: Correlation, high: Correlation } where low <= high

pub fn Range.has(self, value: Correlation) -> Bool { @low <= value <= @high }

// Returns none if no value of this cell makes the matrix valid.
pub fn permitted(matrix: Matrix, cell: Cell) -> Range? {
  slack = cholesky.slack(matrix.size())
  outer = try estimate(matrix, cell, slack)
  inner = estimate(matrix, cell, -slack)

  // Nothing outside `outer` is valid, and the values between two valid ones are valid too.
  are_ends_valid = [outer.low, outer.high].all(end => {
    inner?.has(end) == true or validity.is_valid(matrix.with_value(cell, end))
  })

  if are_ends_valid { outer } else { exact(matrix, cell) }
}

// The range that the cell would have if these were the only assets.
pub fn permitted_among(matrix: Matrix, cell: Cell, assets: [Size]) -> Range? {
  permitted(matrix.block(cell_first(cell, assets)), Cell { row: 1, column: 0 })
}

fn cell_first(cell: Cell, assets: [Size]) -> List<Size> {
  pair: List<Size> = [cell.row, cell.column]
  pair + others(cell, assets)
}

fn others(cell: Cell, assets: [Size]) -> List<Size> {
  assets.filter(asset => asset != cell.row and asset != cell.column)
}

// The range that the cell would have if `shift` were added to the diagonal.
fn estimate(matrix: Matrix, cell: Cell, shift: F64) -> Range? {
  rest = try cholesky.factor(matrix, others(cell, matrix.assets()), shift)
  (a, b) = (rest.loadings(matrix, cell.row), rest.loadings(matrix, cell.column))
  (own_a, own_b) = (rest.own_variance(a), rest.own_variance(b))
  if not (own_a >= 0.0 and own_b >= 0.0) { return none }

  (middle, reach) = (dot(a, b), (own_a * own_b).sqrt())
  between(
    ((middle - reach) * F64(one)).ceil().to_int() else panic("it's a correlation"),
    ((middle + reach) * F64(one)).floor().to_int() else panic("it's a correlation"),
  )
}

fn exact(matrix: Matrix, cell: Cell) -> Range? {
  reordered = matrix.with_value(cell, 0).block(cell_first(cell, matrix.assets()))
  left = try elimination.eliminate(reordered, 2)
  (own_a, own_b) = (left.rows[0][0], left.rows[1][1])
  if own_a.negative or own_b.negative { return none }

  middle = left.rows[1][0].neg()
  reach = own_a.magnitude.mul(own_b.magnitude).sqrt().to_integer()
  denominator = left.denominator.to_integer()
  between(
    quotient(middle.sub(reach), denominator, :ceiling),
    quotient(middle.add(reach), denominator, :floor),
  )
}

fn quotient(number: Integer, denominator: Integer, rounding: Round) -> Int {
  rounded = number.div_rounded(denominator, rounding) else panic("a denominator isn't zero")
  rounded.to_int() else panic("it's a correlation")
}

// A range can be so narrow that it falls between two values that can be saved.
fn between(low: Int, high: Int) -> Range? {
  if low <= high { Range { low, high } } else { none }
}
