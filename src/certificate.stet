// Checks, in whole numbers, what floats say about a matrix. They only propose the
// evidence, so their rounding can cost time, but can't give a wrong verdict.
import ./correlation { one }
import ./eigen { Eigenpair }
import ./floats
import ./matrix { Matrix }
import ./variance { entry, is_possible, is_semidefinite, triangle }

// Evidence is scaled up by this much, which keeps nearly all of a float's digits.
const precision = 1_000_000_000_000_000

// A Correlation times this is on the same scale as the product of two scaled numbers.
const product_scale: i128 = i128(precision) * (precision / one)

fn scaled(vector: [F64], factor: F64) -> List<Int> {
  vector.map(part => {
    (part * factor * F64(precision)).round().to_int() else panic("evidence is small")
  })
}

// Returns true if holding the assets in the proportions of `vector` has a negative variance.
pub fn shows_impossible(matrix: Matrix, vector: [F64]) -> Bool {
  claim if result { not is_possible(matrix) }

  has_negative_variance(matrix, scaled(vector, 1.0 / floats.dot(vector, vector).sqrt()))
}

fn has_negative_variance(matrix: Matrix, weights: [Int]) -> Bool {
  require weights.size == matrix.size()
  claim if result { not is_possible(matrix) }

  var total: i128 = 0
  for row, weight in weights {
    invariant total == variance.variance(triangle(matrix), weights, row)

    var exposure: i128 = 0
    for column in 0..row {
      invariant exposure == variance.dot(variance.row(triangle(matrix), row), weights, column)

      exposure += i128(matrix.get(row, column)) * weights[column]
    }

    total += (2 * exposure + i128(matrix.get(row, row)) * weight) * weight
  }

  total < 0
}

// Returns true if `pairs` show that every eigenvalue is above 0. They can't if the smallest is
// within about 1e-10 of it.
pub fn shows_definite(matrix: Matrix, pairs: [Eigenpair]) -> Bool {
  claim if result { is_possible(matrix) }

  smallest = pairs[0].value
  if smallest <= 0.0 { return false }

  // The matrix is `smallest` times the identity, plus the outer product of each of these.
  is_sum_of_squares(matrix, pairs.map(pair => scaled(pair.vector, (pair.value - smallest).sqrt())))
}

// Returns true if the matrix is the sum of the outer products of `columns`, and a little more on
// its diagonal.
pub fn shows_possible(matrix: Matrix, columns: [List<F64>]) -> Bool {
  claim if result { is_possible(matrix) }

  is_sum_of_squares(matrix, columns.map(column => scaled(column, 1.0)))
}

// No variance is negative under an outer product. So it's enough that what's left of the matrix,
// when each factor's is taken away, has a diagonal that outweighs the rest.
fn is_sum_of_squares(matrix: Matrix, factors: [List<Int>]) -> Bool {
  claim if result { is_possible(matrix) }

  var rest = List.filled_by(matrix.size(), row => {
    List.filled_by(row + 1, column => product_scale * matrix.get(row, column))
  })

  spec size = matrix.size()
  proof variance.split_is_semidefinite(product_scale, triangle(matrix), values(rest), [], size)

  for factor in factors {
    invariant if is_semidefinite(values(rest), size) { is_possible(matrix) }

    spec before = values(rest)
    subtract_outer_product(edit rest, factor)

    // If what's left is possible, so is what it was taken from.
    proof variance.split_is_semidefinite(1, before, values(rest), factor, size)
  }

  is_dominated_by_diagonal(rest)
}

fn subtract_outer_product(edit rows: List<List<i128>>, factor: [Int]) {
  require factor.size == rows.size
  proved require is_triangle(rows)
  claim rows.size == old rows.size and is_triangle(rows)
  claim variance.splits(1, values(old rows), 1, values(rows), factor, rows.size)

  for row, edit entries in rows { subtract_multiple(edit entries, factor[row], factor) }
}

fn subtract_multiple(edit entries: List<i128>, multiple: Int, factor: [Int]) {
  require entries.size <= factor.size
  claim entries.size == old entries.size
  claim every j in 0..entries.size { entries[j] == (old entries)[j] - multiple * factor[j] }

  // A column of a Cholesky factor starts with zeros.
  first = factor[..entries.size].find_where(part => part != 0) else return
  for column in first..entries.size { entries[column] -= i128(multiple) * factor[column] }
}

fn is_dominated_by_diagonal(rows: [List<i128>]) -> Bool {
  proved require is_triangle(rows)
  claim if result { is_semidefinite(values(rows), rows.size) }

  var largest: i128 = 0
  for row, entries in rows {
    invariant largest >= 0 and every i in 0..row, j in 0..i { -largest <= rows[i][j] <= largest }

    largest = max(largest, largest_magnitude(entries[..row]))
  }

  for row, entries in rows {
    if entries[row] / rows.size <= largest { return false }
  }

  proof variance.dominated_is_semidefinite(values(rows), largest, rows.size)
  true
}

fn largest_magnitude(entries: [i128]) -> i128 {
  claim every at in 0..entries.size { -result <= entries[at] <= result }

  var largest: i128 = 0
  for value in entries { largest = max(largest, max(value, -value)) }
  largest
}

spec fn is_triangle(rows: [List<i128>]) -> Bool {
  every i in 0..rows.size { rows[i].size == i + 1 }
}

spec fn values(rows: [List<i128>]) -> [List<Int>] {
  claim every i in 0..rows.size, j in 0..rows[i].size { entry(result, i, j) == rows[i][j] }

  rows.map(entries => entries.map(value => Int(value)))
}
