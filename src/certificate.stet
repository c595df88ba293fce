// Checks, in whole numbers, what a matrix's eigenvalues say about it. Floats only propose the
// evidence, so their rounding can cost time, but can't give a wrong verdict.
import ./correlation { one }
import ./eigen { Eigenpair }
import ./matrix { Matrix }

// Evidence is scaled up by this much, which keeps nearly all of a float's digits.
const precision = 1_000_000_000_000_000

// A Correlation times this is on the same scale as the product of two scaled numbers.
const product_scale: i128 = i128(precision) * (precision / one)

fn scaled(vector: [F64], factor: F64) -> List<Int> {
  vector.map(part => {
    (part * factor * F64(precision)).round().to_int() else panic("eigenvectors are small")
  })
}

// Returns true if holding the assets in the proportions of `vector` has a negative variance.
pub fn shows_impossible(matrix: Matrix, vector: [F64]) -> Bool {
  has_negative_variance(matrix, scaled(vector, 1.0))
}

fn has_negative_variance(matrix: Matrix, weights: [Int]) -> Bool {
  require weights.size == matrix.size()

  var total: i128 = 0
  for row, weight in weights {
    var exposure: i128 = 0
    for column in 0..row { exposure += i128(matrix.get(row, column)) * weights[column] }
    total += (2 * exposure + i128(matrix.get(row, row)) * weight) * weight
  }

  total < 0
}

// Returns true if `pairs` show that every eigenvalue is above 0. They can't if the smallest is
// within about 1e-10 of it.
pub fn shows_definite(matrix: Matrix, pairs: [Eigenpair]) -> Bool {
  smallest = pairs[0].value
  if smallest <= 0.0 { return false }

  // The matrix is `smallest` times the identity, plus the outer product of each of these.
  is_sum_of_squares(matrix, pairs.map(pair => scaled(pair.vector, (pair.value - smallest).sqrt())))
}

// No variance is negative under an outer product. So it's enough that what's left of the matrix,
// when each factor's is taken away, has a diagonal that outweighs the rest.
fn is_sum_of_squares(matrix: Matrix, factors: [List<Int>]) -> Bool {
  var rest = List.filled_by(matrix.size(), row => {
    List.filled_by(row + 1, column => product_scale * matrix.get(row, column))
  })

  for factor in factors { subtract_outer_product(edit rest, factor) }
  is_dominated_by_diagonal(rest)
}

fn subtract_outer_product(edit triangle: List<List<i128>>, factor: [Int]) {
  for row, edit entries in triangle {
    for column, edit entry in entries { entry -= i128(factor[row]) * factor[column] }
  }
}

fn is_dominated_by_diagonal(triangle: [List<i128>]) -> Bool {
  var largest: i128 = 0
  for row, entries in triangle {
    for column in 0..row {
      largest = max(largest, max(entries[column], -entries[column]))
    }
  }

  for row, entries in triangle {
    if entries[row] / triangle.size <= largest { return false }
  }

  true
}
