// What the proofs mean by a possible matrix: no portfolio has a negative variance under it. That's
// the same as having no negative eigenvalue. Nothing here runs.
part proofs/variance, proofs/holdings, proofs/pivots, proofs/entries, proofs/riskless, proofs/ranges

import ./correlation { Correlation }
import ./matrix { Cell, Matrix }

// How much of each asset is held. These are whole numbers of any size, which stand for fractions
// too, since scaling a portfolio doesn't change the sign of its variance.
pub spec data Holdings { weights: List<Int> }

pub spec fn is_possible(matrix: Matrix) -> Bool { is_semidefinite(triangle(matrix), matrix.size()) }

// Whether the correlations of these assets with each other can all be true.
pub spec fn is_possible_among(matrix: Matrix, assets: [Size]) -> Bool {
  is_semidefinite(picked(triangle(matrix), assets), assets.size)
}

// Whether the matrix would be possible with this value in this cell.
pub spec fn is_possible_with(matrix: Matrix, cell: Cell, value: Int) -> Bool {
  is_semidefinite(with_value(matrix, cell, value), matrix.size())
}

// It means just what `is_possible` does of the matrix that an edit would make.
pub proof fn editing_gives_possible_with(matrix: Matrix, cell: Cell, value: Correlation) {
  require cell.row < matrix.size()
  claim if matrix.with_value(cell, value) returns changed {
    is_possible(changed) == is_possible_with(matrix, cell, value)
  }

  equals_are_semidefinite(
    triangle(matrix.with_value(cell, value)),
    with_value(matrix, cell, value),
    matrix.size(),
  )
}

// Whether the first `count` assets of this lower triangle give no portfolio a negative variance.
pub spec fn is_semidefinite(rows: [List<Int>], count: Int) -> Bool {
  every held: Holdings { variance(rows, held.weights, count) >= 0 }
}

// The sum of `weights[i] * weights[j] * rows[i][j]` over all i and j below `count`.
pub spec fn variance(rows: [List<Int>], weights: [Int], count: Int) -> Int {
  if count <= 0 { return 0 }
  last = count - 1
  weight = item(weights, last)
  variance(rows, weights, last)
    + 2 * weight * dot(row(rows, last), weights, last)
    + entry(rows, last, last) * weight * weight
}

pub spec fn dot(a: [Int], b: [Int], count: Int) -> Int {
  if count <= 0 {
    0
  } else {
    dot(a, b, count - 1) + item(a, count - 1) * item(b, count - 1)
  }
}

// The lower triangle, with the diagonal.
pub spec fn triangle(matrix: Matrix) -> [List<Int>] {
  claim every i in 0..matrix.size(), j in 0..=i { entry(result, i, j) == matrix.get(i, j) }

  matrix.lower_triangle()
}

pub spec fn value_at(matrix: Matrix, cell: Cell) -> Int {
  entry(triangle(matrix), cell.row, cell.column)
}

// The lower triangle of these assets, in this order.
pub spec fn picked(rows: [List<Int>], assets: [Size]) -> [List<Int>] {
  claim every i in 0..assets.size, j in 0..=i {
    entry(result, i, j) == mirrored(rows, assets[i], assets[j])
  }

  range_list(0, assets.size)
    .map(i => range_list(0, i + 1).map(j => mirrored(rows, assets[i], assets[j])))
}

pub spec fn with_value(matrix: Matrix, cell: Cell, value: Int) -> [List<Int>] {
  bumped(triangle(matrix), cell.row, cell.column, value - value_at(matrix, cell), matrix.size())
}

// The first `count` rows, with `extra` added to the entry in row `r` and column `c`.
pub spec fn bumped(rows: [List<Int>], r: Int, c: Int, extra: Int, count: Int) -> [List<Int>] {
  claim is_bumped(result, rows, r, c, extra, count)

  range_list(0, count).map(i => {
    range_list(0, i + 1).map(j => entry(rows, i, j) + if i == r and j == c { extra } else { 0 })
  })
}

// Lists are taken to go on with zeros, which spares the lemmas from stating their sizes.
pub spec fn item(items: [Int], at: Int) -> Int {
  if 0 <= at < items.size { items[at] } else { 0 }
}

pub spec fn row(rows: [List<Int>], i: Int) -> [Int] {
  if 0 <= i < rows.size { rows[i] } else { [] }
}

pub spec fn entry(rows: [List<Int>], i: Int, j: Int) -> Int { item(row(rows, i), j) }
