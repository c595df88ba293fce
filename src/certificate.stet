// Checks, in whole numbers, what floats say about a matrix. They only propose the evidence, so
// their rounding can cost time, but can't give a wrong verdict.
import ./cholesky { Factor }
import ./correlation { one }
import ./eigen { Eigenpair }
import ./floats
import ./matrix { Matrix }
import ./riskless { Riskless }
import ./variance { entry, is_possible, is_semidefinite, triangle }

// Evidence is scaled up by this much, which keeps nearly all of a float's digits.
const precision = 1_000_000_000_000_000

// A Correlation times this is on the same scale as the product of two scaled numbers.
const product_scale: i128 = i128(precision) * (precision / one)

fn scaled(vector: [F64], factor: F64) -> List<Int> {
  vector.map(part => {
    (part * factor * F64(precision)).round().to_int() else panic("evidence is small")
  })
}

// Returns true if holding the assets in the proportions of `vector` has a negative variance.
pub fn shows_impossible(matrix: Matrix, vector: [F64]) -> Bool {
  claim if result { not is_possible(matrix) }

  variance_of(matrix, whole_weights(vector)) < 0
}

pub fn whole_weights(vector: [F64]) -> List<Int> {
  scaled(vector, 1.0 / floats.dot(vector, vector).sqrt())
}

// Weights from `whole_weights` are small enough for an i128.
pub fn variance_of(matrix: Matrix, weights: [Int]) -> i128 {
  require weights.size == matrix.size()
  claim result == variance.variance(triangle(matrix), weights, matrix.size())

  var total: i128 = 0
  for row, weight in weights {
    invariant total == variance.variance(triangle(matrix), weights, row)

    var exposure: i128 = 0
    for column in 0..row {
      invariant exposure == variance.dot(variance.row(triangle(matrix), row), weights, column)

      exposure += i128(matrix.get(row, column)) * weights[column]
    }

    total += (2 * exposure + i128(matrix.get(row, row)) * weight) * weight
  }

  total
}

// Returns true if `pairs` show that every eigenvalue is above 0. They can't if the smallest is
// within about 1e-10 of it.
pub fn shows_definite(matrix: Matrix, pairs: [Eigenpair]) -> Bool {
  claim if result { is_possible(matrix) }

  smallest = pairs[0].value
  if smallest <= 0.0 { return false }

  // The matrix is `smallest` times the identity, plus the outer product of each of these.
  factors = pairs.map(pair => scaled(pair.vector, (pair.value - smallest).sqrt()))
  loadings = matrix.assets().map(asset => factors.map(factor => factor[asset]))
  is_sum_of_squares(lower_rows(matrix), product_scale, loadings)
}

// Returns true if the matrix is `factor` times its own transpose, and a little more on
// its diagonal. A singular matrix never is, so first the asset of each of the `portfolios` is given
// 1 more on the diagonal. If they really are riskless, that can't make a matrix possible.
pub fn shows_possible(matrix: Matrix, portfolios: [Riskless], factor: Factor) -> Bool {
  claim if result { is_possible(matrix) }

  rows = raised_rows(matrix, portfolios) else return false
  is_sum_of_squares(rows, product_scale, factor.rows.map(row => scaled(row, 1.0)))
}

// The same for a matrix in which `weakest` has too little variance for a factor to show. Taking
// away what that portfolio explains of each asset leaves it riskless, so one of its assets can be
// raised too. What's taken away is a square, so putting it back can't make a variance negative.
pub fn shows_barely_possible(matrix: Matrix, portfolios: [Riskless], weakest: [F64]) -> Bool {
  claim if result { is_possible(matrix) }

  rows = raised_rows(matrix, portfolios) else return false
  weights = whole_weights(weakest)
  covariances = covariances_with(rows, weights)
  own = weighted_sum(covariances, weights)
  asset = weights.find_max_by(weight => weight.abs()) else panic("there's an asset")
  if not 0 < own <= product_scale or weights[asset] == 0 { return false }

  // The factor is of the matrix as it was, so it has to leave room for what's taken away.
  taken = F64(largest_magnitude(covariances)).powi(2) / (F64(own) * F64(one))
  room = cholesky.margin(rows.size) + 2.0 * F64(rows.size) * taken
  factor = cholesky.factor(
    matrix,
    matrix.assets(),
    -room,
    riskless.hedged_assets(portfolios) + [asset],
  ) else return false

  // These rows are `own` times too large, which the scale makes up for.
  var rest = unexplained(rows, covariances, own)
  spec before = values(rest)
  raise(edit rest, asset, own * one)
  proof variance.explained_can_be_taken(
    values(rest),
    before,
    values(rows),
    whole(covariances),
    own,
    asset,
    own * one,
    weights,
    rows.size,
  )

  scale = product_scale / own
  share = F64(scale * own) / F64(product_scale)
  is_sum_of_squares(rest, scale, factor.rows.map(row => scaled(row, share.sqrt())))
}

// Returns none unless each of the portfolios is riskless.
fn raised_rows(matrix: Matrix, portfolios: [Riskless]) -> List<List<i128>>? {
  claim if result is some(rows) {
    rows.size == matrix.size()
      and is_triangle(rows)
      and (not is_semidefinite(values(rows), rows.size) or is_possible(matrix))
  }

  var rows = lower_rows(matrix)
  spec size = matrix.size()
  for portfolio in portfolios {
    (asset, weights) = (portfolio.asset, portfolio.weights)
    if weights[asset] == 0 or not is_riskless(rows, weights) { return none }

    spec before = values(rows)
    raise(edit rows, asset, one)
    proof variance.riskless_asset_can_be_raised(values(rows), before, asset, one, weights, size)
  }

  rows
}

// What's left, times `own`, of the covariances that a portfolio with that variance explains.
fn unexplained(rows: [List<i128>], covariances: [i128], own: i128) -> List<List<i128>> {
  require covariances.size == rows.size
  proved require is_triangle(rows)
  claim result.size == rows.size and is_triangle(result)
  claim variance.splits(own, values(rows), 1, values(result), whole(covariances), rows.size)

  List.filled_by(rows.size, row => List.filled_by(row + 1, column => {
    own * rows[row][column] - covariances[row] * covariances[column]
  }))
}

fn weighted_sum(covariances: [i128], weights: [Int]) -> i128 {
  require covariances.size == weights.size
  claim result == variance.dot(whole(covariances), weights, weights.size)

  var total: i128 = 0
  for at, weight in weights { total += covariances[at] * weight }

  total
}

fn lower_rows(matrix: Matrix) -> List<List<i128>> {
  claim result.size == matrix.size() and is_triangle(result)
  claim if is_semidefinite(values(result), result.size) { is_possible(matrix) }

  rows = List.filled_by(matrix.size(), row => {
    List.filled_by(row + 1, column => i128(matrix.get(row, column)))
  })

  proof variance.split_is_semidefinite(1, triangle(matrix), values(rows), [], rows.size)
  rows
}

fn raise(edit rows: List<List<i128>>, asset: Size, extra: i128) {
  proved require is_triangle(rows)
  claim rows.size == old rows.size and is_triangle(rows)
  claim variance.is_bumped(values(rows), values(old rows), asset, asset, extra, rows.size)

  rows[asset][asset] += extra
}

// Returns true if the portfolio has no covariance with any asset.
fn is_riskless(rows: [List<i128>], weights: [Int]) -> Bool {
  require weights.size == rows.size
  proved require is_triangle(rows)
  claim if result { variance.is_riskless(values(rows), weights, rows.size) }

  covariances_with(rows, weights).all(covariance => covariance == 0)
}

// The portfolio's covariance with each asset.
fn covariances_with(rows: [List<i128>], weights: [Int]) -> List<i128> {
  require weights.size == rows.size
  proved require is_triangle(rows)
  claim result.size == rows.size and every asset in 0..rows.size {
    result[asset] == variance.covariance(values(rows), asset, weights, rows.size)
  }

  var covariances = List.filled(rows.size, i128(0))
  for held, weight in weights {
    invariant covariances.size == rows.size and every asset in 0..rows.size {
      covariances[asset] == variance.covariance(values(rows), asset, weights, held)
    }

    if weight != 0 { add_covariances(edit covariances, rows, held, weight) }
  }

  covariances
}

fn add_covariances(edit covariances: List<i128>, rows: [List<i128>], held: Size, weight: Int) {
  require covariances.size == rows.size, held < rows.size
  proved require is_triangle(rows)
  claim covariances.size == rows.size and every asset in 0..rows.size {
    covariances[asset]
      == (old covariances)[asset] + variance.mirrored(values(rows), asset, held) * weight
  }

  for asset in 0..rows.size {
    covariances[asset] += rows[max(asset, held)][min(asset, held)] * weight
  }
}

// `loadings` has each asset's loadings on some uncorrelated factors, which give no portfolio a
// negative variance. So it's enough that what they leave of the matrix has a diagonal that
// outweighs the rest. An asset has at least as many loadings as those before it. An entry of `rows`
// times `scale` is on the same scale as the product of two loadings.
fn is_sum_of_squares(rows: [List<i128>], scale: i128, loadings: [List<Int>]) -> Bool {
  require scale > 0, loadings.size == rows.size, loadings.all(parts => parts.size <= rows.size)
  proved require is_triangle(rows)
  claim if result { is_semidefinite(values(rows), rows.size) }

  rest = List.filled_by(rows.size, row => List.filled_by(row + 1, column => {
    scale * rows[row][column] - explained(loadings[row], loadings[column])
  }))

  spec size = rows.size
  prove every i in 0..size, j in 0..=i {
    scale * entry(values(rows), i, j)
      == entry(values(rest), i, j)
        + variance.dot(variance.row(loadings, i), variance.row(loadings, j), size)
  } by {
    variance.dot_stops(loadings[i], loadings[j], size)
  }

  proof variance.factors_are_semidefinite(scale, values(rows), values(rest), loadings, size, size)
  is_dominated_by_diagonal(rest)
}

fn explained(later: [Int], earlier: [Int]) -> i128 {
  require earlier.size <= later.size
  claim result == variance.dot(later, earlier, earlier.size)

  var total: i128 = 0
  for at in 0..earlier.size { total += i128(later[at]) * earlier[at] }

  total
}

fn is_dominated_by_diagonal(rows: [List<i128>]) -> Bool {
  proved require is_triangle(rows)
  claim if result { is_semidefinite(values(rows), rows.size) }

  var largest: i128 = 0
  for row, entries in rows {
    invariant largest >= 0 and every i in 0..row, j in 0..i { -largest <= rows[i][j] <= largest }

    largest = max(largest, largest_magnitude(entries[..row]))
  }

  for row, entries in rows {
    if entries[row] / rows.size <= largest { return false }
  }

  proof variance.dominated_is_semidefinite(values(rows), largest, rows.size)
  true
}

fn largest_magnitude(entries: [i128]) -> i128 {
  claim every at in 0..entries.size { -result <= entries[at] <= result }

  var largest: i128 = 0
  for value in entries { largest = max(largest, max(value, -value)) }
  largest
}

spec fn is_triangle(rows: [List<i128>]) -> Bool {
  every i in 0..rows.size { rows[i].size == i + 1 }
}

spec fn values(rows: [List<i128>]) -> [List<Int>] {
  claim every i in 0..rows.size, j in 0..rows[i].size { entry(result, i, j) == rows[i][j] }

  rows.map(entries => entries.map(value => Int(value)))
}

spec fn whole(entries: [i128]) -> [Int] {
  claim every at in 0..entries.size { variance.item(result, at) == entries[at] }

  entries.map(value => Int(value))
}
