import ./model
import ./samples

test "it agrees with the determinants" {
  for seed in u64(0)..2000 {
    matrix = samples.small(seed)
    remainder = eliminate(matrix, 0)
    expect (remainder is not none) == model.is_possible(matrix)
    if remainder is some(left) { expect left.is_singular == model.is_singular(matrix) }
  }
}

test "the remainder is in lowest terms" {
  // Hedging with an asset whose correlation is 0.0003 leaves a variance of 0.99999991.
  left = eliminate(Matrix.from_rows([[], [3]]), 1) else panic("it's possible")
  expect "{left.rows[0][0]}/{left.denominator}" == "99999991/10000"
  halves = eliminate(samples.uniform(2, 5000), 1) else panic("it's possible")
  expect "{halves.rows[0][0]}/{halves.denominator}" == "7500/1"
}

test "51 assets can all have a correlation of -0.02, and 52 can't" {
  expect eliminate(samples.uniform(51, -200), 0)?.is_singular == true
  expect eliminate(samples.uniform(52, -200), 0) is none
}

fn has_negative_variance(matrix: Matrix, weights: [Integer]) -> Bool {
  var total = Integer.from_int(0)
  for a in matrix.assets() {
    for b in matrix.assets() {
      total = total.add(weights[a].mul(weights[b]).mul_int(matrix.get(a, b)))
    }
  }

  total.sign() < 0
}

test "an impossible matrix has a portfolio that shows it, however near the edge it is" {
  for seed in u64(0)..2000 {
    matrix = samples.small(seed)
    expect model.is_possible(matrix) or has_negative_variance(matrix, negative_portfolio(matrix))
  }

  barely = samples.near_edge(40, 36, false, 0)
  expect has_negative_variance(barely, negative_portfolio(barely))
}
