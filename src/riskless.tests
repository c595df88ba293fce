import ./samples

fn weights(matrix: Matrix) -> List<List<Int>> { find(matrix).map(portfolio => portfolio.weights) }

test "known riskless portfolios" {
  expect weights(Matrix.identity(3)) == []
  expect weights(samples.uniform(3, -5000)) == [[1, 1, 1]]
  expect weights(samples.triple(9000, 9000, 6200)) == [[-9, 5, 5]]
  expect weights(samples.triple(-10_000, 10_000, -10_000)) == [[1, 1, 0], [-1, 0, 1]]
  expect weights(samples.triple(0, 3520, 9360)) == [[-44, -117, 125]]
}

test "every simple fraction is recognized, and other numbers aren't" {
  for below in 1..200 {
    for above in -200..200 {
      expect denominator(F64(above) / F64(below), 1e-12) == below / above.gcd(below)
    }
  }

  expect whole_numbers([1.0, each(1e-9, 1e9, F64.infinity(), 0.0 / 0.0)], 1e-12) is none
  expect whole_numbers([1.0, 1.0 / 1009.0, 1.0 / 1013.0], 1e-12) is none
}
