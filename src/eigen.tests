import ./matrix { Matrix }
import ./samples

// Checks that the vectors are orthonormal, and that with their values they add up to the matrix.
fn check_decomposition(matrix: Matrix) {
  square = floats.of_matrix(matrix)
  pairs = decompose(square)
  expect pairs.size == square.size
  for a in 0..square.size {
    if a > 0 { expect pairs[a - 1].value <= pairs[a].value }
    for b in 0..=a {
      expect (dot(pairs[a].vector, pairs[b].vector) - if a == b { 1.0 } else { 0.0 }).abs() < 1e-13
      rebuilt = pairs.sum(pair => pair.value * pair.vector[a] * pair.vector[b])
      expect (rebuilt - square[a][b]).abs() < 1e-13
    }
  }
}

test "small matrices" {
  for seed in u64(0)..2000 { check_decomposition(samples.small(seed)) }
}

test "large matrices, and those with repeated eigenvalues" {
  size = each(1, 2, 60)
  check_decomposition(samples.uniform(size, each(0, 1, 3000, 10_000, -10_000)))
  check_decomposition(samples.from_factors(size, 5, 1))
}

test "the eigenvalues of equal correlations r are 1 - r and 1 + (n - 1) r" {
  values =
    decompose(floats.of_matrix(samples.uniform(3, -9000))).map(pair => pair.value.to_fixed(9))
  expect values == ["-0.800000000", "1.900000000", "1.900000000"]
}
