import ./model
import ./samples

fn expected_verdict(matrix: Matrix) -> Verdict {
  if not model.is_possible(matrix) { return :impossible }
  if model.is_singular(matrix) { :singular } else { :definite }
}

test "the verdict agrees with the determinants" {
  var seen = Map<Verdict, Int>()
  for seed in u64(0)..3000 {
    matrix = samples.small(seed)
    expect verdict_with_eigenvalue(matrix).verdict == expected_verdict(matrix)
    expect verdict_of(matrix) == expected_verdict(matrix)
    seen.increment(verdict_with_eigenvalue(matrix).verdict)
  }

  expect Verdict.all.all(verdict => seen[verdict] > 300)
}

test "the last place decides" {
  expect verdict_with_eigenvalue(samples.triple(6000, 8000, 9599)).verdict == :definite
  expect verdict_with_eigenvalue(samples.triple(6000, 8000, 9600)).verdict == :singular
  expect verdict_with_eigenvalue(samples.triple(6000, 8000, 9601)).verdict == :impossible
}

test "an eigenvalue that the usual tolerance of 1e-8 would let through is refused" {
  found = verdict_with_eigenvalue(samples.triple(10_000, 5000, 5001))
  expect found.verdict == :impossible and -1e-8 < found.smallest.value < 0.0
}

test "wrong eigenvalues can't change the verdict" (seed: u64, other_seed: u64) {
  matrix = samples.small(seed)
  other = samples.from_factors(matrix.size(), 8, other_seed)
  expect verdict_by_eigenpairs(matrix, eigen.decompose(floats.of_matrix(other)))
    == expected_verdict(matrix)
}

test "a large matrix is settled without elimination, even if it has twins" {
  matrix = samples.from_factors(80, 100, 1)
  expect certificate.shows_definite(matrix, eigen.decompose(floats.of_matrix(matrix)))
  expect verdict_if_quick(matrix.submatrix(List.filled_by(90, at => at % 80))) == :singular

  rounded = samples.from_factors(80, 70, 1)
  expect certificate.shows_impossible(rounded, verdict_with_eigenvalue(rounded).smallest.vector)
}

test "Cholesky factors settle a large matrix on either side of the edge" {
  matrix = samples.from_factors(80, each(3, 70, 79, 80, 81, 200), u64(each(0..4)))
  expect verdict_if_quick(matrix) == verdict_with_eigenvalue(matrix).verdict
}

test "a large matrix that's exactly singular is settled without elimination" {
  matrix = samples.large_singular(each(samples.Singular.all), 51, u64(each(0..3)))
  expect verdict_if_quick(matrix) == :singular
}

test "a matrix that's a hair inside or outside the edge is settled without elimination" {
  (links, is_possible, has_twins) = (each(10..=17), each(true, false), each(false, true))
  for seed in u64(0)..3 {
    var matrix = samples.shuffled(samples.near_edge(30, links, is_possible, seed), seed)
    if has_twins {
      matrix = matrix.submatrix(List.filled_by(32, at => max(at - 2, 0)))
    }

    valid: Verdict = if has_twins { :singular } else { :definite }
    expect verdict_if_quick(matrix) == if is_possible { valid } else { :impossible }
    expect (elimination.eliminate(matrix, 0) is not none) == is_possible
  }
}

test "a portfolio that's only riskless among its own assets doesn't make a matrix pass" {
  matrix = samples.uniform(3, -5000)
  spoiled = Matrix.from_rows([[], [-5000], [-5000, -5000], [1, 0, 0]])
  expect has_factor(matrix, [riskless.Riskless { asset: 2, weights: [1, 1, 1] }])
  expect not has_factor(spoiled, [riskless.Riskless { asset: 2, weights: [1, 1, 1, 0] }])
  expect not has_factor(spoiled, [riskless.Riskless { asset: 2, weights: [0, 0, 0, 0] }])
}

test "a riskless portfolio that's one last place out is settled without elimination" {
  expect verdict_if_quick(samples.barely_impossible()) == :impossible
  expect not model.is_possible(samples.barely_impossible())
}

test "the evidence for a barely possible matrix doesn't pass its impossible neighbor" {
  (links, seed) = (each(10..=17), u64(each(0..3)))
  possible = samples.near_edge(30, links, true, seed)
  weakest = cholesky.weakest(possible, [])
  expect certificate.shows_barely_possible(possible, [], weakest)
  expect not certificate.shows_barely_possible(
    samples.near_edge(30, links, false, seed),
    [],
    weakest,
  )
}

test "elimination settles what's too near the edge for floats" {
  for is_possible in [true, false] {
    chain = samples.near_edge(40, 36, is_possible, 0)
    expect verdict_if_quick(chain) is none
    expect verdict_of(chain) == if is_possible { :definite } else { :impossible }
  }

  // These five factors make six assets singular, by a portfolio that has no simple fractions.
  loads = [
    [49, 6, 55, -7, 67],
    [43, 6, 35, 43, 71],
    [31, 61, -41, -39, 46],
    [10, 43, 61, -63, 19],
    [-19, -61, 23, 67, 30],
    [1, 9, -58, 25, 77],
  ]
  matrix = Matrix.filled_by(6, (a, b) => [0, 1, 2, 3, 4].sum(at => loads[a][at] * loads[b][at]))
  expect verdict_if_quick(matrix) is none
  expect verdict_of(matrix) == :singular and expected_verdict(matrix) == :singular
}
