// Whether a matrix is valid, which it is if it has no negative eigenvalue. There's no tolerance.
import ./certificate
import ./cholesky
import ./eigen { Eigenpair }
import ./elimination
import ./floats
import ./matrix { Matrix }
import ./riskless
import ./variance { is_possible }

// A singular matrix is valid, but has an eigenvalue of exactly 0.
pub table Verdict | is_valid: Bool {
  definite        | true
  singular        | true
  impossible      | false
}

// The verdict is exact. The eigenvalue is an estimate.
pub data Check { verdict: Verdict, smallest: Eigenpair }

pub fn is_valid(matrix: Matrix) -> Bool {
  claim result == is_possible(matrix)

  verdict_of(matrix).is_valid
}

// It tells a singular matrix from a definite one too, in the same time.
pub fn verdict_of(matrix: Matrix) -> Verdict {
  claim result.is_valid == is_possible(matrix)

  if verdict_if_quick(matrix) is some(verdict) { return verdict }

  remainder = elimination.eliminate(matrix, 0) else return :impossible
  if remainder.is_singular { :singular } else { :definite }
}

// This is slower, so it's only for a caller that needs the smallest eigenvalue or its portfolio.
pub fn verdict_with_eigenvalue(matrix: Matrix) -> Check {
  require matrix.size() > 0
  claim result.verdict.is_valid == is_possible(matrix)

  pairs = eigen.decompose(floats.of_matrix(matrix))
  Check { verdict: verdict_by_eigenpairs(matrix, pairs), smallest: pairs[0] }
}

fn verdict_by_eigenpairs(matrix: Matrix, pairs: [Eigenpair]) -> Verdict {
  claim result.is_valid == is_possible(matrix)

  if certificate.shows_definite(matrix, pairs) { return :definite }
  if certificate.shows_impossible(matrix, pairs[0].vector) { return :impossible }
  verdict_of(matrix)
}

// The part of `verdict_of` that needs no fractions. It's public so that tests can see that it's
// enough.
//
// Apart from the riskless portfolios with simple weights, this can settle one eigenvalue that's
// near 0, down to about 1e-20. It returns none if there are more, or if that one is nearer.
pub fn verdict_if_quick(matrix: Matrix) -> Verdict? {
  claim if result is some(verdict) { verdict.is_valid == is_possible(matrix) }

  if has_factor(matrix, []) { return :definite }

  // The first asset that has no factor is left with a negative variance once it's hedged.
  leading = cholesky.leading(matrix, matrix.assets(), cholesky.margin(matrix.size()))
  if leading.size() < matrix.size() {
    if certificate.shows_impossible(matrix, leading.hedged(matrix, leading.size())) {
      return :impossible
    }
  }

  portfolios = riskless.find(matrix)
  if portfolios.is_empty() { return verdict_by_weakest(matrix, []) }
  if has_factor(matrix, portfolios) { return :singular }
  verdict_by_weakest(matrix, portfolios) else verdict_by_weakest(matrix, [])
}

fn verdict_by_weakest(matrix: Matrix, portfolios: [riskless.Riskless]) -> Verdict? {
  claim if result is some(verdict) { verdict.is_valid == is_possible(matrix) }

  weakest = cholesky.weakest(matrix, riskless.hedged_assets(portfolios))
  if certificate.shows_impossible(matrix, weakest) { return :impossible }
  if not certificate.shows_barely_possible(matrix, portfolios, weakest) { return none }
  if portfolios.is_empty() { :definite } else { :singular }
}

fn has_factor(matrix: Matrix, portfolios: [riskless.Riskless]) -> Bool {
  claim if result { is_possible(matrix) }

  raised = riskless.hedged_assets(portfolios)
  cholesky.factor(matrix, matrix.assets(), -cholesky.margin(matrix.size()), raised) is some(lower)
    and certificate.shows_possible(matrix, portfolios, lower)
}
