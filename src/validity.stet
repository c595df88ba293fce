// Whether a matrix is valid, which it is if it has no negative eigenvalue. There's no tolerance.
import ./certificate
import ./cholesky
import ./eigen { Eigenpair }
import ./elimination
import ./floats
import ./matrix { Matrix }
import ./riskless
import ./variance { is_possible }

// A singular matrix is valid, but has an eigenvalue of exactly 0.
pub table Verdict | is_valid: Bool {
  definite        | true
  singular        | true
  impossible      | false
}

// The verdict is exact. The eigenvalue is an estimate.
pub data Check { verdict: Verdict, smallest: Eigenpair }

pub fn check(matrix: Matrix) -> Check {
  require matrix.size() > 0
  claim result.verdict.is_valid == is_possible(matrix)

  pairs = eigen.decompose(floats.of_matrix(matrix))
  Check { verdict: judge(matrix, pairs), smallest: pairs[0] }
}

// The verdict alone, which is quicker without the eigenvalues.
pub fn is_valid(matrix: Matrix) -> Bool {
  claim result == is_possible(matrix)

  settle(matrix).is_valid
}

fn judge(matrix: Matrix, pairs: [Eigenpair]) -> Verdict {
  claim result.is_valid == is_possible(matrix)

  if certificate.shows_definite(matrix, pairs) { return :definite }
  if certificate.shows_impossible(matrix, pairs[0].vector) { return :impossible }
  settle(matrix)
}

// It tells a singular matrix from a definite one too.
pub fn settle(matrix: Matrix) -> Verdict {
  claim result.is_valid == is_possible(matrix)

  if judge_by_factors(matrix) is some(verdict) { return verdict }

  remainder = elimination.eliminate(matrix, 0) else return :impossible
  if remainder.is_singular { :singular } else { :definite }
}

// Apart from the riskless portfolios with simple weights, this can settle one eigenvalue that's
// near 0, down to about 1e-20. It returns none if there are more, or if that one is nearer.
pub fn judge_by_factors(matrix: Matrix) -> Verdict? {
  claim if result is some(verdict) { verdict.is_valid == is_possible(matrix) }

  if has_factor(matrix, []) { return :definite }

  // The first asset that has no factor is left with a negative variance once it's hedged.
  leading = cholesky.leading(matrix, matrix.assets(), cholesky.margin(matrix.size()))
  if leading.size() < matrix.size() {
    if certificate.shows_impossible(matrix, leading.hedged(matrix, leading.size())) {
      return :impossible
    }
  }

  portfolios = riskless.find(matrix)
  if portfolios.is_empty() { return judge_by_weakest(matrix, []) }
  if has_factor(matrix, portfolios) { return :singular }
  judge_by_weakest(matrix, portfolios) else judge_by_weakest(matrix, [])
}

fn judge_by_weakest(matrix: Matrix, portfolios: [riskless.Riskless]) -> Verdict? {
  claim if result is some(verdict) { verdict.is_valid == is_possible(matrix) }

  weakest = cholesky.weakest(matrix, riskless.hedged_assets(portfolios))
  if certificate.shows_impossible(matrix, weakest) { return :impossible }
  if not certificate.shows_barely_possible(matrix, portfolios, weakest) { return none }
  if portfolios.is_empty() { :definite } else { :singular }
}

fn has_factor(matrix: Matrix, portfolios: [riskless.Riskless]) -> Bool {
  claim if result { is_possible(matrix) }

  raised = riskless.hedged_assets(portfolios)
  cholesky.factor(matrix, matrix.assets(), -cholesky.margin(matrix.size()), raised) is some(lower)
    and certificate.shows_possible(matrix, portfolios, lower)
}
