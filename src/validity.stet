// Whether a matrix is valid, which it is if it has no negative eigenvalue. There's no tolerance.
import ./certificate
import ./eigen { Eigenpair }
import ./elimination
import ./floats
import ./matrix { Matrix }
import ./twins
import ./variance { is_possible }

// A singular matrix is valid, but has an eigenvalue of exactly 0.
pub table Verdict | is_valid: Bool {
  definite        | true
  singular        | true
  impossible      | false
}

// The verdict is exact. The eigenvalue is an estimate.
pub data Check { verdict: Verdict, smallest: Eigenpair }

pub fn check(matrix: Matrix) -> Check {
  require matrix.size() > 0
  claim result.verdict.is_valid == is_possible(matrix)

  pairs = eigen.decompose(floats.of_matrix(matrix))
  Check { verdict: judge(matrix, pairs), smallest: pairs[0] }
}

pub fn is_valid(matrix: Matrix) -> Bool {
  claim result == is_possible(matrix)

  check(matrix).verdict.is_valid
}

fn judge(matrix: Matrix, pairs: [Eigenpair]) -> Verdict {
  claim result.is_valid == is_possible(matrix)

  if certificate.shows_definite(matrix, pairs) { return :definite }
  if certificate.shows_impossible(matrix, pairs[0].vector) { return :impossible }
  if is_singular_only_by_twins(matrix) { return :singular }

  remainder = elimination.eliminate(matrix, 0) else return :impossible
  if remainder.is_singular { :singular } else { :definite }
}

// Twins are the usual reason for an eigenvalue of 0, and this is far quicker than elimination.
fn is_singular_only_by_twins(matrix: Matrix) -> Bool {
  claim if result { is_possible(matrix) }

  families = twins.find(matrix, _ => true)
  if families.distinct.size == matrix.size() { return false }

  distinct = matrix.block(families.distinct)
  twins.expand(distinct, families.origins) == matrix
    and certificate.shows_definite(distinct, eigen.decompose(floats.of_matrix(distinct)))
}
