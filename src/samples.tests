// Matrices for the other tests.
import random
import ./correlation { Correlation, one }
import ./floats
import ./matrix { Matrix }

pub fn uniform(size: Size, value: Correlation) -> Matrix { Matrix.filled_by(size, (_, _) => value) }

pub fn triple(ab: Correlation, ac: Correlation, bc: Correlation) -> Matrix {
  Matrix.from_rows([[], [ab], [ac, bc]])
}

// The correlations of assets that are driven by so many random factors. With fewer factors than
// assets it's singular before it's rounded, and so very near the edge.
pub fn from_factors(size: Size, factors: Size, seed: u64) -> Matrix {
  var rng = random.new(seed)
  loads = List.filled_by(size, _ => List.filled_by(factors, _ => rng.float() - 0.4))
  lengths = loads.map(load => floats.dot(load, load).sqrt())
  Matrix.filled_by(size, (a, b) => {
    cosine = floats.dot(loads[a], loads[b]) / (lengths[a] * lengths[b])
    (cosine * F64(one)).round().to_int(-one, one) else panic("a cosine is from -1 to 1")
  })
}

// It's invalid, with an eigenvalue of about -1e-14. The first three assets have a riskless
// portfolio of 336, 527 and -625, whose covariance with the fourth is one last place.
pub fn barely_impossible() -> Matrix { Matrix.from_rows([[], [0], [5376, 8432], [5, -2, 1]]) }

// These values often give a matrix that's exactly singular.
const round_values = [0, 0, 0, 5000, 5000, -5000, 6000, 8000, -8000, 2800, 9600, one, -one]

// A matrix of up to six assets, which may be valid, singular or invalid, and is often near the
// edge.
pub fn small(seed: u64) -> Matrix {
  var rng = random.new(seed)
  size = 2 + rng.below(5)
  match rng.below(4) {
    0 => Matrix.filled_by(size, (_, _) => round_values[rng.below(round_values.size)])
    1 => Matrix.filled_by(size, (_, _) => rng.below(14_001) - 7000)
    2 => with_copies(from_factors(3, 2 + rng.below(3), seed), size, edit rng)
    else => from_factors(size, 1 + rng.below(size + 2), seed)
  }
}

// Each asset is one of `base`'s, or its opposite.
fn with_copies(base: Matrix, size: Size, edit rng: random.Rng) -> Matrix {
  copies = List.filled_by(size, _ => (rng.below(base.size()), 1 - 2 * rng.below(2)))
  Matrix.filled_by(size, (a, b) => copies[a].1 * copies[b].1 * base.get(copies[a].0, copies[b].0))
}

// Ways for a large matrix to be valid and exactly singular.
pub type Singular =
  | trio_alone       // three assets have -0.5 with each other, and every other cell is 0
  | trio_in_market   // the same three, whose correlations with each other asset add up to 0
  | edge_in_market   // 0.9, 0.9 and 0.62, beside a market
  | twins_in_market  // a third of the assets are copies
  | all_equal        // `size - 1` has to divide 10,000
  | two_factors      // all but two eigenvalues are 0

const unit_vectors = [(100, 0), (0, 100), (60, 80), (-80, 60), (28, 96), (96, -28), (-60, 80)]

// The assets are shuffled.
pub fn large_singular(kind: Singular, size: Size, seed: u64) -> Matrix {
  var rng = random.new(seed)
  market = from_factors(size, 2 * size, seed)
  matrix = match kind {
    :trio_alone => Matrix.filled_by(size, (row, _) => if row < 3 { -5000 } else { 0 })
    :trio_in_market => Matrix.filled_by(size, (row, column) => {
      (first, second) = (market.get(row, 0) / 20, market.get(row, 1) / 20)
      if row < 3 {
        -5000
      } else if column < 3 {
        [first, second, -first - second][column]
      } else {
        market.get(row, column)
      }
    })
    :edge_in_market => Matrix.filled_by(size, (row, column) => {
      if row < 3 {
        triple(9000, 9000, 6200).get(row, column)
      } else if column < 3 {
        0
      } else {
        market.get(row, column)
      }
    })
    :twins_in_market => market.submatrix(List.filled_by(size, at => at % (size * 2 / 3)))
    :all_equal => uniform(size, -one / (size - 1))
    :two_factors => {
      loads = List.filled_by(size, _ => unit_vectors[rng.below(unit_vectors.size)])
      Matrix.filled_by(size, (a, b) => loads[a].0 * loads[b].0 + loads[a].1 * loads[b].1)
    }
  }

  var order = matrix.assets()
  rng.shuffle(edit order)
  matrix.submatrix(order)
}

// A market whose smallest eigenvalue is very near 0, and isn't 0. Its first `links` assets are a
// chain, in which each takes 0.96 of its risk from the one before it. So each link brings the
// eigenvalue about twelve times nearer, and 14 bring it to about 1e-15. If it isn't valid, the last
// link takes a little more than there is.
pub fn near_edge(size: Size, links: Size, is_valid: Bool, seed: u64) -> Matrix {
  var rng = random.new(seed)
  market = from_factors(size, 4 * size, seed)

  // These are each asset's loadings on the links' own risks, in hundredths.
  loads = List.filled_by(size, asset => List.filled_by(links, link => {
    if asset >= links { return rng.below(5) - 2 }
    if asset == link {
      return if asset == 0 { 100 } else { 28 }
    }

    if asset != link + 1 { return 0 }
    (if asset == links - 1 and not is_valid { 101 } else { 96 }) * (1 - 2 * rng.below(2))
  }))

  Matrix.filled_by(size, (row, column) => {
    if column >= links { return market.get(row, column) }
    List.filled_by(links, link => loads[row][link] * loads[column][link]).sum()
  })
}

pub fn shuffled(matrix: Matrix, seed: u64) -> Matrix {
  var rng = random.new(seed), order = matrix.assets()
  rng.shuffle(edit order)
  matrix.submatrix(order)
}

// Assets in a line, such as futures by expiry, whose correlation depends on how far apart they are.
pub fn curve(size: Size, at_distance: fn(F64) -> F64) -> Matrix {
  Matrix.filled_by(size, (row, column) => {
    (at_distance(F64(row - column)) * F64(one)).round().to_int_clamped(-one, one)
  })
}
