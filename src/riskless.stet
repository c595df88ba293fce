// Looks for the portfolios that make a matrix exactly singular, such as equal amounts of three
// assets that have -0.5 with each other. They're guesses from floats, for `certificate` to check.
import ./cholesky { Factor }
import ./matrix { Matrix }

// A portfolio that has no variance. It holds `asset`, and hedges it with earlier assets.
pub data Riskless { asset: Size, weights: List<Int> }

// A variance below this is taken to be 0, but for rounding.
const negligible_variance = 1e-9

// A float can't tell fractions apart if their denominators are much larger than this.
const max_denominator = 1_000_000

// How far a weight may be from its fraction, for each unit of the portfolio's largest weight. A
// coarse one bears with the rounding of a basis that's near the edge, and a fine one tells more
// fractions apart.
const tolerances = [1e-6, 1e-8, 1e-10, 1e-12]

// Returns one for each asset that the earlier ones explain fully, if its weights are simple
// fractions.
pub fn find(matrix: Matrix) -> List<Riskless> {
  var basis = Factor.new(0.0), found = List<Riskless>()
  for asset in matrix.assets() {
    loadings = basis.loadings(matrix, asset)
    variance = basis.own_variance(loadings)
    if variance > negligible_variance {
      basis.add(asset, loadings, variance)
    } else if exact_weights(matrix, basis.hedged(matrix, asset)) is some(weights) {
      found.push(Riskless { asset, weights })
    }
  }

  found
}

pub fn hedged_assets(portfolios: [Riskless]) -> List<Size> {
  portfolios.map(portfolio => portfolio.asset)
}

fn exact_weights(matrix: Matrix, estimates: [F64]) -> List<Int>? {
  for tolerance in tolerances {
    weights = whole_numbers(estimates, tolerance) else continue
    held = matrix.assets().filter(asset => weights[asset] != 0)
    if held.all(a => held.sum(b => i128(matrix.get(a, b)) * weights[b]) == 0) { return weights }
  }

  none
}

// Multiplies the weights by their common denominator.
fn whole_numbers(weights: [F64], tolerance: F64) -> List<Int>? {
  largest = weights.map(weight => weight.abs()).max() else 0.0
  if not largest <= F64(max_denominator) { return none }

  var common = 1
  for weight in weights {
    common *= try denominator(weight * F64(common), tolerance * largest * F64(common))
    if common > max_denominator { return none }
  }

  weights.map(weight => (weight * F64(common)).round().to_int() else panic("both are limited"))
}

// The denominator of the first convergent of `number` that's within `error` of it.
fn denominator(number: F64, error: F64) -> Int? {
  var earlier = 0.0, latest = 1.0, rest = number - number.floor()
  while (number * latest - (number * latest).round()).abs() > error * latest {
    term = (1.0 / rest).floor()
    (earlier, latest, rest) = (latest, term * latest + earlier, 1.0 / rest - term)
  }

  latest.to_int(1, max_denominator)
}
