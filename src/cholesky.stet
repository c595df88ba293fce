// Cholesky factors in floats, which take about a twentieth of the time that eigenvectors do.
import ./floats { dot }
import ./matrix { Matrix }

// The factor of the block of `assets`, with `shift` added to its diagonal.
pub type Factor { assets: List<Size> = [], pub readonly rows: List<List<F64>> = [], shift: F64 }

// A shift that's several times larger than anything that rounding can do to an eigenvalue. So if
// there's no factor after adding it, the block is impossible, and if there's still one after
// subtracting it, the block is valid.
pub fn slack(size: Size) -> F64 { 4.0 * F64(size + 2).powi(2) * F64.epsilon() }

// A smaller shift, which is enough for `certificate` in practice. An answer that rests on it has to
// be checked there.
pub fn margin(size: Size) -> F64 { 32.0 * F64(size + 2) * F64.epsilon() }

// Returns none unless every eigenvalue of the shifted block is above 0. Each asset in `raised` has
// 1 more on the diagonal.
pub fn factor(matrix: Matrix, assets: [Size], shift: F64, raised: [Size] = []) -> Factor? {
  lower = leading(matrix, assets, shift, raised)
  if lower.size() == assets.size { lower } else { none }
}

// The factor of as many of the first assets as have one.
pub fn leading(matrix: Matrix, assets: [Size], shift: F64, raised: [Size] = []) -> Factor {
  var lower = Factor.new(shift)
  for asset in assets {
    loadings = lower.loadings(matrix, asset)
    variance = lower.own_variance(loadings) + if raised.has(asset) { 1.0 } else { 0.0 }
    if not variance > 0.0 { break }
    lower.add(asset, loadings, variance)
  }

  lower
}

pub fn Factor.new(shift: F64) -> Factor { Factor { shift } }

pub fn Factor.add(edit self, asset: Size, take loadings: List<F64>, own_variance: F64) {
  loadings.push(own_variance.sqrt())
  @rows.push(loadings)
  @assets.push(asset)
}

pub fn Factor.size(self) -> Size { @rows.size }

// The part of another asset that the factor's assets explain.
pub fn Factor.loadings(self, matrix: Matrix, asset: Size) -> List<F64> {
  var found = List<F64>()
  for at, row in @rows {
    target = floats.of_correlation(matrix.get(asset, @assets[at]))
    found.push((target - dot(found, row[..at])) / row[at])
  }

  found
}

// The variance that an asset with these loadings has left.
pub fn Factor.own_variance(self, loadings: [F64]) -> F64 { 1.0 + @shift - dot(loadings, loadings) }

// The portfolio that holds 1 of another asset, and hedges it as well as the factor's assets can.
pub fn Factor.hedged(self, matrix: Matrix, asset: Size) -> List<F64> {
  var weights = List.filled(matrix.size(), 0.0), unhedged = @loadings(matrix, asset)
  weights[asset] = 1.0
  for at, row in reverse @rows {
    weight = -unhedged[at] / row[at]
    weights[@assets[at]] = weight
    floats.add_scaled(edit unhedged[..at], weight, row[..at])
  }

  weights
}
