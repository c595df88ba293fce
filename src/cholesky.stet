// Cholesky factors in floats, which take about a twentieth of the time that eigenvectors do.
import ./floats { dot }
import ./matrix { Matrix }

// The factor of the submatrix of `assets`, with `shift` added to its diagonal.
pub type Factor { assets: List<Size> = [], pub readonly rows: List<List<F64>> = [], shift: F64 }

// A shift that's several times larger than anything that rounding can do to an eigenvalue. So if
// there's no factor after adding it, the submatrix is impossible, and if there's still one after
// subtracting it, the submatrix is valid.
pub fn slack(size: Size) -> F64 { 4.0 * F64(size + 2).powi(2) * F64.epsilon() }

// A smaller shift, which is enough for `certificate` in practice. An answer that rests on it has to
// be checked there.
pub fn margin(size: Size) -> F64 { 32.0 * F64(size + 2) * F64.epsilon() }

const inverse_iterations = 5

// Returns none unless every eigenvalue of the shifted submatrix is above 0. Each asset in `raised`
// has 1 more on the diagonal.
pub fn factor(matrix: Matrix, assets: [Size], shift: F64, raised: [Size] = []) -> Factor? {
  lower = leading(matrix, assets, shift, raised)
  if lower.size() == assets.size { lower } else { none }
}

// The factor of as many of the first assets as have one.
pub fn leading(matrix: Matrix, assets: [Size], shift: F64, raised: [Size] = []) -> Factor {
  var lower = Factor.new(shift)
  for asset in assets {
    loadings = lower.loadings(matrix, asset)
    variance = lower.own_variance(loadings) + if raised.has(asset) { 1.0 } else { 0.0 }
    if not variance > 0.0 { break }
    lower.add(asset, loadings, variance)
  }

  lower
}

// The portfolio with the least variance for its size, if that's very near 0. If it's well below,
// this is some portfolio with a negative variance. `raised` is as for `factor`.
pub fn weakest(matrix: Matrix, raised: [Size]) -> List<F64> {
  lower = leading(matrix, matrix.assets(), margin(matrix.size()), raised)
  if lower.size() < matrix.size() { return lower.hedged(matrix, lower.size()) }

  // Each solve magnifies the weakest portfolio far more than any other. The start is irregular, so
  // that it has some of each.
  var weights = List.filled_by(matrix.size(), asset => F64(asset + 1).sin())
  for _ in 0..inverse_iterations {
    weights = floats.unit(lower.solve_back(lower.solve(weights)))
  }

  weights
}

pub fn Factor.new(shift: F64) -> Factor { Factor { shift } }

pub fn Factor.add(edit self, asset: Size, take loadings: List<F64>, own_variance: F64) {
  loadings.push(own_variance.sqrt())
  @rows.push(loadings)
  @assets.push(asset)
}

pub fn Factor.size(self) -> Size { @rows.size }

// The part of another asset that the factor's assets explain.
pub fn Factor.loadings(self, matrix: Matrix, asset: Size) -> List<F64> {
  @solve(@assets.map(other => floats.of_correlation(matrix.get(asset, other))))
}

// The variance that an asset with these loadings has left.
pub fn Factor.own_variance(self, loadings: [F64]) -> F64 { 1.0 + @shift - dot(loadings, loadings) }

// The portfolio that holds 1 of another asset, and hedges it as well as the factor's assets can.
pub fn Factor.hedged(self, matrix: Matrix, asset: Size) -> List<F64> {
  var weights = List.filled(matrix.size(), 0.0)
  weights[asset] = 1.0
  for at, weight in @solve_back(@loadings(matrix, asset)) { weights[@assets[at]] = -weight }
  weights
}

// The vector that the factor takes to `vector`.
pub fn Factor.solve(self, take vector: List<F64>) -> List<F64> {
  for at, row in @rows {
    vector[at] = (vector[at] - dot(vector[..at], row[..at])) / row[at]
  }

  vector
}

// The same for the factor's transpose.
fn Factor.solve_back(self, take vector: List<F64>) -> List<F64> {
  for at, row in reverse @rows {
    part = vector[at] / row[at]
    vector[at] = part
    floats.add_scaled(edit vector[..at], -part, row[..at])
  }

  vector
}
