// Finds groups of assets whose correlations with each other can't all be true.
import ./cholesky
import ./correlation { one }
import ./matrix { Cell, Matrix }
import ./validity
import ./variance { is_possible, is_possible_among, triangle }

// The correlations among these assets are impossible, and wouldn't be if any one were left out.
pub data Conflict { assets: List<Size> }

pub fn Conflict.cells(self) -> List<Cell> {
  var cells = List<Cell>()
  for row in @assets {
    for column in @assets {
      if column < row { cells.push(Cell { row, column }) }
    }
  }

  cells
}

// One wrong cell can spoil a great many groups, so this returns only groups that have no cell in
// common. Each of them needs a change of its own. Groups of three are the easiest to understand,
// and come first. Larger ones are looked for among the assets that are in no group yet.
pub fn find(matrix: Matrix) -> List<Conflict> {
  claim result.is_empty() == is_possible(matrix)
  claim are_impossible(result, matrix)

  var found = triples(matrix)
  loop {
    others = unlisted(matrix, found)
    if is_valid_among(matrix, others) { break }
    found.push(shrink(matrix, others))
  }

  for conflict in found {
    if is_valid_among(matrix, conflict.assets) { panic("a conflict is impossible") }
  }

  found
}

pub spec fn are_impossible(found: [Conflict], matrix: Matrix) -> Bool {
  every conflict in found { not is_possible_among(matrix, conflict.assets) }
}

fn unlisted(matrix: Matrix, found: [Conflict]) -> List<Size> {
  claim if found.is_empty() {
    every asset in 0..matrix.size() { result.has(asset) }
  }

  matrix.assets().filter(asset => not found.any(conflict => conflict.assets.has(asset)))
}

fn is_valid_among(matrix: Matrix, assets: [Size]) -> Bool {
  require assets.all(asset => asset < matrix.size())
  claim result == is_possible_among(matrix, assets)
  claim if is_possible(matrix) { result }
  claim if result and every asset in 0..matrix.size() { assets.has(asset) } { is_possible(matrix) }

  submatrix = matrix.submatrix(assets)
  spec positions = assets.map(asset => Int(asset))
  proof variance.equals_are_semidefinite(
    triangle(submatrix),
    variance.picked(triangle(matrix), assets),
    assets.size,
  )
  proof variance.submatrix_is_semidefinite(
    triangle(submatrix),
    triangle(matrix),
    matrix.size(),
    positions,
  )
  prove if every asset in 0..matrix.size() { assets.has(asset) } {
    is_possible(submatrix) == is_possible(matrix)
  } by {
    variance.order_is_ignored(triangle(submatrix), triangle(matrix), matrix.size(), positions)
  }

  validity.is_valid(submatrix)
}

type Triple { conflict: Conflict, determinant: Int }

// The worst come first.
fn triples(matrix: Matrix) -> List<Conflict> {
  rows = matrix.assets().map(row => matrix.assets().map(column => matrix.get(row, column)))
  var candidates = List<Triple>()
  for a in 0..rows.size {
    for b in 0..a {
      if worst_triple(rows, a, b) is some(triple) { candidates.push(triple) }
    }
  }

  candidates.sort_by_int(triple => triple.determinant)
  var chosen = List<Conflict>(), used = Set<Cell>()
  for triple in take candidates {
    cells = triple.conflict.cells()
    if cells.any(cell => used.has(cell)) { continue }
    used.extend(cells)
    chosen.push(triple.conflict)
  }

  chosen
}

// Three assets are impossible exactly if their determinant is negative. It's 0 if c is a or b.
fn worst_triple(rows: [List<correlation.Correlation>], a: Size, b: Size) -> Triple? {
  ab = rows[a][b]
  var worst: Size = a, lowest = 0
  for c, ac in rows[a] {
    bc = rows[b][c]
    determinant = one * (one * one - ab * ab - ac * ac - bc * bc) + 2 * ab * ac * bc
    if determinant < lowest { (worst, lowest) = (c, determinant) }
  }

  if lowest == 0 { return none }
  Triple { conflict: Conflict { assets: [a, b, worst].sorted() }, determinant: lowest }
}

// Cuts an impossible set of assets down until it has none to spare. It favors those that weigh most
// in the portfolio with the most negative variance.
fn shrink(matrix: Matrix, assets: [Size]) -> Conflict {
  weights = validity.verdict_with_eigenvalue(matrix.submatrix(assets)).smallest.vector
  ranked =
    List.filled_by(assets.size, at => at).sorted_by(at => -weights[at].abs()).map(at => assets[at])

  counts = List.filled_by(ranked.size, count => count)
  var kept = copy ranked[..counts.partition_point(count => can_hold(matrix, ranked[..count]))]
  for at in reverse 0..kept.size {
    asset = kept.remove(at)
    if can_hold(matrix, kept) { kept.insert(at, asset) }
  }

  Conflict { assets: kept.sorted() }
}

// The same as `is_valid_among`, but quicker, since it trusts floats unless it's very near the edge.
fn can_hold(matrix: Matrix, assets: [Size]) -> Bool {
  slack = cholesky.slack(assets.size)
  if cholesky.factor(matrix, assets, -slack) is not none { return true }
  cholesky.factor(matrix, assets, slack) is not none and is_valid_among(matrix, assets)
}
