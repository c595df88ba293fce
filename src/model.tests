// A slow, plain definition of validity, from the textbook: a symmetric matrix has no negative
// eigenvalue exactly if no set of its assets has a negative determinant. It's for up to six assets.
import ./matrix { Matrix }

fn determinant(matrix: Matrix, rows: [Size], columns: [Size]) -> i128 {
  if rows.is_empty() { return 1 }
  var total: i128 = 0
  for at, column in columns {
    minor = determinant(matrix, rows[1..], columns.filter(other => other != column))
    total += minor * matrix.get(rows[0], column) * (if at % 2 == 0 { 1 } else { -1 })
  }

  total
}

pub fn is_possible_among(matrix: Matrix, assets: [Size]) -> Bool {
  for chosen in 1..1 << assets.size {
    var subset = List<Size>()
    for at, asset in assets {
      if ((chosen >> at) & 1) == 1 { subset.push(asset) }
    }

    if determinant(matrix, subset, subset) < 0 { return false }
  }

  true
}

fn all_assets(matrix: Matrix) -> List<Size> { List.filled_by(matrix.size(), asset => asset) }

pub fn is_possible(matrix: Matrix) -> Bool { is_possible_among(matrix, all_assets(matrix)) }

pub fn is_singular(matrix: Matrix) -> Bool {
  determinant(matrix, all_assets(matrix), all_assets(matrix)) == 0
}
