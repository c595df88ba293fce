// Algebra about the values that one entry can take.
part of variance

// Each portfolio's variance is a straight line in the cell's value.
pub proof fn possible_between(matrix: Matrix, cell: Cell, low: Int, value: Int, high: Int) {
  require cell.row < matrix.size(), low <= value <= high
  require is_possible_with(matrix, cell, low), is_possible_with(matrix, cell, high)
  claim is_possible_with(matrix, cell, value)
  prove every held: Holdings {
    variance(with_value(matrix, cell, value), held.weights, matrix.size()) >= 0
  } by {
    variance_is_line(matrix, cell, low, held.weights)
    variance_is_line(matrix, cell, value, held.weights)
    variance_is_line(matrix, cell, high, held.weights)
  }
}

spec fn slope(cell: Cell, w: [Int]) -> Int { 2 * item(w, cell.row) * item(w, cell.column) }

proof fn variance_is_line(matrix: Matrix, cell: Cell, value: Int, w: [Int]) {
  require cell.row < matrix.size()
  claim variance(with_value(matrix, cell, value), w, matrix.size())
    == variance(triangle(matrix), w, matrix.size())
      + slope(cell, w) * value
      - slope(cell, w) * matrix.at(cell)

  bump_changes_variance(
    with_value(matrix, cell, value),
    triangle(matrix),
    cell.row,
    cell.column,
    value - matrix.at(cell),
    w,
    matrix.size(),
  )
}

// A pair of assets is possible exactly if it has no negative variance or determinant.
pub proof fn pair_is_semidefinite(a: [List<Int>]) {
  claim is_semidefinite(a, 2)
    == (entry(a, 0, 0) >= 0
      and entry(a, 1, 1) >= 0
      and entry(a, 1, 0) * entry(a, 1, 0) <= entry(a, 0, 0) * entry(a, 1, 1))

  (first, shared, second) = (entry(a, 0, 0), entry(a, 1, 0), entry(a, 1, 1))
  if first < 0 {
    variance_of_pair(a, [1, 0])
  } else if second < 0 {
    negative_pivot(a, 1)
  } else if shared * shared <= first * second {
    prove every held: Holdings { variance(a, held.weights, 2) >= 0 } by {
      square_is_completed(first, shared, second, item(held.weights, 0), item(held.weights, 1))
    }
  } else if second == 0 {
    zero_pivot_with_covariance(a, 1, 0)
  } else {
    prove variance(a, [second, -shared], 2) == second * (first * second - shared * shared)
  }
}

proof fn variance_of_pair(a: [List<Int>], w: [Int]) {
  claim variance(a, w, 2)
    == entry(a, 0, 0) * item(w, 0) * item(w, 0)
      + 2 * entry(a, 1, 0) * item(w, 0) * item(w, 1)
      + entry(a, 1, 1) * item(w, 1) * item(w, 1)
}

proof fn square_is_completed(first: Int, shared: Int, second: Int, x: Int, y: Int) {
  require first >= 0, second >= 0, shared * shared <= first * second
  claim first * x * x + 2 * shared * x * y + second * y * y >= 0

  if second > 0 {
    // Multiplied by `second`, it's a square plus the determinant times another.
    root = shared * x + second * y
    prove second * (first * x * x + 2 * shared * x * y + second * y * y)
      == root * root + (first * second - shared * shared) * (x * x)
    factor_is_not_negative(second, first * x * x + 2 * shared * x * y + second * y * y)
  }
}

proof fn factor_is_not_negative(positive: Int, factor: Int) {
  require positive > 0, positive * factor >= 0
  claim factor >= 0
}

pub proof fn is_within_root(x: Int, root: Int, square: Int) {
  require root >= 0, root * root <= square < (root + 1) * (root + 1)
  claim (x * x <= square) == (-root <= x <= root)
}

// Whether asset i of `a` is asset `assets[i]` of `b`, which has `size` assets.
pub spec fn is_submatrix(a: [List<Int>], b: [List<Int>], size: Int, assets: [Int]) -> Bool {
  every i in 0..assets.size { 0 <= assets[i] < size } and every i in 0..assets.size, j in 0..=i {
    entry(a, i, j) == mirrored(b, assets[i], assets[j])
  }
}

pub proof fn submatrix_is_semidefinite(a: [List<Int>], b: [List<Int>], size: Int, assets: [Int]) {
  require is_submatrix(a, b, size, assets)
  claim if is_semidefinite(b, size) { is_semidefinite(a, assets.size) }

  signs = assets.map(_ => 1)
  copies_are_semidefinite(a, b, size, assets, signs, assets.size)
}

pub proof fn order_is_ignored(a: [List<Int>], b: [List<Int>], size: Int, order: [Int]) {
  require size >= 0, is_submatrix(a, b, size, order), every asset in 0..size { order.has(asset) }
  claim is_semidefinite(a, order.size) == is_semidefinite(b, size)

  positions = range_list(0, size).map(asset => order.find(asset) else 0)

  submatrix_is_semidefinite(b, a, order.size, positions)
}

// Moving an entry's two assets to the front doesn't change what can be added to it.
pub proof fn moving_keeps_bumps(
  a: [List<Int>],
  b: [List<Int>],
  size: Int,
  order: [Int],
  extra: Int,
) {
  require order.size >= 2,
    is_submatrix(a, b, size, order),
    every asset in 0..size { order.has(asset) }
  require order[1] < order[0],
    every i in 2..order.size { order[i] != order[0] and order[i] != order[1] }
  claim is_semidefinite(bumped(a, 1, 0, extra, order.size), order.size)
    == is_semidefinite(bumped(b, order[0], order[1], extra, size), size)

  order_is_ignored(
    bumped(a, 1, 0, extra, order.size),
    bumped(b, order[0], order[1], extra, size),
    size,
    order,
  )
}
