// Why a step of elimination keeps a matrix possible, or impossible. The pivot is entry (k, k).
part of variance

// The first `count` holdings times `factor`, and then `last`.
spec fn extended(w: [Int], factor: Int, count: Int, last: Int) -> [Int] {
  require count >= 0
  claim is_scaled(result, w, factor, count) and item(result, count) == last

  range_list(0, count).map(j => factor * item(w, j)) + [last]
}

spec fn is_scaled(after: [Int], w: [Int], factor: Int, count: Int) -> Bool {
  every j in 0..count { item(after, j) == factor * item(w, j) }
}

proof fn scaling_dot(x: [Int], after: [Int], w: [Int], factor: Int, count: Int) {
  require is_scaled(after, w, factor, count)
  claim dot(x, after, count) == factor * dot(x, w, count)

  if count > 0 { scaling_dot(x, after, w, factor, count - 1) }
}

proof fn scaling_variance(a: [List<Int>], after: [Int], w: [Int], factor: Int, count: Int) {
  require is_scaled(after, w, factor, count)
  claim variance(a, after, count) == factor * factor * variance(a, w, count)

  if count > 0 {
    scaling_variance(a, after, w, factor, count - 1)
    scaling_dot(row(a, count - 1), after, w, factor, count - 1)
  }
}

proof fn variance_of_extended(a: [List<Int>], w: [Int], factor: Int, k: Int, last: Int) {
  require k >= 0
  claim variance(a, extended(w, factor, k, last), k + 1)
    == factor * factor * variance(a, w, k)
      + 2 * last * factor * dot(row(a, k), w, k)
      + entry(a, k, k) * last * last

  scaling_variance(a, extended(w, factor, k, last), w, factor, k)
  scaling_dot(row(a, k), extended(w, factor, k, last), w, factor, k)
}

pub proof fn negative_pivot(a: [List<Int>], k: Int) {
  require k >= 0, entry(a, k, k) < 0
  claim not is_semidefinite(a, k + 1)

  variance_of_extended(a, [], 0, k, 1)
}

// Holding enough of an asset that has no variance outweighs the variance of asset j.
pub proof fn zero_pivot_with_covariance(a: [List<Int>], k: Int, j: Int) {
  require 0 <= j < k, entry(a, k, k) == 0, entry(a, k, j) != 0
  claim not is_semidefinite(a, k + 1)

  w = bought([], j, 1, k)
  nothing_held(a, row(a, k), j, k)
  buying_changes_variance(a, w, [], j, 1, k)
  buying_changes_dot(row(a, k), w, [], j, 1, k)
  enough = entry(a, j, j).abs() + 1
  last = if entry(a, k, j) > 0 { -enough } else { enough }
  variance_of_extended(a, w, 1, k, last)
}

// `b` is `a` without its last row, which is all zeros.
pub proof fn zero_row(a: [List<Int>], b: [List<Int>], k: Int) {
  require k >= 0, splits(1, a, 1, b, [], k), every j in 0..=k { entry(a, k, j) == 0 }
  claim is_semidefinite(a, k + 1) == is_semidefinite(b, k)
  prove every held: Holdings {
    variance(a, held.weights, k + 1) == variance(b, held.weights, k)
  } by {
    adds_square(1, a, 1, b, [], held.weights, k)
    dot_is_linear([], [], [], held.weights, 1, 0, 0, k)
    dot_is_linear(row(a, k), [], [], held.weights, 1, 0, 0, k)
  }
}

// This completes the square.
proof fn pivot_forward(a: [List<Int>], d: Int, b: [List<Int>], w: [Int], k: Int) {
  require k >= 0, entry(a, k, k) > 0, d > 0, splits(entry(a, k, k), a, d, b, row(a, k), k)
  claim if variance(b, w, k) >= 0 { variance(a, w, k + 1) >= 0 }

  pivot = entry(a, k, k)
  adds_square(pivot, a, d, b, row(a, k), w, k)
  root = dot(row(a, k), w, k) + pivot * item(w, k)
  prove pivot * variance(a, w, k + 1) == d * variance(b, w, k) + root * root
}

// The last asset is held in the amount that makes the square 0.
proof fn pivot_backward(a: [List<Int>], d: Int, b: [List<Int>], w: [Int], k: Int) {
  require k >= 0, entry(a, k, k) > 0, d > 0, splits(entry(a, k, k), a, d, b, row(a, k), k)
  claim if variance(b, w, k) < 0 { not is_semidefinite(a, k + 1) }

  if variance(b, w, k) < 0 {
    pivot = entry(a, k, k)
    hedge = -dot(row(a, k), w, k)
    adds_square(pivot, a, d, b, row(a, k), w, k)
    variance_of_extended(a, w, pivot, k, hedge)

    // Both factors are positive, so this portfolio's variance is negative too.
    prove variance(a, extended(w, pivot, k, hedge), k + 1) == pivot * (d * variance(b, w, k))
  }
}

pub proof fn positive_pivot(a: [List<Int>], d: Int, b: [List<Int>], k: Int) {
  require k >= 0, entry(a, k, k) > 0, d > 0, splits(entry(a, k, k), a, d, b, row(a, k), k)
  claim is_semidefinite(a, k + 1) == is_semidefinite(b, k)
  prove every held: Holdings {
    if variance(b, held.weights, k) >= 0 { variance(a, held.weights, k + 1) >= 0 }
  } by {
    pivot_forward(a, d, b, held.weights, k)
  }

  prove every held: Holdings {
    if variance(b, held.weights, k) < 0 { not is_semidefinite(a, k + 1) }
  } by {
    pivot_backward(a, d, b, held.weights, k)
  }
}

// Adding to an entry that's outside the pivot's row adds to the same entry of what's left.
pub proof fn pivot_keeps_bumps(
  a: [List<Int>],
  d: Int,
  b: [List<Int>],
  k: Int,
  before: Int,
  after: Int,
) {
  require k >= 0, entry(a, k, k) > 0, d > 0, splits(entry(a, k, k), a, d, b, row(a, k), k)
  require k >= 2 or before == 0, entry(a, k, k) * before == d * after
  claim is_semidefinite(bumped(a, 1, 0, before, k + 1), k + 1)
    == is_semidefinite(bumped(b, 1, 0, after, k), k)

  (whole, left) = (bumped(a, 1, 0, before, k + 1), bumped(b, 1, 0, after, k))

  positive_pivot(whole, d, left, k)
}
