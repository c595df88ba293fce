// Algebra about variances.
part of variance

proof fn dot_is_linear(a: [Int], b: [Int], v: [Int], w: [Int], p: Int, d: Int, s: Int, count: Int) {
  require every j in 0..count { p * item(a, j) == d * item(b, j) + s * item(v, j) }
  claim p * dot(a, w, count) == d * dot(b, w, count) + s * dot(v, w, count)

  if count > 0 { dot_is_linear(a, b, v, w, p, d, s, count - 1) }
}

// Whether `p` times `a` is `d` times `b`, plus the outer product of `v` with itself.
pub spec fn splits(p: Int, a: [List<Int>], d: Int, b: [List<Int>], v: [Int], count: Int) -> Bool {
  every i in 0..count, j in 0..=i {
    p * entry(a, i, j) == d * entry(b, i, j) + item(v, i) * item(v, j)
  }
}

// An outer product adds a square to every variance.
pub proof fn adds_square(
  p: Int,
  a: [List<Int>],
  d: Int,
  b: [List<Int>],
  v: [Int],
  w: [Int],
  count: Int,
) {
  require splits(p, a, d, b, v, count)
  claim p * variance(a, w, count) == d * variance(b, w, count) + dot(v, w, count) * dot(v, w, count)

  if count > 0 {
    last = count - 1
    adds_square(p, a, d, b, v, w, last)

    dot_is_linear(row(a, last), row(b, last), v, w, p, d, item(v, last), last)
    prove p * entry(a, last, last) == d * entry(b, last, last) + item(v, last) * item(v, last)
  }
}

pub proof fn split_is_semidefinite(p: Int, a: [List<Int>], b: [List<Int>], v: [Int], count: Int) {
  require p > 0, splits(p, a, 1, b, v, count)
  claim if is_semidefinite(b, count) { is_semidefinite(a, count) }
  prove every held: Holdings {
    if variance(b, held.weights, count) >= 0 { variance(a, held.weights, count) >= 0 }
  } by {
    adds_square(p, a, 1, b, v, held.weights, count)
  }
}

proof fn cross_term_is_bounded(e: Int, x: Int, y: Int, bound: Int) {
  require -bound <= e <= bound
  claim 2 * x * e * y >= -bound * (x * x + y * y)

  // Adding these two gives the claim.
  prove (bound + e) * ((x + y) * (x + y)) >= 0, (bound - e) * ((x - y) * (x - y)) >= 0
}

proof fn cross_terms_are_bounded(a: [Int], w: [Int], x: Int, bound: Int, count: Int) {
  require count >= 0, every j in 0..count { -bound <= item(a, j) <= bound }
  claim 2 * x * dot(a, w, count) >= -bound * (count * x * x + dot(w, w, count))

  if count > 0 {
    cross_terms_are_bounded(a, w, x, bound, count - 1)
    cross_term_is_bounded(item(a, count - 1), x, item(w, count - 1), bound)
  }
}

pub spec fn is_dominated(a: [List<Int>], bound: Int, count: Int) -> Bool {
  bound >= 0
    and every i in 0..count { entry(a, i, i) >= bound * count }
    and every i in 0..count, j in 0..i { -bound <= entry(a, i, j) <= bound }
}

// Each asset that's added uses up `bound` of every earlier asset's diagonal.
proof fn diagonal_outweighs(a: [List<Int>], w: [Int], bound: Int, size: Int, count: Int) {
  require is_dominated(a, bound, size), 0 <= count <= size
  claim variance(a, w, count) >= bound * (size - count + 1) * dot(w, w, count)
  claim dot(w, w, count) >= 0

  if count > 0 {
    last = count - 1
    x = item(w, last)
    diagonal_outweighs(a, w, bound, size, last)
    cross_terms_are_bounded(row(a, last), w, x, bound, last)
  }
}

pub proof fn dominated_is_semidefinite(a: [List<Int>], bound: Int, count: Int) {
  require is_dominated(a, bound, count), count >= 0
  claim is_semidefinite(a, count)
  prove every held: Holdings { variance(a, held.weights, count) >= 0 } by {
    diagonal_outweighs(a, held.weights, bound, count, count)
  }
}

pub proof fn equals_are_semidefinite(a: [List<Int>], b: [List<Int>], count: Int) {
  require every i in 0..count, j in 0..=i { entry(a, i, j) == entry(b, i, j) }
  claim is_semidefinite(a, count) == is_semidefinite(b, count)

  split_is_semidefinite(1, a, b, [], count)
  split_is_semidefinite(1, b, a, [], count)
}

pub proof fn dot_stops(a: [Int], b: [Int], count: Int) {
  require count >= b.size
  claim dot(a, b, count) == dot(a, b, b.size)

  if count > b.size { dot_stops(a, b, count - 1) }
}

// `p` times `a` is `b`, plus the outer product of each of the first `width` columns of `loadings`.
pub proof fn factors_are_semidefinite(
  p: Int,
  a: [List<Int>],
  b: [List<Int>],
  loadings: [List<Int>],
  width: Int,
  count: Int,
) {
  require p > 0,
    every i in 0..count, j in 0..=i {
      p * entry(a, i, j) == entry(b, i, j) + dot(row(loadings, i), row(loadings, j), width)
    }

  claim if is_semidefinite(b, count) { is_semidefinite(a, count) }

  if width <= 0 {
    split_is_semidefinite(p, a, b, [], count)
  } else {
    column = range_list(0, count).map(i => entry(loadings, i, width - 1))
    fuller = with_outer_product(b, column, count)
    factors_are_semidefinite(p, a, fuller, loadings, width - 1, count)
  }
}

spec fn with_outer_product(b: [List<Int>], v: [Int], count: Int) -> [List<Int>] {
  claim splits(1, result, 1, b, v, count)

  range_list(0, count)
    .map(i => range_list(0, i + 1).map(j => entry(b, i, j) + item(v, i) * item(v, j)))
}
