// Why an asset that's in a riskless portfolio can be given any variance. That portfolio can be
// added to any other, so as to sell all of the asset, and the variance doesn't change.
part of variance

pub spec fn is_riskless(a: [List<Int>], w: [Int], size: Int) -> Bool {
  every asset in 0..size { covariance(a, asset, w, size) == 0 }
}

// The covariance of the first `held` holdings of `x` with the first `count` of `w`.
spec fn joint(a: [List<Int>], x: [Int], held: Int, w: [Int], count: Int) -> Int {
  if held <= 0 { return 0 }
  joint(a, x, held - 1, w, count) + item(x, held - 1) * covariance(a, held - 1, w, count)
}

proof fn joint_with_one_more(a: [List<Int>], x: [Int], held: Int, w: [Int], count: Int) {
  require 0 <= held <= count
  claim joint(a, x, held, w, count + 1)
    == joint(a, x, held, w, count) + item(w, count) * dot(row(a, count), x, held)

  if held > 0 { joint_with_one_more(a, x, held - 1, w, count) }
}

proof fn joint_grows(a: [List<Int>], x: [Int], w: [Int], k: Int) {
  require k >= 0
  claim joint(a, x, k + 1, w, k + 1)
    == joint(a, x, k, w, k)
      + item(w, k) * dot(row(a, k), x, k)
      + item(x, k) * dot(row(a, k), w, k)
      + entry(a, k, k) * item(x, k) * item(w, k)

  joint_with_one_more(a, x, k, w, k)
  covariance_is_dot(a, k, w, k)
}

proof fn riskless_has_no_joint(a: [List<Int>], x: [Int], held: Int, w: [Int], size: Int) {
  require is_riskless(a, w, size), held <= size
  claim joint(a, x, held, w, size) == 0

  if held > 0 { riskless_has_no_joint(a, x, held - 1, w, size) }
}

proof fn variance_is_joint(a: [List<Int>], w: [Int], count: Int) {
  claim variance(a, w, count) == joint(a, w, count, w, count)

  if count > 0 {
    variance_is_joint(a, w, count - 1)
    joint_grows(a, w, w, count - 1)
  }
}

spec fn is_mixed(y: [Int], p: Int, x: [Int], q: Int, w: [Int], count: Int) -> Bool {
  every j in 0..count { item(y, j) == p * item(x, j) + q * item(w, j) }
}

spec fn mixed(p: Int, x: [Int], q: Int, w: [Int], size: Int) -> [Int] {
  claim is_mixed(result, p, x, q, w, size)

  range_list(0, size).map(j => p * item(x, j) + q * item(w, j))
}

proof fn variance_of_mixed(
  a: [List<Int>],
  y: [Int],
  p: Int,
  x: [Int],
  q: Int,
  w: [Int],
  count: Int,
) {
  require is_mixed(y, p, x, q, w, count)
  claim variance(a, y, count)
    == p * p * variance(a, x, count)
      + 2 * p * q * joint(a, x, count, w, count)
      + q * q * variance(a, w, count)

  if count > 0 {
    last = count - 1
    variance_of_mixed(a, y, p, x, q, w, last)
    joint_grows(a, x, w, last)
    dot_is_linear(y, x, w, row(a, last), 1, p, q, last)
    dot_commutes(y, row(a, last), last)
    dot_commutes(x, row(a, last), last)
    dot_commutes(w, row(a, last), last)
    prove item(y, last) == p * item(x, last) + q * item(w, last)
  }
}

proof fn selling_keeps_variance(
  b: [List<Int>],
  a: [List<Int>],
  asset: Int,
  extra: Int,
  w: [Int],
  x: [Int],
  size: Int,
) {
  require 0 <= asset < size, is_bumped(b, a, asset, asset, extra, size), is_riskless(a, w, size)
  require item(w, asset) != 0
  claim if is_semidefinite(b, size) { variance(a, x, size) >= 0 }

  (p, q) = (item(w, asset), -item(x, asset))
  sold = mixed(p, x, q, w, size)
  variance_of_mixed(a, sold, p, x, q, w, size)
  riskless_has_no_joint(a, x, size, w, size)
  riskless_has_no_joint(a, w, size, w, size)
  variance_is_joint(a, w, size)
  bump_changes_variance(b, a, asset, asset, extra, sold, size)
}

pub proof fn riskless_asset_can_be_raised(
  b: [List<Int>],
  a: [List<Int>],
  asset: Int,
  extra: Int,
  w: [Int],
  size: Int,
) {
  require 0 <= asset < size, is_bumped(b, a, asset, asset, extra, size), is_riskless(a, w, size)
  require item(w, asset) != 0
  claim if is_semidefinite(b, size) { is_semidefinite(a, size) }
  prove every held: Holdings {
    if is_semidefinite(b, size) { variance(a, held.weights, size) >= 0 }
  } by {
    selling_keeps_variance(b, a, asset, extra, w, held.weights, size)
  }
}

proof fn split_covariance(
  p: Int,
  a: [List<Int>],
  b: [List<Int>],
  v: [Int],
  asset: Int,
  w: [Int],
  size: Int,
  count: Int,
) {
  require splits(p, a, 1, b, v, size), 0 <= asset < size, count <= size
  claim p * covariance(a, asset, w, count)
    == covariance(b, asset, w, count) + item(v, asset) * dot(v, w, count)

  if count > 0 {
    last = count - 1
    split_covariance(p, a, b, v, asset, w, size, last)
    prove p * mirrored(a, asset, last) == mirrored(b, asset, last) + item(v, asset) * item(v, last)
  }
}

// The portfolio `w` has the covariances `v` and the variance `p` under `a`. It's riskless under
// `b`, which is what it doesn't explain, so one of its assets can be raised there.
pub proof fn explained_can_be_taken(
  raised: [List<Int>],
  b: [List<Int>],
  a: [List<Int>],
  v: [Int],
  p: Int,
  asset: Int,
  extra: Int,
  w: [Int],
  size: Int,
) {
  require every i in 0..size { item(v, i) == covariance(a, i, w, size) }
  require p == dot(v, w, size), p > 0, splits(p, a, 1, b, v, size)
  require 0 <= asset < size, item(w, asset) != 0, is_bumped(raised, b, asset, asset, extra, size)
  claim if is_semidefinite(raised, size) { is_semidefinite(a, size) }

  prove every i in 0..size { covariance(b, i, w, size) == 0 } by {
    split_covariance(p, a, b, v, i, w, size, size)
  }

  riskless_asset_can_be_raised(raised, b, asset, extra, w, size)
  split_is_semidefinite(p, a, b, v, size)
}
