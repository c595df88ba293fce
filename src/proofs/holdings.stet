// What happens to a variance when the holdings change.
part of variance

pub spec fn mirrored(a: [List<Int>], i: Int, j: Int) -> Int {
  if i >= j { entry(a, i, j) } else { entry(a, j, i) }
}

// The covariance of one asset with the first `count` holdings.
pub spec fn covariance(a: [List<Int>], asset: Int, w: [Int], count: Int) -> Int {
  if count <= 0 { return 0 }
  covariance(a, asset, w, count - 1) + mirrored(a, asset, count - 1) * item(w, count - 1)
}

// The holdings `w`, with `extra` more of one asset.
spec fn bought(w: [Int], asset: Int, extra: Int, size: Int) -> [Int] {
  claim is_bought(result, w, asset, extra, size)

  range_list(0, size).map(j => item(w, j) + if j == asset { extra } else { 0 })
}

spec fn is_bought(after: [Int], w: [Int], asset: Int, extra: Int, count: Int) -> Bool {
  every j in 0..count {
    item(after, j) == item(w, j) + if j == asset { extra } else { 0 }
  }
}

proof fn nothing_held(a: [List<Int>], x: [Int], asset: Int, count: Int) {
  claim variance(a, [], count) == 0
    and covariance(a, asset, [], count) == 0
    and dot(x, [], count) == 0

  if count > 0 { nothing_held(a, x, asset, count - 1) }
}

proof fn covariance_is_dot(a: [List<Int>], asset: Int, w: [Int], count: Int) {
  require count <= asset
  claim covariance(a, asset, w, count) == dot(row(a, asset), w, count)

  if count > 0 { covariance_is_dot(a, asset, w, count - 1) }
}

proof fn buying_changes_dot(x: [Int], after: [Int], w: [Int], asset: Int, extra: Int, count: Int) {
  require is_bought(after, w, asset, extra, count)
  claim dot(x, after, count)
    == dot(x, w, count) + if 0 <= asset < count { extra * item(x, asset) } else { 0 }

  if count > 0 { buying_changes_dot(x, after, w, asset, extra, count - 1) }
}

proof fn buying_changes_covariance(
  a: [List<Int>],
  other: Int,
  after: [Int],
  w: [Int],
  asset: Int,
  extra: Int,
  count: Int,
) {
  require is_bought(after, w, asset, extra, count)
  claim covariance(a, other, after, count)
    == covariance(a, other, w, count)
      + if 0 <= asset < count { extra * mirrored(a, other, asset) } else { 0 }

  if count > 0 {
    buying_changes_covariance(a, other, after, w, asset, extra, count - 1)
  }
}

proof fn buying_changes_variance(
  a: [List<Int>],
  after: [Int],
  w: [Int],
  asset: Int,
  extra: Int,
  count: Int,
) {
  require is_bought(after, w, asset, extra, count), asset >= 0
  claim variance(a, after, count)
    == variance(a, w, count)
      + if asset < count {
        2 * extra * covariance(a, asset, w, count) + extra * extra * entry(a, asset, asset)
      } else {
        0
      }

  if count > 0 {
    last = count - 1
    buying_changes_variance(a, after, w, asset, extra, last)
    buying_changes_dot(row(a, last), after, w, asset, extra, last)
    prove item(after, last) == item(w, last) + if last == asset { extra } else { 0 }
    if asset == last { covariance_is_dot(a, asset, w, last) }
  }
}

// Whether each asset i of `a` is `signs[i]` times asset `sources[i]` of `b`, which has `size`
// assets.
pub spec fn is_copied(
  a: [List<Int>],
  b: [List<Int>],
  size: Int,
  sources: [Int],
  signs: [Int],
  count: Int,
) -> Bool {
  every i in 0..count { 0 <= item(sources, i) < size } and every i in 0..count, j in 0..=i {
    entry(a, i, j)
      == item(signs, i) * item(signs, j) * mirrored(b, item(sources, i), item(sources, j))
  }
}

// What the holdings of the copies come to, as holdings of their sources.
spec fn netted(w: [Int], size: Int, sources: [Int], signs: [Int], count: Int) -> [Int] {
  if count <= 0 { return [] }
  last = count - 1
  bought(
    netted(w, size, sources, signs, last),
    item(sources, last),
    item(signs, last) * item(w, last),
    size,
  )
}

proof fn netting_keeps_covariance(
  a: [List<Int>],
  b: [List<Int>],
  size: Int,
  sources: [Int],
  signs: [Int],
  w: [Int],
  i: Int,
  count: Int,
) {
  require is_copied(a, b, size, sources, signs, i + 1), 0 <= count <= i
  claim dot(row(a, i), w, count)
    == item(signs, i)
      * covariance(b, item(sources, i), netted(w, size, sources, signs, count), size)

  if count == 0 {
    nothing_held(b, [], item(sources, i), size)
  } else {
    last = count - 1
    netting_keeps_covariance(a, b, size, sources, signs, w, i, last)
    before = netted(w, size, sources, signs, last)
    extra = item(signs, last) * item(w, last)
    after = bought(before, item(sources, last), extra, size)
    buying_changes_covariance(b, item(sources, i), after, before, item(sources, last), extra, size)
    prove entry(a, i, last)
      == item(signs, i) * item(signs, last) * mirrored(b, item(sources, i), item(sources, last))
  }
}

proof fn netting_keeps_variance(
  a: [List<Int>],
  b: [List<Int>],
  size: Int,
  sources: [Int],
  signs: [Int],
  w: [Int],
  count: Int,
) {
  require is_copied(a, b, size, sources, signs, count)
  claim variance(a, w, count) == variance(b, netted(w, size, sources, signs, count), size)

  if count > 0 {
    last = count - 1
    netting_keeps_variance(a, b, size, sources, signs, w, last)
    netting_keeps_covariance(a, b, size, sources, signs, w, last, last)
    before = netted(w, size, sources, signs, last)
    (source, sign) = (item(sources, last), item(signs, last))
    after = bought(before, source, sign * item(w, last), size)
    buying_changes_variance(b, after, before, source, sign * item(w, last), size)
    prove entry(a, last, last) == sign * sign * entry(b, source, source)
  }
}

pub proof fn copies_are_semidefinite(
  a: [List<Int>],
  b: [List<Int>],
  size: Int,
  sources: [Int],
  signs: [Int],
  count: Int,
) {
  require is_copied(a, b, size, sources, signs, count)
  claim if is_semidefinite(b, size) { is_semidefinite(a, count) }
  prove every held: Holdings {
    if is_semidefinite(b, size) { variance(a, held.weights, count) >= 0 }
  } by {
    netting_keeps_variance(a, b, size, sources, signs, held.weights, count)
  }
}
