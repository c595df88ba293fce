// What happens to a variance when one entry of the matrix changes.
part of variance

// Whether `b` is `a`, with `extra` added to the entry in row `r` and column `c`.
pub spec fn is_bumped(
  b: [List<Int>],
  a: [List<Int>],
  r: Int,
  c: Int,
  extra: Int,
  count: Int,
) -> Bool {
  every i in 0..count, j in 0..=i {
    entry(b, i, j) == entry(a, i, j) + if i == r and j == c { extra } else { 0 }
  }
}

pub proof fn bump_changes_variance(
  b: [List<Int>],
  a: [List<Int>],
  r: Int,
  c: Int,
  extra: Int,
  w: [Int],
  count: Int,
) {
  require 0 <= c <= r, is_bumped(b, a, r, c, extra, count)
  claim variance(b, w, count)
    == variance(a, w, count)
      + if r >= count {
        0
      } else {
        (if r == c { 1 } else { 2 }) * extra * item(w, r) * item(w, c)
      }

  if count > 0 {
    last = count - 1
    bump_changes_variance(b, a, r, c, extra, w, last)
    added = if last == r { extra } else { 0 }

    buying_changes_dot(w, row(b, last), row(a, last), c, added, last)
    dot_commutes(w, row(b, last), last)
    dot_commutes(w, row(a, last), last)
  }
}

proof fn dot_commutes(a: [Int], b: [Int], count: Int) {
  claim dot(a, b, count) == dot(b, a, count)

  if count > 0 { dot_commutes(a, b, count - 1) }
}

// Whether `b` is `a`, plus `steps` times `direction`.
pub spec fn is_moved(
  b: [List<Int>],
  a: [List<Int>],
  steps: Int,
  direction: [List<Int>],
  count: Int,
) -> Bool {
  every i in 0..count, j in 0..=i {
    entry(b, i, j) == entry(a, i, j) + steps * entry(direction, i, j)
  }
}

pub proof fn moving_changes_variance(
  b: [List<Int>],
  a: [List<Int>],
  steps: Int,
  direction: [List<Int>],
  w: [Int],
  count: Int,
) {
  require is_moved(b, a, steps, direction, count)
  claim variance(b, w, count) == variance(a, w, count) + steps * variance(direction, w, count)

  if count > 0 {
    last = count - 1
    moving_changes_variance(b, a, steps, direction, w, last)
    dot_is_linear(row(b, last), row(a, last), row(direction, last), w, 1, 1, steps, last)
  }
}

// Each portfolio's variance is a straight line from `low` through `middle` to `high`.
pub proof fn semidefinite_between(
  low: [List<Int>],
  middle: [List<Int>],
  high: [List<Int>],
  down: Int,
  up: Int,
  direction: [List<Int>],
  count: Int,
) {
  require down <= 0 <= up
  require is_moved(low, middle, down, direction, count),
    is_moved(high, middle, up, direction, count)
  require is_semidefinite(low, count), is_semidefinite(high, count)
  claim is_semidefinite(middle, count)
  prove every held: Holdings { variance(middle, held.weights, count) >= 0 } by {
    moving_changes_variance(low, middle, down, direction, held.weights, count)
    moving_changes_variance(high, middle, up, direction, held.weights, count)
  }
}
