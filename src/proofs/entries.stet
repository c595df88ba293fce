// What happens to a variance when one entry of the matrix changes.
part of variance

// Whether `b` is `a`, with `extra` added to the entry in row `r` and column `c`.
pub spec fn is_bumped(
  b: [List<Int>],
  a: [List<Int>],
  r: Int,
  c: Int,
  extra: Int,
  count: Int,
) -> Bool {
  every i in 0..count, j in 0..=i {
    entry(b, i, j) == entry(a, i, j) + if i == r and j == c { extra } else { 0 }
  }
}

pub proof fn bump_changes_variance(
  b: [List<Int>],
  a: [List<Int>],
  r: Int,
  c: Int,
  extra: Int,
  w: [Int],
  count: Int,
) {
  require 0 <= c <= r, is_bumped(b, a, r, c, extra, count)
  claim variance(b, w, count)
    == variance(a, w, count)
      + if r >= count {
        0
      } else {
        (if r == c { 1 } else { 2 }) * extra * item(w, r) * item(w, c)
      }

  if count > 0 {
    last = count - 1
    bump_changes_variance(b, a, r, c, extra, w, last)
    added = if last == r { extra } else { 0 }

    buying_changes_dot(w, row(b, last), row(a, last), c, added, last)
    dot_commutes(w, row(b, last), last)
    dot_commutes(w, row(a, last), last)
  }
}

proof fn dot_commutes(a: [Int], b: [Int], count: Int) {
  claim dot(a, b, count) == dot(b, a, count)

  if count > 0 { dot_commutes(a, b, count - 1) }
}
