// Gaussian elimination in exact fractions. It's slow on a large matrix, but it settles the cases
// that are too close for floats, such as an eigenvalue of exactly 0.
import big { Integer, Nat }
import ./matrix { Matrix }
import ./variance { bumped, entry, is_possible, is_semidefinite, splits, triangle }

// What's left of a matrix once its last assets have been hedged away (their Schur complement). It's
// a lower triangle with its diagonal, whose entries are `rows[i][j] / denominator` in the units of
// a Correlation. `is_singular` is true if an asset that's gone had no variance of its own.
pub type Remainder {
  pub readonly rows: List<List<Integer>>,
  pub readonly denominator: Nat,
  pub readonly is_singular: Bool,
}
  claim every i in 0..@rows.size { @rows[i].size == i + 1 }
  claim @denominator.value() > 0

// Whether it would be possible if `extra` were added to the correlation of its first two assets.
pub spec fn Remainder.allows(self, extra: Int) -> Bool {
  is_semidefinite(@bumped(extra), @rows.size)
}

pub spec fn Remainder.bumped(self, extra: Int) -> [List<Int>] {
  bumped(values(@rows), 1, 0, extra * @denominator.value(), @rows.size)
}

pub spec fn values(rows: [List<Integer>]) -> [List<Int>] {
  claim every i in 0..rows.size, j in 0..rows[i].size { entry(result, i, j) == rows[i][j].value() }

  rows.map(row => row.map(number => number.value()))
}

pub spec fn allows(matrix: Matrix, extra: Int) -> Bool {
  is_semidefinite(bumped(triangle(matrix), 1, 0, extra, matrix.size()), matrix.size())
}

// Eliminates all but the first `kept` assets. Returns none if that shows the matrix to be
// impossible. Otherwise it's possible exactly if the remainder is. If the first two assets are
// kept, that holds for any other correlation between them too.
pub fn eliminate(matrix: Matrix, kept: Size) -> Remainder? {
  claim is_possible(matrix) == (result is some(left) and left.allows(0))
  claim every extra: Int {
    if kept >= 2 {
      allows(matrix, extra) == (result is some(left) and left.allows(extra))
    }
  }

  claim if result is some(left) { left.rows.size == min(kept, matrix.size()) }

  var remainder = Remainder {
    rows: List.filled_by(matrix.size(), row => {
      List.filled_by(row + 1, column => Integer.from_int(matrix.get(row, column)))
    }),
    denominator: Nat.from_u64(1),
    is_singular: false,
  }

  proof variance.equals_are_semidefinite(triangle(matrix), remainder.bumped(0), matrix.size())
  prove every extra: Int { allows(matrix, extra) == remainder.allows(extra) } by {
    variance.equals_are_semidefinite(
      bumped(triangle(matrix), 1, 0, extra, matrix.size()),
      remainder.bumped(extra),
      matrix.size(),
    )
  }

  while remainder.rows.size > kept {
    invariant is_possible(matrix) == remainder.allows(0)
    invariant every extra: Int {
      if kept >= 2 { allows(matrix, extra) == remainder.allows(extra) }
    }

    remainder = try remainder.without_last()
  }

  remainder
}

// Returns a portfolio whose variance is negative, in a matrix that has to be impossible. That isn't
// proved, so the caller checks it.
pub fn negative_portfolio(matrix: Matrix) -> List<Integer> {
  var remainder = eliminate(matrix, matrix.size()) else panic("nothing was eliminated")
  var eliminated = List<List<Integer>>()
  while remainder.without_last() is some(left) {
    eliminated.push(remainder.rows[left.rows.size])
    remainder = left
  }

  var weights = remainder.negative_portfolio()
  for row in reverse eliminated { weights = hedged_by_last(weights, row) }
  weights
}

// The last asset's variance is negative, or else it's 0 and the asset moves with another. Then
// holding enough of it outweighs the other's variance.
fn Remainder.negative_portfolio(self) -> List<Integer> {
  last = @rows.size - 1
  var weights = List.filled(@rows.size, Integer.from_int(0))
  weights[last] = Integer.from_int(1)
  if @rows[last][last].sign() < 0 { return weights }

  other = @rows[last].find_where(number => not number.is_zero()) else panic("it's impossible")
  weights[other] = Integer.from_int(1)
  weights[last] = @rows[other][other].abs().add_int(1).mul_int(-@rows[last][other].sign())
  weights
}

// Adds the amount of one more asset that gives the least variance. `row` is that asset's, and ends
// with its own variance. The portfolio is scaled up, so that its weights stay whole.
fn hedged_by_last(weights: [Integer], row: [Integer]) -> List<Integer> {
  var hedge = Integer.from_int(0)
  for at, weight in weights { hedge = hedge.sub(row[at].mul(weight)) }

  pivot = row[weights.size]
  if pivot.is_zero() { return weights + [Integer.from_int(0)] }
  divisor = pivot.magnitude.gcd(hedge.magnitude).to_integer()
  scale = divide_exactly(pivot, divisor)
  weights.map(weight => weight.mul(scale)) + [divide_exactly(hedge, divisor)]
}

fn Remainder.without_last(self) -> Remainder? {
  require @rows.size > 0
  spec has_pair_left = @rows.size > 2
  claim if result is some(left) { left.rows.size == @rows.size - 1 }
  claim every extra: Int {
    if extra == 0 or has_pair_left {
      @allows(extra) == (result is some(left) and left.allows(extra))
    }
  }

  size = @rows.size - 1
  last = @rows[size]
  pivot = last[size]
  if pivot.compare(Integer.from_int(0)) < 0 {
    prove every extra: Int { not @allows(extra) } by {
      variance.negative_pivot(@bumped(extra), size)
    }

    return none
  }

  // An asset with no variance can't move with any other.
  if pivot.is_zero() {
    if last.find_where(number => not number.is_zero()) is some(_other) {
      prove every extra: Int {
        if extra == 0 or has_pair_left { not @allows(extra) }
      } by {
        variance.zero_pivot_with_covariance(@bumped(extra), size, _other)
      }

      return none
    }

    left = Remainder { rows: copy @rows[..size], denominator: copy @denominator, is_singular: true }

    prove every extra: Int {
      if extra == 0 or has_pair_left { @allows(extra) == left.allows(extra) }
    } by {
      variance.zero_row(@bumped(extra), left.bumped(extra), size)
    }

    return left
  }

  hedged = List.filled_by(size, row => List.filled_by(row + 1, column => {
    pivot.mul(@rows[row][column]).sub(last[row].mul(last[column]))
  }))

  // Without lowest terms, the numbers would double in length at each step.
  denominator = @denominator.mul(pivot.magnitude)
  divisor = common_divisor(denominator, hedged).to_integer()
  rows = hedged.map(row => row.map(number => divide_exactly(number, divisor)))
  prove every i in 0..size, j in 0..=i {
    hedged[i][j].value() == pivot.value() * @rows[i][j].value() - last[i].value() * last[j].value()
  }

  prove every i in 0..size, j in 0..=i {
    hedged[i][j].value() == divisor.value() * rows[i][j].value()
  }

  prove every i in 0..size {
    variance.item(variance.row(values(@rows), size), i) == last[i].value()
  }

  lowest = divide_exactly(denominator.to_integer(), divisor).magnitude
  prove every i in 0..size, j in 0..=i {
    entry(values(@rows), i, j) == @rows[i][j].value()
      and entry(values(rows), i, j) == rows[i][j].value()
  }

  prove splits(
    pivot.value(),
    values(@rows),
    divisor.value(),
    values(rows),
    variance.row(values(@rows), size),
    size,
  )
  prove @denominator.value() * pivot.value() == divisor.value() * lowest.value()
    and lowest.value() > 0
  left = Remainder { rows, denominator: lowest, is_singular: @is_singular }
  prove every extra: Int {
    if extra == 0 or has_pair_left { @allows(extra) == left.allows(extra) }
  } by {
    variance.pivot_keeps_bumps(
      values(@rows),
      divisor.value(),
      values(left.rows),
      size,
      extra * @denominator.value(),
      extra * left.denominator.value(),
    )
  }

  left
}

fn common_divisor(first: Nat, rows: [List<Integer>]) -> Nat {
  var divisor = copy first
  for row in rows {
    for number in row {
      division = number.magnitude.div_rem(divisor) else panic("a denominator isn't zero")
      if not division.remainder.is_zero() { divisor = divisor.gcd(division.remainder) }
    }
  }

  divisor
}

fn divide_exactly(number: Integer, divisor: Integer) -> Integer {
  claim divisor.value() != 0 and number.value() == divisor.value() * result.value()

  division = number.div_rem_floor(divisor) else panic("a common divisor isn't zero")
  if not division.remainder.is_zero() { panic("a common divisor leaves no remainder") }
  division.quotient
}
