// Gaussian elimination in exact fractions. It's slow on a large matrix, but it settles the cases
// that are too close for floats, such as an eigenvalue of exactly 0.
import big { Integer, Nat }
import ./matrix { Matrix }

// What's left of a matrix once its last assets have been hedged away (their Schur complement). It's
// a lower triangle with its diagonal, whose entries are `rows[i][j] / denominator` in the units of
// a Correlation. `is_singular` is true if an asset that's gone had no variance of its own.
pub type Remainder {
  pub readonly rows: List<List<Integer>>,
  pub readonly denominator: Nat,
  pub readonly is_singular: Bool,
}

// Eliminates all but the first `kept` assets. Returns none if that shows the matrix to be
// impossible. Otherwise it's possible exactly if the remainder is.
pub fn eliminate(matrix: Matrix, kept: Size) -> Remainder? {
  var remainder = Remainder {
    rows: List.filled_by(matrix.size(), row => {
      List.filled_by(row + 1, column => Integer.from_int(matrix.get(row, column)))
    }),
    denominator: Nat.from_u64(1),
    is_singular: false,
  }

  while remainder.rows.size > kept { remainder = try remainder.without_last() }
  remainder
}

fn Remainder.without_last(self) -> Remainder? {
  size = @rows.size - 1
  last = @rows[size]
  pivot = last[size]
  if pivot.negative { return none }

  // An asset with no variance can't move with any other.
  if pivot.is_zero() {
    if not last.all(entry => entry.is_zero()) { return none }
    return Remainder { rows: copy @rows[..size], denominator: copy @denominator, is_singular: true }
  }

  hedged = List.filled_by(size, row => List.filled_by(row + 1, column => {
    pivot.mul(@rows[row][column]).sub(last[row].mul(last[column]))
  }))

  // Without lowest terms, the numbers would double in length at each step.
  denominator = @denominator.mul(pivot.magnitude)
  divisor = common_divisor(denominator, hedged).to_integer()
  Remainder {
    rows: hedged.map(row => row.map(entry => divide_exactly(entry, divisor))),
    denominator: divide_exactly(denominator.to_integer(), divisor).magnitude,
    is_singular: @is_singular,
  }
}

fn common_divisor(first: Nat, rows: [List<Integer>]) -> Nat {
  var divisor = copy first
  for row in rows {
    for entry in row {
      division = entry.magnitude.div_rem(divisor) else panic("a denominator isn't zero")
      if not division.remainder.is_zero() { divisor = divisor.gcd(division.remainder) }
    }
  }

  divisor
}

fn divide_exactly(number: Integer, divisor: Integer) -> Integer {
  division = number.div_rem_floor(divisor) else panic("a common divisor isn't zero")
  if not division.remainder.is_zero() { panic("a common divisor leaves no remainder") }
  division.quotient
}
