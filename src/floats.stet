// Vectors and square matrices of floats. They estimate and propose, but never give a verdict.
import ./correlation { Correlation, one }
import ./matrix { Matrix }

pub type Square = List<List<F64>>

pub fn of_correlation(value: Correlation) -> F64 { F64(value) / F64(one) }

pub fn of_matrix(matrix: Matrix) -> Square {
  square(matrix.size(), (row, column) => of_correlation(matrix.get(row, column)))
}

pub fn square(size: Size, value: fn(Size, Size) -> F64) -> Square {
  List.filled_by(size, row => List.filled_by(size, column => value(row, column)))
}

// It keeps four sums, so that one addition doesn't have to wait for the last.
pub fn dot(a: [F64], b: [F64]) -> F64 {
  require a.size == b.size

  var sums = [0.0; 4]
  for group in 0..a.size / 4 {
    for lane in 0..4 { sums[lane] += a[group * 4 + lane] * b[group * 4 + lane] }
  }

  for at in a.size / 4 * 4..a.size { sums[0] += a[at] * b[at] }
  (sums[0] + sums[1]) + (sums[2] + sums[3])
}

// The same direction, with a length of 1.
pub fn unit(vector: [F64]) -> List<F64> {
  length = dot(vector, vector).sqrt()
  vector.map(part => part / length)
}

pub fn add_scaled(edit target: [F64], factor: F64, source: [F64]) {
  require target.size == source.size

  for at in 0..target.size { target[at] += factor * source[at] }
}

pub fn inner_product(a: Square, b: Square) -> F64 {
  var total = 0.0
  for at, row in a { total += dot(row, b[at]) }
  total
}

pub fn add_scaled_square(edit target: Square, factor: F64, source: Square) {
  for at, edit row in target { add_scaled(edit row, factor, source[at]) }
}

pub fn add_outer_product(edit target: Square, factor: F64, down: [F64], across: [F64]) {
  for at, edit row in target { add_scaled(edit row, factor * down[at], across) }
}

expect dot([1.0, 2.0, 3.0, 4.0, 5.0], [5.0, 4.0, 3.0, 2.0, 1.0]) == 35.0
