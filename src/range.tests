import ./model
import ./samples

test "both ends of a range are valid, and the values just outside it aren't" {
  var found = 0
  for seed in u64(0)..1500 {
    matrix = samples.small(seed)
    cell = Cell { row: matrix.size() - 1, column: Int(seed) % (matrix.size() - 1) }
    range = permitted(matrix, cell)
    expect range == exact(matrix, cell)
    expect (range?.has(matrix.at(cell)) == true) == model.is_possible(matrix)
    ends = range else continue
    found += 1
    for value in [ends.low - 1, ends.low, ends.high, ends.high + 1] {
      if value.abs() > one { continue }
      expect model.is_possible(matrix.with_value(cell, value)) == ends.has(value)
    }
  }

  expect found > 700
}

test "where there's no range, no value is valid" {
  cell = Cell { row: 1, column: 0 }
  matrices = List
    .filled_by(200, seed => samples.small(u64(seed)))
    .filter(matrix => matrix.size() <= 4 and permitted(matrix, cell) is none)
  expect matrices.size >= 8
  for matrix in matrices[..8] {
    for value in -one..=one { expect not model.is_possible(matrix.with_value(cell, value)) }
  }
}

test "known ranges" {
  cell = Cell { row: 2, column: 1 }
  expect permitted(Matrix.identity(3), cell) == Range { low: -one, high: one }
  expect permitted(samples.triple(9000, 9000, -9000), cell) == Range { low: 6200, high: one }
  expect permitted(samples.triple(6000, 8000, 0), cell) == Range { low: 0, high: 9600 }
  expect permitted(samples.triple(-one, 1234, 0), cell) == Range { low: -1234, high: -1234 }
}

test "floats and fractions agree on a larger matrix that's near the edge" {
  matrix = samples.from_factors(30, each(29, 30, 31, 60), 7)
  for row in 1..8 {
    expect permitted(matrix, Cell { row, column: 0 }) == exact(matrix, Cell { row, column: 0 })
  }
}
