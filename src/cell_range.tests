import random
import ./model
import ./samples

test "both ends of a range are valid, and the values just outside it aren't" {
  var found = 0
  for seed in u64(0)..1500 {
    matrix = samples.small(seed)
    cell = Cell { row: matrix.size() - 1, column: Int(seed) % (matrix.size() - 1) }
    range = permitted(matrix, cell)
    expect range == exact(matrix, cell)
    expect (range?.has(matrix.at(cell)) == true) == model.is_possible(matrix)
    ends = range else continue
    found += 1
    for value in [ends.low - 1, ends.low, ends.high, ends.high + 1] {
      if value.abs() > one { continue }
      expect model.is_possible(matrix.with_value(cell, value)) == ends.has(value)
    }
  }

  expect found > 700
}

test "where there's no range, no value is valid" {
  cell = Cell { row: 1, column: 0 }
  matrices = List
    .filled_by(200, seed => samples.small(u64(seed)))
    .filter(matrix => matrix.size() <= 4 and permitted(matrix, cell) is none)
  expect matrices.size >= 8
  for matrix in matrices[..8] {
    for value in -one..=one { expect not model.is_possible(matrix.with_value(cell, value)) }
  }
}

test "known ranges" {
  cell = Cell { row: 2, column: 1 }
  expect permitted(Matrix.identity(3), cell) == Range { low: -one, high: one }
  expect permitted(samples.triple(9000, 9000, -9000), cell) == Range { low: 6200, high: one }
  expect permitted(samples.triple(6000, 8000, 0), cell) == Range { low: 0, high: 9600 }
  expect permitted(samples.triple(-one, 1234, 0), cell) == Range { low: -1234, high: -1234 }
}

test "floats and fractions agree on a larger matrix that's near the edge" {
  matrix = samples.from_factors(30, each(29, 30, 31, 60), 7)
  for row in 1..8 {
    expect permitted(matrix, Cell { row, column: 0 }) == exact(matrix, Cell { row, column: 0 })
  }
}

// Large matrices that are valid, near the edge or exactly on it, and the same with one cell
// changed.
fn large_matrices(size: Size, seed: u64) -> List<Matrix> {
  var rng = random.new(seed)
  starts = samples.Singular.all.map(kind => samples.large_singular(kind, size, seed))
    + [size - 2, size, 2 * size].map(factors => samples.from_factors(size, factors, seed))
  starts + starts.map(matrix => {
    cell = matrix.cells()[rng.below(matrix.cells().size)]
    matrix.with_value(cell, (matrix.at(cell) + [1, -1, 100, -3000][rng.below(4)]).clamp(-one, one))
  })
}

test "the probes find the exact range of a large matrix, so that fractions aren't needed" {
  set_time_limit(120s)
  for matrix in large_matrices(51, u64(each(0..2))) {
    for at, cell in matrix.cells() {
      if at % 7 != 0 { continue }
      if outer_bounds(matrix, cell) is some(bounds) {
        expect validity.verdict_if_quick(matrix.with_value(cell, bounds.low))?.is_valid == true
        expect validity.verdict_if_quick(matrix.with_value(cell, bounds.high))?.is_valid == true
      }
    }
  }
}

fn tightest(matrix: Matrix, cell: Cell) -> Range? {
  var bounds = try outer_bounds(matrix, cell)
  loop {
    tighter = try tightened(matrix, cell, bounds)
    if tighter == bounds { return bounds }
    bounds = tighter
  }
}

test "the probes find the exact range of a matrix that's a hair from the edge" {
  seed = u64(each(0..2))
  matrix = samples.shuffled(samples.near_edge(24, each(10..=14), each(true, false), seed), seed)
  for at, cell in matrix.cells() {
    if at % 3 != 0 { continue }
    range = exact(matrix, cell)
    expect tightest(matrix, cell) == range and permitted(matrix, cell) == range
    ends = range else continue
    for end in [ends.low, ends.high] {
      expect validity.verdict_if_quick(matrix.with_value(cell, end))?.is_valid == true
    }
  }
}

test "the probes and the fractions agree on every cell of a singular matrix" {
  for matrix in large_matrices(11, u64(each(0..3))) {
    for cell in matrix.cells() { expect permitted(matrix, cell) == exact(matrix, cell) }
  }
}

test "a wrong probe can't rule out a valid value" (seed: u64, weights: [i8; 6]) {
  matrix = samples.small(seed)
  cell = Cell { row: matrix.size() - 1, column: 0 }
  probe = List.filled_by(matrix.size(), at => F64(weights[at]) + 0.5)
  if exact(matrix, cell) is some(range) {
    expect narrowed(range, matrix.at(cell), variance_line.of_cell(matrix, cell, probe)) == range
  }
}

test "a group's range is the one that mends its own assets" {
  for seed in u64(0)..500 {
    matrix = samples.small(seed)
    if matrix.size() < 4 { continue }
    (cell, group) = (Cell { row: 3, column: 1 }, matrix.assets().filter(asset => asset != 2))
    range = permitted_among(matrix, cell, group)
    expect (range?.has(matrix.at(cell)) == true) == model.is_possible_among(matrix, group)
    ends = range else continue
    for value in [ends.low - 1, ends.low, ends.high, ends.high + 1] {
      if value.abs() > one { continue }
      expect model.is_possible_among(matrix.with_value(cell, value), group) == ends.has(value)
    }
  }
}

test "a cell has no range if other assets are impossible by too little for floats to see" {
  barely = samples.barely_impossible()
  matrix = Matrix.filled_by(6, (row, column) => if row < 4 { barely.get(row, column) } else { 0 })
  cell = Cell { row: 5, column: 4 }
  expect outer_bounds(matrix, cell) == Range { low: -one, high: one }
  expect permitted(matrix, cell) is none
}

test "fractions find the range where no probe can" {
  matrix = samples.near_edge(40, 36, false, 0)
  cell = Cell { row: 39, column: 38 }
  expect tightest(matrix, cell) is not none and permitted(matrix, cell) is none
}
