import random
import ./change { Kind }
import ./matrix { Cell }
import ./model
import ./samples
import ./cell_range

// Whether the edit is allowed, and leaves a matrix that's possible by determinants.
fn is_valid_by_model(matrix: Matrix, change: Change, amount: Int) -> Bool {
  var edited = copy matrix
  for cell in change.cells {
    value = if change.kind is :shift { matrix.at(cell) + amount } else { amount }
    if value.abs() > one { return false }
    edited.set(cell, value)
  }

  model.is_possible(edited)
}

// One cell, and about a third of the others.
fn random_change(matrix: Matrix, kind: Kind, seed: u64) -> Change {
  var rng = random.new(seed), cells = matrix.cells()
  rng.shuffle(edit cells)
  Change { kind, cells: Set.of(cells[1..].filter(_ => rng.below(3) == 0) + [cells[0]]) }
}

fn within(matrix: Matrix, assets: [Size], kind: Kind) -> Change {
  cells = matrix.cells().filter(cell => assets.has(cell.row) and assets.has(cell.column))
  Change { kind, cells: Set.of(cells) }
}

fn trimmed_at_both_ends(matrix: Matrix, change: Change, rigor: Rigor) -> Range? {
  low_trimmed = try trimmed(matrix, change, try limits(matrix, change), :low, rigor)
  trimmed(matrix, change, low_trimmed, :high, rigor)
}

test "both ends are valid, and the amounts just outside them aren't" {
  kind = each(Kind.all)
  var found = 0
  for seed in u64(0)..800 {
    matrix = samples.small(seed)
    change = random_change(matrix, kind, seed)
    range = permitted(matrix, change)
    expect range == trimmed_at_both_ends(matrix, change, :exact)
    if kind is :shift { expect (range?.has(0) == true) == model.is_possible(matrix) }
    ends = range else continue
    found += 1
    for amount in [ends.low - 1, ends.low, ends.high, ends.high + 1] {
      expect is_valid_by_model(matrix, change, amount) == (ends.low <= amount <= ends.high)
    }
  }

  expect found > 300
}

test "where the range is empty, no amount is valid" {
  kind = each(Kind.all)
  var tried = 0
  for seed in u64(0)..200 {
    matrix = samples.small(seed)
    change = random_change(matrix, kind, seed)
    if tried == 6 or matrix.size() > 4 or permitted(matrix, change) is not none { continue }
    tried += 1
    for amount in -2 * one..=2 * one { expect not is_valid_by_model(matrix, change, amount) }
  }

  expect tried == 6
}

test "the values of a block of one cell are that cell's range" {
  for seed in u64(0)..500 {
    matrix = samples.small(seed)
    cell = Cell { row: matrix.size() - 1, column: 0 }
    expect permitted(matrix, Change { kind: :value, cells: Set.of([cell]) })
      == cell_range.permitted(matrix, cell)
  }
}

test "known ranges" {
  opposites = samples.uniform(2, -one)
  expect permitted(opposites, within(opposites, [0, 1], :shift)) == Range { low: 0, high: 2 * one }

  // One cell can't rise, and the other can't fall.
  pinned = samples.triple(one, -one, -one)
  expect permitted(pinned, within(pinned, [0, 1, 2], :shift)) == Range { low: 0, high: 0 }

  many = Matrix.identity(51)
  expect permitted(many, within(many, many.assets(), :value)) == Range { low: -200, high: one }
}

test "floats find the ends for a large matrix at the edge, so that fractions aren't needed" {
  matrices = samples.Singular.all.map(way => samples.large_singular(way, 26, 1))
    + [24, 26, 52].map(factors => samples.from_factors(26, factors, 1))
    + [10, 12, 14].flat_map(links => [true, false].map(is_valid => {
      samples.shuffled(samples.near_edge(26, links, is_valid, 1), 1)
    }))

  (count, kind) = (each(2, 3, 8, 26), each(Kind.all))
  for matrix in matrices {
    change = within(matrix, matrix.assets()[..count], kind)
    range = trimmed_at_both_ends(matrix, change, :by_floats)
    expect range == permitted(matrix, change)
    ends = range else continue
    for amount in [ends.low, ends.high] {
      expect validity.verdict_if_quick(change.applied(matrix, amount))?.is_valid == true
    }
  }
}

test "fractions find that it's empty where floats can't" {
  matrix = samples.near_edge(40, 36, false, 0)
  change = within(matrix, [37, 38, 39], each(Kind.all))
  expect trimmed_at_both_ends(matrix, change, :by_floats) is not none
  expect permitted(matrix, change) is none
}
