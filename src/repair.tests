import random
import ./correlation { Correlation }
import ./model
import ./samples
import ./twins

fn search(matrix: Matrix, locks: [Cell], scope: Scope = :conflicts, places: Places = 4) -> Repair? {
  var running = Search(Frozen.of(Assessment(matrix)), Frozen.of(Set.of(locks)), scope, places)
  loop {
    match running.step() {
      :working => {}
      :found(repair) => return repair
      :not_found => return none
    }
  }
}

fn repaired(matrix: Matrix, locks: [Cell], scope: Scope = :conflicts) -> Repair {
  search(matrix, locks, scope) else panic("no repair was found")
}

fn cell(row: Size, column: Size) -> Cell { Cell { row, column } }

test "a repair is valid and keeps the locks, and there's always one if nothing is locked" {
  for seed in u64(0)..400 {
    matrix = samples.small(seed)
    if model.is_possible(matrix) { continue }
    expect model.is_possible(repaired(matrix, []).matrix)

    var rng = random.new(seed)
    locks = matrix.cells().filter(_ => rng.below(3) == 0)
    repair = search(matrix, locks) else continue
    expect model.is_possible(repair.matrix)
    expect locks.all(locked => repair.matrix.at(locked) == matrix.at(locked))
  }
}

test "a repair is found if the locked cells come from a valid matrix with room to spare" {
  for seed in u64(0)..60 {
    var rng = random.new(seed)
    size = 3 + rng.below(10)
    valid = samples.from_factors(size, size + 3, seed)
    share = 1 + rng.below(9)
    locks = valid.cells().filter(_ => rng.below(10) < share)
    spoiled = Matrix.filled_by(size, (row, column) => {
      if locks.has(cell(row, column)) { valid.get(row, column) } else { rng.below(20_001) - 10_000 }
    })

    expect validity.verdict_with_eigenvalue(repaired(spoiled, locks).matrix).verdict == :definite
  }
}

test "it changes only the conflict's cells if that's enough, and no more than it has to" {
  matrix = Matrix.from_rows([[], [9000], [9000, 0], [1000, 1000, 1000]])
  repair = repaired(matrix, [cell(1, 0), cell(2, 0)])
  expect repair.scope == :conflicts and matrix.differences(repair.matrix) == [cell(2, 1)]
  expect 6200 < repair.matrix.get(2, 1) <= 6205
}

test "it goes on to the rows if the conflict's cells aren't enough" {
  matrix = samples.uniform(6, 8000).with_value(cell(1, 0), -5000)
  repair = repaired(matrix, [cell(1, 0)])
  expect repair.scope == :rows
  expect matrix.differences(repair.matrix).all(changed => changed.column <= 2)
}

test "it goes on to the rows if twins disagree about an asset outside the conflict" {
  matrix = Matrix.from_rows([[], [10_000], [1000, 6000], [0, 4000, 1000]])
  repair = repaired(matrix, [cell(1, 0)])
  expect repair.scope == :rows
  expect repair.matrix == Matrix.from_rows([[], [10_000], [3500, 3500], [2000, 2000, 1000]])
}

test "a correlation can be locked at 1 or -1, or very near" {
  value = each(10_000, -10_000, 9999, -9999, 9990)
  matrix = samples.from_factors(25, 40, 3).with_value(cell(7, 2), value)
  expect repaired(matrix, [cell(7, 2), cell(9, 7)]).matrix.get(7, 2) == value
}

test "each twin's cells count toward the change" {
  // By hand, 6 (0.9 - x)² + (y + 0.5)² is least along the edge y = 2x² - 1 at 0.6908 and -0.0456.
  matrix = samples.triple(9000, 9000, -5000).submatrix([0, 0, 0, 1, 2])
  found = repaired(matrix, [cell(1, 0), cell(2, 0)], :whole).matrix
  expect (found.get(3, 0) - 6908).abs() <= 2 and (found.get(4, 3) + 456).abs() <= 2
}

test "the locks may leave just one value" {
  matrix = Matrix.from_rows([[], [-5000], [-5000, -5000], [2000, 1000, 0]])
  locks = [cell(1, 0), cell(2, 0), cell(2, 1), cell(3, 0), cell(3, 1)]
  expect repaired(matrix, locks).matrix.get(3, 2) == -3000
}

test "none is found if the locked cells are impossible" {
  expect search(samples.uniform(3, -6000), [cell(1, 0), cell(2, 0), cell(2, 1)]) is none
  expect search(samples.triple(10_000, 100, 101), [cell(1, 0), cell(2, 0), cell(2, 1)]) is none

  // No three of these are all locked together, but they go round in a ring that can't close.
  ring = Matrix.from_rows([[], [9000], [0, 9000], [-9000, 0, 9000]])
  expect search(ring, [cell(1, 0), cell(2, 1), cell(3, 2), cell(3, 0)]) is none
}

test "a matrix that rounding has made invalid is barely changed" {
  matrix = samples.from_factors(40, 10, 5)
  repair = repaired(matrix, [], :whole)
  expect matrix.cells().all(pair => (repair.matrix.at(pair) - matrix.at(pair)).abs() <= 10)
}

test "three locked cells can be one last place inside the edge" {
  // With 0.9 and 0.9, the edge is at 0.62.
  matrix = samples.from_factors(12, 20, u64(each(0..6)))
    .with_value(cell(1, 0), 9000)
    .with_value(cell(2, 0), 9000)
    .with_value(cell(2, 1), 6201)
  repair = repaired(matrix, [cell(1, 0), cell(2, 0), cell(2, 1)])
  expect validity.verdict_with_eigenvalue(repair.matrix).verdict == :definite
}

fn distance(a: Matrix, b: Matrix) -> F64 {
  F64(a.cells().sum(pair => (a.at(pair) - b.at(pair)).pow(2))).sqrt()
}

// Tries the valid matrices in which each asset is a copy of one of three, in steps of 0.02. Any
// that's nearest to an invalid one has a cell at an end of its range.
fn nearest_on_grid(matrix: Matrix, origins: [twins.Origin]) -> F64 {
  var nearest = F64.infinity()
  for ab in -10_000..=10_000 by 200 {
    for ac in -10_000..=10_000 by 200 {
      middle = F64(ab * ac) / 1e4
      reach = ((1e8 - F64(ab * ab)) * (1e8 - F64(ac * ac))).sqrt() / 1e4
      for end in [middle - reach, middle + reach] {
        three = samples.triple(ab, ac, end.round().to_int_clamped(-10_000, 10_000))
        nearest = min(nearest, distance(matrix, twins.expand(three, origins)))
      }
    }
  }

  nearest
}

test "no valid matrix that keeps the locks is nearer than the repair, whatever twins there are" {
  var tried = 0
  for seed in u64(0)..60 {
    var rng = random.new(seed)
    three = Matrix.filled_by(3, (_, _) => rng.below(19_001) - 9500)
    if model.is_possible(three) { continue }

    origins = List.filled_by(3 + rng.below(5), at => twins.Origin {
      asset: if at < 3 { at } else { rng.below(3) },
      sign: if rng.below(2) == 0 { 1 } else { -1 },
    })

    matrix = twins.expand(three, origins)
    locks = matrix.cells().filter(pair => matrix.at(pair).abs() == 10_000)

    // The margin for rounding costs a few last places.
    found = repaired(matrix, locks, :whole).matrix
    expect distance(matrix, found) <= nearest_on_grid(matrix, origins) + 5.0
    tried += 1
  }

  expect tried > 12
}

// Sets the cells between two of three equal sectors to a value, and returns them too.
fn with_block(
  take matrix: Matrix,
  sectors: (Int, Int),
  value: Correlation,
) -> (Matrix, List<Cell>) {
  size = matrix.size()
  block = matrix.cells().filter(pair => (3 * pair.row / size, 3 * pair.column / size) == sectors)
  for pair in block { matrix.set(pair, value) }
  (matrix, block)
}

test "a curve is repaired with one sector locked against the next" {
  value = each(9000, 8800)
  (matrix, locks) = with_block(samples.curve(30, gap => F64(0.9).pow(gap)), (1, 0), value)
  found = repaired(matrix, locks).matrix
  expect locks.size == 100 and locks.all(locked => found.at(locked) == value)
  expect (distance(matrix, found) / 1e4).powi(2) < 6.1
}

test "a locked block with room is repaired, and one last place hardly changes how near that is" {
  var rng = random.new(u64(each(0..12)))
  fade = 0.75 + 0.2 * rng.float()
  curve = samples.curve(15 + rng.below(19), gap => fade.pow(gap))
  sectors = (1 + rng.below(2), 0)
  value = 7000 + 100 * rng.below(28)
  distances = [value, value - 1].map(locked_value => {
    (matrix, locks) = with_block(curve, sectors, locked_value)
    distance(matrix, repaired(matrix, locks, :whole).matrix)
  })

  expect distances[0] < 1.01 * distances[1] and distances[1] < 1.01 * distances[0]
}

test "a repair for rounding is valid both ways and keeps the locks, and there's always one with none" {
  places: Places = each(1, 2, 3)
  var tried = 0
  for seed in u64(0)..400 {
    var rng = random.new(seed), matrix = samples.small(seed)
    if not model.is_possible(matrix) { matrix = repaired(matrix, []).matrix }
    if model.is_possible(matrix.rounded(places)) { continue }

    tried += 1
    for locks in [[], matrix.cells().filter(_ => rng.below(3) == 0)] {
      found = search(matrix, locks, :whole, places)?.matrix else {
        expect not locks.is_empty()
        continue
      }

      expect model.is_possible(found) and model.is_possible(found.rounded(places))
      expect locks.all(locked => found.at(locked) == matrix.at(locked))
    }
  }

  expect tried > 50
}

test "a repair for rounding leaves a cell alone if the file wouldn't show its change" {
  matrix = Matrix.from_rows([[], [9000], [9000, 6400], [1234, 2345, 1234]])
  found = search(matrix, [cell(1, 0), cell(2, 0)], :whole, 1)?.matrix else panic("none was found")
  expect matrix.differences(found) == [cell(2, 1)]
}

test "a repair for rounding doesn't make the file singular if there's room" {
  // The locks are saved as 0.90, and with them 0.62 is singular.
  matrix = samples.triple(8950, 8950, 6100)
  found = search(matrix, [cell(1, 0), cell(2, 0)], :whole, 2)?.matrix else panic("none was found")
  expect found.rounded(2) == samples.triple(9000, 9000, 6300)
}

test "a repair for rounding copes with locks that are only saved as 1" {
  // All three have to be saved as 1.0, but 0.96, 0.97 and 1 are impossible on the screen.
  matrix = samples.triple(9600, 9700, 8800)
  found = search(matrix, [cell(1, 0), cell(2, 0)], :whole, 1)?.matrix
  expect found == samples.triple(9600, 9700, 9500)
}
