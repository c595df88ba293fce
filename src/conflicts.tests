import ./elimination
import ./model
import ./samples

fn groups(matrix: Matrix) -> List<List<Size>> { find(matrix).map(conflict => conflict.assets) }

test "each group is impossible, has no asset to spare, and shares no cell" {
  var larger = 0
  for seed in u64(0)..3000 {
    matrix = samples.small(seed)
    found = find(matrix)
    expect found.is_empty() == model.is_possible(matrix)
    for conflict in found {
      expect not model.is_possible_among(matrix, conflict.assets)
      for spare in conflict.assets {
        expect model.is_possible_among(matrix, conflict.assets.filter(asset => asset != spare))
      }

      if conflict.assets.size > 3 { larger += 1 }
    }

    cells = found.flat_map(conflict => conflict.cells())
    expect Set.of(cells).size == cells.size
  }

  expect larger > 100
}

test "one wrong cell is one group, though it spoils several" {
  matrix = samples.uniform(6, 8000).with_value(Cell { row: 4, column: 1 }, -5000)
  expect groups(matrix) == [[0, 1, 4]]
}

test "two wrong cells of one asset are two groups, with the worse first" {
  matrix = Matrix.from_rows([[], [8000], [0, 8000], [8000, 7000, 5000], [-8000, 0, 0, 8000]])
  expect groups(matrix) == [[0, 3, 4], [0, 1, 2]]
}

test "groups are found in which every three assets are possible" {
  // Four assets can't all be below -1/3, and five can't all be below -1/4.
  matrix = Matrix.filled_by(12, (row, column) => {
    if row < 4 { -3400 } else if column >= 7 { -2600 } else { 0 }
  })

  expect groups(matrix).sorted() == [[0, 1, 2, 3], [7, 8, 9, 10, 11]]
}

test "a group isn't cut down to one that's only singular" {
  expect groups(samples.uniform(60, -200)).map(group => group.size) == [52]
}

test "a large matrix that's one last place outside the edge has a group, with no asset to spare" {
  start = samples.large_singular(each(samples.Singular.all), 26, 0)
  for cell in start.cells().filter(cell => (cell.row + cell.column) % 5 == 0) {
    matrix = start.with_value(cell, max(start.at(cell) - 1, -one))
    found = find(matrix)
    expect found.is_empty() == (elimination.eliminate(matrix, 0) is not none)
    group = found.first() else continue
    for spare in group.assets {
      expect validity.is_valid(matrix.submatrix(group.assets.filter(asset => asset != spare)))
    }
  }
}
