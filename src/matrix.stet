// A correlation matrix. Each pair of assets is stored once and the diagonal isn't stored at all, so
// a matrix that isn't symmetric, or that has anything but ones on its diagonal, can't be written.
import ./correlation { Correlation, Places, one }
import ./file_format

// A pair of different assets, which stands for both of its entries in the matrix.
pub data Cell { row: Size, column: Size } where column < row

// Returns none on the diagonal.
pub fn Cell.at(a: Size, b: Size) -> Cell? {
  if a == b { none } else { Cell { row: max(a, b), column: min(a, b) } }
}

pub type Matrix { rows: List<List<Correlation>> }
  claim every i in 0..@rows.size { @rows[i].size == i }

// Builds a matrix from its lower triangle, as `value(row, column)`.
pub fn Matrix.filled_by(size: Size, value: fn(Size, Size) -> Correlation) -> Matrix {
  claim result.size() == size
  claim every row in 0..size, column in 0..row { result.get(row, column) == value(row, column) }

  var rows = List<List<Correlation>>()
  for row in 0..size { rows.push(List.filled_by(row, column => value(row, column))) }
  Matrix { rows }
}

pub fn Matrix.identity(size: Size) -> Matrix { Matrix.filled_by(size, (_, _) => 0) }

// `rows[i]` has the correlations of asset i with each asset before it.
pub fn Matrix.from_rows(rows: [List<Correlation>]) -> Matrix {
  Matrix.filled_by(rows.size, (row, column) => rows[row][column])
}

pub fn Matrix.size(self) -> Size { @rows.size }

pub fn Matrix.assets(self) -> List<Size> { List.filled_by(@size(), asset => asset) }

pub fn Matrix.get(self, a: Size, b: Size) -> Correlation {
  if a == b { one } else if a > b { @rows[a][b] } else { @rows[b][a] }
}

pub fn Matrix.at(self, cell: Cell) -> Correlation { @get(cell.row, cell.column) }

pub fn Matrix.cells(self) -> List<Cell> {
  claim every cell: Cell { result.has(cell) == (cell.row < @size()) }

  var cells = List<Cell>()
  for row in 0..@size() {
    for column in 0..row {
      invariant every cell: Cell {
        cells.has(cell) == (cell.row < row or (cell.row == row and cell.column < column))
      }

      cells.push(Cell { row, column })
    }
  }

  cells
}

pub fn Matrix.differences(self, other: Matrix) -> List<Cell> {
  require other.size() == @size()
  claim every cell: Cell {
    if cell.row < @size() and @at(cell) != other.at(cell) { result.has(cell) }
  }

  @cells().filter(cell => @at(cell) != other.at(cell))
}

// The correlations among these assets, in this order.
pub fn Matrix.submatrix(self, assets: [Size]) -> Matrix {
  require assets.all(asset => asset < @size())
  claim result.size() == assets.size
  claim every a in 0..assets.size, b in 0..assets.size {
    result.get(a, b) == @get(assets[a], assets[b])
  }

  Matrix.filled_by(assets.size, (row, column) => @get(assets[row], assets[column]))
}

pub fn Matrix.set(edit self, cell: Cell, value: Correlation) {
  claim @size() == old @size()
  claim every a in 0..@size(), b in 0..@size() {
    @get(a, b) == if Cell.at(a, b) == cell { value } else { (old self).get(a, b) }
  }

  @rows[cell.row][cell.column] = value
}

pub fn Matrix.with_value(self, cell: Cell, value: Correlation) -> Matrix {
  claim result.size() == @size()
  claim every a in 0..@size(), b in 0..@size() {
    result.get(a, b) == if Cell.at(a, b) == cell { value } else { @get(a, b) }
  }

  var changed = copy self
  changed.set(cell, value)
  changed
}

pub fn Matrix.rounded(self, places: Places) -> Matrix {
  claim result.size() == @size()
  claim every a in 0..@size(), b in 0..@size() {
    result.get(a, b) == file_format.digits(@get(a, b), places) * pow10(4 - places)
  }

  claim if places == 4 { result == self }

  Matrix.filled_by(@size(), (row, column) => correlation.rounded(@get(row, column), places))
}

pub spec fn Matrix.lower_triangle(self) -> [List<Int>] {
  claim result.size == @size()
  claim every i in 0..@size() { result[i].size == i + 1 }
  claim every i in 0..@size(), j in 0..=i { result[i][j] == @get(i, j) }

  @rows.map(row => row.map(value => Int(value)) + [one])
}

pub proof fn is_symmetric_with_unit_diagonal(matrix: Matrix, a: Size, b: Size) {
  require a < matrix.size(), b < matrix.size()
  claim matrix.get(a, b) == matrix.get(b, a) and matrix.get(a, a) == one
}
