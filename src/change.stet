// An edit of several cells at once, by one amount.
import ./correlation { Amount, one }
import ./matrix { Cell, Matrix }
import ./variance { value_at }

// The amount either becomes each cell's value, or is added to it.
pub type Kind = value | shift

pub data Change { kind: Kind, cells: Set<Cell> }

// What a cell holds afterward, which may be past 1 or -1.
pub spec fn Change.outcome(self, matrix: Matrix, cell: Cell, amount: Int) -> Int {
  if not @cells.has(cell) { return value_at(matrix, cell) }
  match @kind {
    :value => amount
    :shift => value_at(matrix, cell) + amount
  }
}

// Whether every cell stays from -1 to 1.
pub spec fn Change.fits(self, matrix: Matrix, amount: Int) -> Bool {
  every cell in @cells { -one <= @outcome(matrix, cell, amount) <= one }
}

// What the amount is added to, in one of the change's cells.
pub fn Change.base(self, matrix: Matrix, cell: Cell) -> Int {
  if @kind is :shift { matrix.at(cell) } else { 0 }
}

// Returns the cell that would go furthest past 1 or -1, if any would.
pub fn Change.overflow(self, matrix: Matrix, amount: Amount) -> Cell? {
  claim (result is none) == @fits(matrix, amount)

  var furthest: Cell? = none, reach = one
  for cell in @cells {
    size = (@base(matrix, cell) + amount).abs()
    if size > reach { (furthest, reach) = (cell, size) }
  }

  furthest
}

// The amount has to fit.
pub fn Change.applied(self, matrix: Matrix, amount: Amount) -> Matrix {
  claim result.size() == matrix.size()
  claim every cell: Cell {
    cell.row >= matrix.size() or value_at(result, cell) == @outcome(matrix, cell, amount)
  }

  Matrix.filled_by(matrix.size(), (row, column) => {
    cell = Cell { row, column }
    if @cells.has(cell) { @base(matrix, cell) + amount } else { matrix.at(cell) }
  })
}
